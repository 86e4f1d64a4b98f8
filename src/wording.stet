// The sentences that the command prints.
import ./amounts { Coin }
import ./computer { Choice }
import ./game { Seat }
import ./judgement { Judgement }
import ./payment { Payment }
import ./position { Position, Refusal, max_amounts }
import ./review { Remark }
import ./search { Search }

// A longer list would bury the rest of the output.
const max_listed = 200

pub fn refusal(reason: Refusal) -> Text {
  match reason {
    :shared_factor(factor) => "every coin is a multiple of {factor}, so they pay only multiples of "
      + "{factor}, and infinitely many amounts stay unpayable. Add a coin that shares no factor "
      + "with {factor}."
    :too_large => "this opening is too large to hold. Its largest unpayable amount and its "
      + "smallest coin have to add up to less than {max_amounts.with_commas()}."
  }
}

pub fn rejection(payment: Payment) -> Text {
  "{payment.amount} is rejected, since earlier coins pay it: {payment}"
}

pub fn unpayable(position: Position) -> Text {
  largest = position.largest_unpayable() else return "Every amount can be paid."
  count = position.unpayable_count()
  var text = "Unpayable ({count.with_noun("amount", "amounts")}):", amount = 0
  for _ in 1..min(count, max_listed) {
    amount = amounts.first_missing(position.payable, amount + 1) else panic("it was counted")
    text.add(" {amount}")
  }

  if count > max_listed { text.add(" ...") }
  "{text} {largest}"
}

pub const already_over = "The game is over: whoever minted 1 has lost."

pub fn verdict(winning_moves: [Coin]) -> Text {
  if winning_moves.is_empty() { return "The player to move loses.\nWinning moves: none" }
  "The player to move wins.\nWinning moves: {coins(winning_moves)}"
}

pub fn judgement(coin: Coin, judged: Judgement) -> Text {
  match judged {
    :leaves(:losing) => "{coin} wins."
    :loses_at_once => "{coin} loses at once."
    :leaves(:winning(reply)) => "{coin} loses to {reply}."
    :leaves(:winning_in_haste(reply)) => "{coin} loses to {reply}, and perhaps to less."
    :leaves(:unknown(_)) => undecided(coin)
  }
}

fn undecided(coin: Coin) -> Text { "{coin} is undecided." }

pub const review_heading = "\nReview:"

pub fn remark(name: Str, coin: Coin, said: Remark) -> Text {
  match said {
    :not_judged(:shared_factor(factor)) =>
      "{name}: {coin} isn't judged: the coins share the factor {factor}."
    :not_judged(:too_large) => "{name}: {undecided(coin)}"
    :judged(judged, none) => "{name}: {judgement(coin, judged)}"
    :judged(judged, some(missed)) => "{name}: {judgement(coin, judged)} Mistake: {missed} wins."
  }
}

pub fn statistics(search: Search) -> Text {
  "Moves tried: {search.tried_count().with_commas()}\n"
    + "Positions held: {search.memo.position_count.with_commas()}\n"
    + "Bytes that hold them: {search.memo.byte_count().with_commas()}"
}

pub const person_name = "Player"
pub const computer_name = "Computer"

// The number tells apart two players who have the same name.
pub fn numbered(name: Str, seat: Seat) -> Text { "{name} {Int(seat) + 1}" }

pub fn prompt(name: Str) -> Text { "{name}, your coin: " }

pub fn not_a_coin() -> Text {
  "Enter a whole number from 1 to {Int.max_value()}, undo, or quit."
}

pub fn taken_back(taken: [Coin]) -> Text { "Taken back: {coins(taken)}" }

pub const nothing_to_take_back = "There's no coin to take back."

pub fn computer_move(name: Str, choice: Choice) -> Text {
  match choice.outlook {
    :winning(_) | :losing => "{name} mints {choice.coin}."
    :winning_in_haste(_) => "{name} runs out of thinking time, and mints {choice.coin}."
    :unknown(_) => "{name} runs out of thinking time, and mints {choice.coin} as a guess."
  }
}

pub fn forced_move(name: Str) -> Text { "{name} has to mint 1." }

pub fn winner(name: Str) -> Text { "{name} wins." }

pub fn to_move(name: Str) -> Text { "{name} is to move." }

fn coins(values: [Coin]) -> Text { values.map(coin => "{coin}").join(" ") }
