// Goes through a game a coin at a time, to judge each and to find the mistakes.
import cores
import ./amounts { Coin }
import ./game { Seat }
import ./judgement { Judgement, judge }
import ./opening { Opening }
import ./payment { Payment }
import ./position { Position, Refusal, is_greatest_factor }
import ./rules { follows, is_paid_by, is_winning_move, pays }
import ./search { Search }
import ./thinking { has_passed }
import ./wording

// What a review says of a coin that's accepted.
pub type Remark =
  | not_judged(Refusal)                   // The coins so far would be refused as an opening.
  | judged(Judgement, missed_win: Coin?)  // A coin with a missed win is a mistake.

pub type Review {
  time_limit: Duration,
  pub readonly coins: List<Coin> = [],
  pub readonly to_move: Seat = :first,
  position: Position? = none,  // There's none while the coins would be refused as an opening.
  known_win: Coin? = none,     // This has been found to win for the player to move.
  search: Search? = none,
}
  claim if @position is some(position) { is_paid_by(position.payable, @coins) }
  claim if @known_win is some(coin) { @wins_by(coin) }
  claim if @position is some(position) { can_reuse(@search, position) } else { @search is none }

spec fn can_reuse(kept: Search?, position: Position) -> Bool {
  if kept is some(search) {
    search.is_sound() and follows(position.payable, search.memo.layout.start)
  } else {
    true
  }
}

spec fn Review.wins_by(self, coin: Coin) -> Bool {
  @position is some(position) and is_winning_move(position.payable, coin)
}

// Starts before the very first coin. The time limit is on the search for each.
pub fn Review.new(time_limit: Duration) -> Review { Review { time_limit } }

// Starts where a match does. It searches the opening, in case the first coin missed a win there.
pub fn Review.after(opening: Opening, time_limit: Duration) -> Review {
  claim result.coins == opening.accepted and result.to_move == :first

  var search: Search? = none
  known_win = judge_reusing(edit search, opening.position, time_limit).reply()
  Review { time_limit, coins: opening.accepted, position: opening.position, known_win, search }
}

// Prints a line for each coin. There's a name for each seat.
pub fn Review.print_lines(edit self, coins: [Coin], names: [Text]) {
  for coin in coins {
    _ = Stdout.flush()  // Any one coin may take a long time.
    name = names[Int(@to_move)]
    remark = @mint(coin) catch payment {
      Console.print(wording.rejection(payment))
      continue
    }

    Console.print(wording.remark(name, coin, remark))
  }
}

// Fails with a Payment if earlier coins can pay this one.
fn Review.mint(edit self, coin: Coin) -> Remark {
  // Coins are rejected, and turns taken, as in a match.
  claim fails == pays(old @coins, coin)
  claim if fails Payment(paid) { paid.pays(coin, @coins) and identical(self, old self) }
  claim if succeeds { @coins == old @coins + [coin] and @to_move != old @to_move }

  // A factor that's named is the greatest that the coins share.
  claim if succeeds and result is :not_judged(:shared_factor(factor)) {
    factor > 1 and is_greatest_factor(factor, @coins)
  }

  // Any other coin is judged, unless the position is over the size limit.
  claim if succeeds and result is :not_judged(:too_large) {
    Position.of(@coins) fails Refusal.too_large and @known_win is none
  }

  // Every judgement is true, and a reply that was just named is known to win.
  claim if succeeds and result is :judged(judged, _) {
    @known_win == judged.reply() and @position is some(left) and judged.is_true(left.payable)
  }

  claim if succeeds and result is :judged(judged, _) and not judged.is_complete() {
    last has_passed(limit: old @time_limit) returned true
  }

  claim if old @known_win == coin { succeeds and result == :judged(:leaves(:losing), none) }

  // A coin is a mistake exactly if it's judged to lose where a win was known.
  claim if succeeds and result is :judged(judged, missed_win) {
    missed_win == if judged is :leaves(:losing | :unknown(_)) { none } else { old @known_win }
  }

  // Nobody is blamed for a coin that wins, or told of a win that they didn't have.
  claim if succeeds and result is :judged(_, some(missed_win)) {
    (old self).wins_by(missed_win) and not (old self).wins_by(coin)
  }

  if payment.find(coin, @coins, @position?.payable) is some(paid) { fail paid }
  @coins.push(coin)
  @to_move = @to_move.other()
  known_win = @known_win.take()
  left = match @position.take() {
    some(before) => before.after(coin)
    none => Position.of(@coins) catch refusal { return :not_judged(refusal) }
  }

  proof if old @position is some(before) and @search is some(search) {
    rules.next_position(left.payable, before.payable, coin)
    rules.follows_is_transitive(left.payable, before.payable, search.memo.layout.start)
  }

  judged = if known_win == coin {
    Judgement.leaves(:losing)
  } else {
    judge_reusing(edit @search, left, @time_limit)
  }

  proof if old @position is some(before) {
    rules.closure_is_paid_by(left.payable, before.payable, old @coins, coin)
    if known_win == coin {
      judgement.winning_coin_is_judged_to_win(before.payable, coin, left.payable)
    }

    judgement.is_true_of_the_coin(judged, before.payable, coin, left.payable)
  }

  @position = left
  @known_win = judged.reply()
  :judged(judged, if judged is :leaves(:losing | :unknown(_)) { none } else { known_win })
}

// Judges the coin that leaves this position. As the computer does, it goes on with the last search
// only if that came to something, since a new one packs positions into fewer bytes.
fn judge_reusing(edit kept: Search?, left: Position, time_limit: Duration) -> Judgement {
  proved require can_reuse(kept, left)
  claim can_reuse(kept, left) and result.is_true(left.payable)
  claim result.is_complete() or last has_passed(limit: time_limit) returned true

  if edit kept is some(search) { search.restart_keeping_all(left) }
  var search = kept.take() else Search.new(left, cores.count())
  judged = judge(edit search, time_limit)
  if judged is not :leaves(:unknown(_)) { kept = search }
  judged
}
