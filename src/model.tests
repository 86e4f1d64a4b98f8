// The game in the spec's words, slow and obvious. It calls nothing of the program's.

// Says for each amount up to the limit whether some combination of the coins makes it.
pub fn payable_up_to(limit: Int, coins: [Int]) -> List<Bool> {
  var payable: List<Bool> = [true]
  for amount in 1..=limit {
    payable.push(coins.any(coin => coin <= amount and payable[amount - coin]))
  }

  payable
}

// The coins mustn't share a factor. By Schur's bound, they then pay everything from the product of
// the smallest and the largest.
pub fn unpayable(coins: [Int]) -> List<Int> {
  sorted = coins.sorted()
  var left = List<Int>()
  for amount, is_payable in payable_up_to(sorted[0] * sorted[sorted.size - 1], coins) {
    if not is_payable { left.push(amount) }
  }

  left
}

// Returns the largest number that divides every coin.
pub fn shared_factor(coins: [Int]) -> Int {
  var factor = coins[0]
  while coins.any(coin => coin % factor != 0) { factor -= 1 }
  factor
}

// Returns the amounts that are still unpayable once the coin is minted.
pub fn after(left: [Int], coin: Int) -> List<Int> {
  var still_left = List<Int>()
  for amount in left {
    if amount < coin or still_left.has(amount - coin) { still_left.push(amount) }
  }

  still_left
}

pub fn winning_moves(coins: [Int]) -> List<Int> {
  left = unpayable(coins)
  var known = Map<List<Int>, Bool>()
  left.filter(coin => coin != 1 and not can_win(after(left, coin), edit known))
}

// Returns the opponent's smallest winning move, once these coins have been minted.
pub fn smallest_reply(coins: [Int]) -> Int? {
  left = unpayable(coins)
  var known = Map<List<Int>, Bool>()
  for coin in left {
    if coin != 1 and not can_win(after(left, coin), edit known) { return coin }
  }

  none
}

// Judges the last of the coins.
pub fn judgement(coins: [Int]) -> Text {
  coin = coins[coins.size - 1]
  if coin == 1 { return "1 loses at once." }
  reply = smallest_reply(coins) else return "{coin} wins."
  "{coin} loses to {reply}."
}

// Returns a review's line for each coin, given all the time that it needs. A rejection is cut off
// before its payment.
pub fn review(coins: [Int]) -> List<Text> {
  var lines = List<Text>(), accepted = List<Int>(), last_reply: Int? = none
  for coin in coins {
    if payable_up_to(coin, accepted)[coin] {
      lines.push("{coin} is rejected")
      continue
    }

    player = "Player {accepted.size % 2 + 1}"
    accepted.push(coin)
    factor = shared_factor(accepted)
    if factor > 1 {
      lines.push("{player}: {coin} isn't judged: the coins share the factor {factor}.")
      continue
    }

    reply = smallest_reply(accepted)
    var line = "{player}: {judgement(accepted)}"
    if (coin == 1 or reply is not none) and last_reply is some(better) {
      line.add(" Mistake: {better} wins.")
    }

    lines.push(line)
    last_reply = reply
  }

  lines
}

pub data Played { coins: List<Int>, undo_lines: List<Text> }

// Plays a match until it or the answers end, and returns the coins that stand after the opening,
// and what each undo prints. There's a Bool for each seat, and an answer that's none is an undo.
pub fn play(opening: [Int], is_computer: [Bool], answers: [Int?]) -> Played {
  var coins = List<Int>(), entered_turns = List<Int>(), undo_lines = List<Text>(), answer_count = 0
  while unpayable(opening + coins).last() is some(largest) {
    if largest == 1 or is_computer[coins.size % 2] {
      coins.push(smallest_reply(opening + coins) else largest)
      continue
    }

    if answer_count == answers.size { break }
    answer = answers[answer_count]
    answer_count += 1
    if answer is some(coin) {
      if not unpayable(opening + coins).has(coin) { continue }
      entered_turns.push(coins.size)
      coins.push(coin)
    } else if entered_turns.pop() is some(turn) {
      undo_lines.push("Taken back: {coins.split_off(turn).map(coin => "{coin}").join(" ")}")
    } else {
      undo_lines.push("There's no coin to take back.")
    }
  }

  Played { coins, undo_lines }
}

fn can_win(left: List<Int>, edit known: Map<List<Int>, Bool>) -> Bool {
  if known.get(left) is some(answer) { return answer }
  wins = left.any(coin => coin != 1 and not can_win(after(left, coin), edit known))
  known[left] = wins
  wins
}
