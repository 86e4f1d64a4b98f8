import ./model
import ./plain_search

fn solved(coins: [Coin]) -> List<Int> {
  var search = Search.new(Position.of(coins), 4)
  search.winning_moves().map(coin => Int(coin))
}

fn expect_plain_moves(coins: [Coin]) {
  var search = Search.new(Position.of(coins), 4)
  expect search.winning_moves() == plain_search.winning_moves(Position.of(coins))
}

// Returns none if there are no more. `on_pause` gets the move that each pause leaves undecided.
fn next_winner(edit search: Search, words_per_call: Int, on_pause: fn(Coin)) -> Coin? {
  loop {
    match search.advance(words_per_call) {
      :winning_move(coin) => return coin
      :paused_at(move) => on_pause(move)
      :finished => return none
    }
  }
}

test "it agrees with results that are well known in Sylver Coinage" {
  expect solved([2, 3]) == []
  expect solved([4, 5]) == [11]
  expect solved([4, 7]) == [13]
  expect solved([4, 9]) == [19]
  expect solved([5, 6]) == [19]
  expect solved([5, 7]) == [8]
  expect solved([5, 9]) == [31]
  expect solved([4, 5, 6, 7]) == []
}

test "it finds the model's winning moves wherever up to ten amounts remain" {
  var level = Set<List<Int>>.of([[1]]), position_count = 0
  for _ in 0..10 {
    var next_level = Set<List<Int>>()
    for left in level {
      coins = List.filled_by(32, i => Coin(i + 1)).filter(coin => not left.has(coin))
      expect solved(coins) == model.winning_moves(coins)
      position_count += 1

      largest = left[left.size - 1]
      is_ender = largest > 1 and left.all(coin => not model.after(left, coin).has(largest))
      expect Position.of(coins).is_ender() == is_ender
      if is_ender { expect solved(coins) != [] }

      for coin in coins {
        is_sum = coins.any(part => part < coin and not left.has(coin - part))
        if not is_sum { next_level.add((left + [coin]).sorted()) }
      }
    }

    level = next_level
  }

  expect position_count == 477  // This is the number of numerical semigroups of genus 1 to 10.
}

// An opening with one of these is short enough for the model.
type LeadingCoin = Int where 6 <= it <= 9
type LaterCoin = Int where 10 <= it <= 70

test "it finds the model's winning moves in longer games" (
  first: LeadingCoin,
  second: LaterCoin,
  third: LaterCoin,
) {
  expect solved([first, 13, second, third]) == model.winning_moves([first, 13, second, third])
}

test "it finds the model's winning moves in positions of several words" {
  coins: List<Coin> = each([4, 6, 131], [4, 10, 129], [6, 9, 71], [4, 47], [5, 19], [8, 12, 18, 67])
  expect solved(coins) == model.winning_moves(coins)
}

test "it finds the plain search's moves in each kind of opening that a club plays" {
  coins: List<Coin> = each([11, 13], [12, 17, 19], [5, 51], [6, 37], [8, 10, 22, 301])
  expect_plain_moves(coins)
}

type LargeCoin = Int where 91 <= it <= 201

test "it finds the plain search's moves in generated positions of two to four words" (
  half: LeadingCoin,
  large: LargeCoin,
) {
  expect_plain_moves([8, 4 * half - 14, 2 * half + 4, large | 1])
}

test "lines that run side by side find the plain search's moves, in order" (
  second: LaterCoin,
  third: LaterCoin,
  words: u8,
) {
  // Such short rounds have moves decided out of order, and before the winners that pay them.
  start = Position.of([6, 41, second, third])
  var search = Search.new(start, each(1, 3, 16)), found = List<Coin>()
  while next_winner(edit search, 1 + Int(words), _ => {}) is some(coin) { found.push(coin) }
  expect found == plain_search.winning_moves(start)
}

test "pausing after every move changes nothing" {
  var search = Search.new(Position.of([6, 7]), 4), found = List<Int>(), pauses = List<Int>()
  while next_winner(edit search, 1, move => pauses.push(move)) is some(coin) { found.push(coin) }
  expect found == model.winning_moves([6, 7])
  expect pauses.is_sorted() and pauses.all(move => move >= 2 and model.unpayable([6, 7]).has(move))
}

test "a search that moves on, even from a pause, finds the model's winning moves" {
  var search = Search.new(Position.of([7, 9]), 4)
  _ = search.advance(each(5, 40, 10_000))
  coin = each(5, 10, 11, 19, 24, 47)
  search.restart_keeping_all(Position.of([7, 9, coin]))
  expect search.winning_moves().map(move => Int(move)) == model.winning_moves([7, 9, coin])
}

test "a winner that's waiting its turn is forgotten when the search moves on" {
  // Both 62 and 66 win here, but 66 no longer does after 62 and 125.
  var search = Search.new(Position.of([14, 15]), 4)
  search.winners.push(66)
  search.restart_keeping_all(Position.of([14, 15, 62, 125]))
  expect next_winner(edit search, Int.max_value(), _ => {}) == 78
}

test "one search finds the smallest winner at each turn of a match" (
  third: LaterCoin,
  words: u8,
  picks: [u8; 6],
) {
  // Such short rounds leave lines paused, and larger winners found, whenever a move is made.
  var position = Position.of([8, 13, third]), search = Search.new(position, each(1, 4, 16))
  for pick in picks {
    search.restart_keeping_all(position)
    winner = next_winner(edit search, 1 + Int(words), _ => {})
    expect winner == plain_search.winning_moves(position).first()

    largest = position.largest_unpayable() else break
    position.mint(amounts.first_missing(position.payable, max(largest - pick % 16, 1)) else break)
  }
}

test "a move that's already refuted isn't tried" {
  // 2 loses to 3, so 3 loses to 2.
  var pairs = Search.new(Position.of([4, 5, 6, 7]), 4)
  expect pairs.winning_moves() == [] and pairs.tried_count() == 2

  // 3 wins, and is the reply to every other odd amount.
  var odds = Search.new(Position.of([2, 1001]), 4)
  expect odds.winning_moves() == [3] and odds.tried_count() == 1

  // Once 7 is minted, 2 and 3 still refute each other.
  var inherited = Search.new(Position.of([4, 5, 6]), 4)
  expect inherited.winning_moves() == [7] and inherited.tried_count() == 3
}

test "a position that's too wide for batches is searched a move at a time" {
  var search = Search.new(Position.of([4, 6, 1_100_001]), 1)
  expect search.advance(300_000) is :paused_at(move) and move > 3
}

test "a search that's given other starts, even in a pause, finds the plain search's moves" (
  thirds: [LaterCoin; 3],
) {
  var search = Search.new(Position.of([6, 37]), 4)
  _ = search.advance(5000)
  for third in thirds {
    start = Position.of([6, 37, 2 * third])
    search = search.restart_keeping_narrow(start)
    expect search.winning_moves() == plain_search.winning_moves(start)
  }
}

type HighCoin = Int where 280 <= it <= 400

test "a search that goes back and forth in a thin game finds the plain search's moves" (
  steps: [HighCoin?; 4],
) {
  // These have enough refutations for replies to be recalled. A step that's none goes to the start.
  start = Position.of(each([4, 6, 401], [4, 10, 401]))
  var search = Search.new(start, 4), position = start
  _ = search.winning_moves()
  for step in steps {
    position = if step is some(coin) { position.after(coin | 1) } else { start }
    search.restart_keeping_all(position)
    expect search.winning_moves() == plain_search.winning_moves(position)
  }
}
