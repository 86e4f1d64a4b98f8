import ./model
import ./opening { Opening }
import ./wording

// This stands for a win at the computer's last turn. Which coin it was makes no difference.
const earlier_win = Outlook.winning(99)

fn game_after(coins: [Coin]) -> Game { Game.new(Opening.new(coins)) }

test "from a winning position, it beats any opponent" (picks: [u8; 24]) {
  coins: List<Coin> = each([4, 5], [5, 7], [7, 9], [4, 15])
  var computer = Computer.new(1h), game = game_after(coins), left = model.unpayable(coins)
  for pick in picks {
    choice = computer.choose(game)
    expect choice.outlook == :winning(choice.coin) and choice.coin != 1 and left.has(choice.coin)
    game.mint(choice.coin)
    left = model.after(left, choice.coin)
    if left == [1] { break }

    reply = left[1 + Int(pick) % (left.size - 1)]
    game.mint(reply)
    left = model.after(left, reply)
  }

  expect left == [1]
}

test "when it's losing it stalls, and mints 1 only if nothing else is left" {
  var computer = Computer.new(1h)
  expect computer.choose(game_after([4, 5, 11])) == Choice { coin: 7, outlook: :losing }
  expect computer.choose(game_after([4, 5, 11, 3, 2])) == Choice { coin: 1, outlook: :losing }
}

test "when its time is up, it guesses a coin that it hasn't refuted" {
  var computer = Computer.new(0s)
  choice = computer.choose(game_after([100, 101]))
  expect choice.outlook is :unknown(_) and 3 < choice.coin < 100
}

test "a last turn with no win doesn't keep it from guessing" {
  outlook = each(Outlook.losing, Outlook.unknown(99))
  var computer = Computer { thinking_time: 0s, outlooks: [outlook] }
  expect computer.choose(game_after([13, 14])).outlook is :unknown(_)
}

test "once it has found a win, it doesn't guess" {
  slow = game_after([13, 14])
  outlook = each(earlier_win, Outlook.winning_in_haste(99))
  var unsure = Computer.new(0s), sure = Computer { thinking_time: 0s, outlooks: [outlook] }
  expect unsure.choose(slow).outlook is :unknown(_)
  expect sure.choose(slow) == Choice { coin: 155, outlook: :winning(155) }

  expect unsure.choose(game_after([13, 14, 4, 5])).outlook == :winning(11)
  expect unsure.outlooks.last() == :winning(11)
}

// Its time is up at its first look at the clock. It's given a search, so that the number of cores
// doesn't depend on the machine.
fn hurried(game: Game, outlook: Outlook, core_count: Int) -> Computer {
  search = Search.new(game.position, core_count)
  Computer { thinking_time: 0s, outlooks: [outlook], search, search_coins: game.coins }
}

test "when its time is up, it mints a winner that another core has found" {
  // 5 wins at once. It takes far longer to find that 4 loses.
  game = game_after([14, 18, 10_001])
  var computer = hurried(game, each(Outlook.losing, earlier_win), 4)
  choice = computer.choose(game)
  expect computer.search?.root.is_decided(5) == true
  expect computer.search?.root.is_decided(4) == false
  expect choice == Choice { coin: 5, outlook: :winning_in_haste(5) }
  expect wording.computer_move("Computer", choice)
    == "Computer runs out of thinking time, and mints 5."
}

test "while it has time, it waits for a smaller winner" {
  // Both 4 and 5 win, and 5 is found first.
  game = game_after([14, 18, 2001, 2007])
  var patient = Computer { ..hurried(game, :losing, 4), thinking_time: 1h }
  var hasty = hurried(game, :losing, 4)
  expect patient.choose(game) == Choice { coin: 4, outlook: :winning(4) }
  expect hasty.choose(game) == Choice { coin: 5, outlook: :winning_in_haste(5) }
}

test "it keeps its verdicts from one turn to the next" {
  var computer = Computer.new(1h)
  expect computer.choose(game_after([13, 14])).coin == 155
  held = computer.search?.memo.position_count else 0
  expect computer.choose(game_after([13, 14, 155, 3])).coin == 2
  expect (computer.search?.memo.position_count else 0) >= held > 5000
}

fn Computer.tried_count(self) -> Int { @search?.tried_count() else 0 }

test "after a turn is taken back, it still has the verdicts from before that" {
  var computer = Computer.new(1h), newcomer = Computer.new(1h)
  expect computer.choose(game_after([14, 15])).coin == 62
  _ = computer.choose(game_after([14, 15, 62, 3]))
  computer.take_back()

  before = computer.tried_count()
  retried = game_after([14, 15, 62, 125])
  expect computer.choose(retried) == newcomer.choose(retried)
  expect 10 * (computer.tried_count() - before) < newcomer.tried_count()
}

test "it goes on with its search if its first turn is taken back, and comes again" {
  game = game_after([13, 14])
  var patient = Computer.new(1h), hasty = Computer.new(0s), guess_count = 0
  while hasty.choose(game).outlook is :unknown(_) {
    hasty.take_back()
    guess_count += 1
    expect guess_count < 100
  }

  expect guess_count > 0 and patient.choose(game).coin == 155
  before = patient.tried_count()
  patient.take_back()
  expect patient.choose(game).coin == 155
  expect 10 * (patient.tried_count() - before) < before
}

test "it still has most of its verdicts when the coin before its first turn is changed" {
  var computer = Computer.new(1h), newcomer = Computer.new(1h)
  _ = computer.choose(game_after([14, 15, 181]))
  computer.take_back()

  changed = game_after([14, 15, 167])
  expect computer.choose(changed) == newcomer.choose(changed)
  expect 4 * computer.tried_count() < newcomer.tried_count()
}

test "it starts afresh when play goes on from a guess" {
  var computer = Computer.new(0s)
  expect computer.choose(game_after([100, 101])).outlook is :unknown(_)
  _ = computer.choose(game_after([100, 101, 4, 5]))
  expect computer.search_coins == [100, 101, 4, 5] and computer.tried_count() < 100
}

test "a win that's taken back doesn't keep it from guessing" {
  var computer = Computer.new(0s)
  expect computer.choose(game_after([100, 101, 3])) == Choice { coin: 2, outlook: :winning(2) }
  computer.take_back()
  expect computer.choose(game_after([100, 101, 99])).outlook is :unknown(_)
}

test "a win that still stands does keep it from guessing" {
  var computer = Computer { thinking_time: 0s, outlooks: [earlier_win] }
  _ = computer.choose(game_after([2, 3]))
  computer.take_back()
  expect computer.choose(game_after([13, 14])) == Choice { coin: 155, outlook: :winning(155) }
}

type Distance = Int where 0 <= it <= 400

test "once it has won a long, thin opening, no reply works through the chain of moves again" (
  answers: [Distance?; 5],
) {
  // Each of these has some 500 pairs of odd coins that refute each other.
  coins: List<Coin> = each([4, 6, 2001], [4, 10, 2001], [4, 14, 2001], [6, 8, 2001, 2003])
  var game = game_after(coins), computer = hurried(game, earlier_win, 4)
  computer.thinking_time = 1h
  game.mint(computer.choose(game).coin)
  for answer in answers {
    distance = answer else {
      if game.played().size == 1 { continue }
      _ = game.take_back(2)
      computer.take_back()
      continue
    }

    largest = game.position.largest_unpayable() else break
    game.mint(amounts.first_missing(game.position.payable, max(largest - distance, 2)) else break)
    before = computer.tried_count()
    choice = computer.choose(game)
    expect choice.outlook == :winning(choice.coin) and computer.tried_count() - before < 250
    game.mint(choice.coin)
  }
}
