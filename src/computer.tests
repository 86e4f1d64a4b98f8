import ./model
import ./wording

test "from a winning position, it beats any opponent" (picks: [u8; 24]) {
  coins: List<Coin> = each([4, 5], [5, 7], [7, 9], [4, 15])
  var computer = Computer.new(1h), position = Position.of(coins), left = model.unpayable(coins)
  for pick in picks {
    choice = computer.choose(position)
    expect choice.outlook == :winning and choice.coin != 1 and left.has(choice.coin)
    position.mint(choice.coin)
    left = model.after(left, choice.coin)
    if left == [1] { break }

    reply = left[1 + Int(pick) % (left.size - 1)]
    position.mint(reply)
    left = model.after(left, reply)
  }

  expect left == [1]
}

test "when it's losing it stalls, and mints 1 only if nothing else is left" {
  var computer = Computer.new(1h)
  expect computer.choose(Position.of([4, 5, 11])) == Choice { coin: 7, outlook: :losing }
  expect computer.choose(Position.of([2, 3])) == Choice { coin: 1, outlook: :losing }
}

test "when its time is up, it guesses a coin that it hasn't refuted" {
  var computer = Computer.new(0s)
  choice = computer.choose(Position.of([100, 101]))
  expect choice.outlook == :unknown and 3 < choice.coin < 100
}

test "once it has found a win, it doesn't guess" {
  slow = Position.of([13, 14])
  outlook = each(Outlook.winning, Outlook.winning_in_haste)
  var unsure = Computer.new(0s), sure = Computer { thinking_time: 0s, outlook }
  expect unsure.choose(slow).outlook == :unknown
  expect sure.choose(slow) == Choice { coin: 155, outlook: :winning }

  expect unsure.choose(Position.of([4, 5])).outlook == :winning
  expect unsure.outlook == :winning
}

// Its time is up at its first look at the clock. It's given a search, so that the number of cores
// doesn't depend on the machine.
fn hurried(position: Position, outlook: Outlook, core_count: Int) -> Computer {
  Computer { thinking_time: 0s, outlook, search: Search.new(position, core_count) }
}

test "when its time is up, it mints a winner that another core has found" {
  // 5 wins at once. It takes far longer to find that 4 loses.
  position = Position.of([14, 18, 10_001])
  var computer = hurried(position, each(Outlook.losing, Outlook.winning), 4)
  choice = computer.choose(position)
  expect computer.search?.root.is_decided(5) == true
  expect computer.search?.root.is_decided(4) == false
  expect choice == Choice { coin: 5, outlook: :winning_in_haste }
  expect wording.computer_move("Computer", choice)
    == "Computer runs out of thinking time, and mints 5."
}

test "while it has time, it waits for a smaller winner" {
  // Both 4 and 5 win, and 5 is found first.
  position = Position.of([14, 18, 2001, 2007])
  var patient = Computer { ..hurried(position, :losing, 4), thinking_time: 1h }
  var hasty = hurried(position, :losing, 4)
  expect patient.choose(position) == Choice { coin: 4, outlook: :winning }
  expect hasty.choose(position) == Choice { coin: 5, outlook: :winning_in_haste }
}

test "it keeps its verdicts from one turn to the next" {
  var computer = Computer.new(1h)
  expect computer.choose(Position.of([13, 14])).coin == 155
  held = computer.search?.memo.position_count else 0
  expect computer.choose(Position.of([13, 14, 155, 3])).coin == 2
  expect (computer.search?.memo.position_count else 0) >= held > 5000
}
