// `play`, through the real main. undo.tests and review.tests have more matches.
import server/scenarios { CommandResult, run_command }
import ../main { unfinished, with_tool }

fn winner(arguments: Str, input: Str) -> Text {
  outcome = run_command("play {arguments}", input: input)
  expect outcome.exit_code == 0
  outcome.stdout.lines().last() else ""
}

test "a rejected coin or a slip of the keys doesn't cost a turn" with scenarios {
  transcript = """
    Unpayable (6 amounts): 1 2 3 6 7 11
    Player, your coin: 14 is rejected, since earlier coins pay it: 14 = 4 + 2×5
    Player, your coin: Enter a whole number from 1 to 9223372036854775807, undo, or quit.
    Player, your coin: Enter a whole number from 1 to 9223372036854775807, undo, or quit.
    Player, your coin: \nUnpayable (4 amounts): 1 2 3 7
    Computer mints 7.

    Unpayable (3 amounts): 1 2 3
    Player, your coin: 11 is rejected, since earlier coins pay it: 11 = 4 + 7
    Player, your coin: \nUnpayable (2 amounts): 1 2
    Computer mints 2.

    Unpayable (1 amount): 1
    Player has to mint 1.

    Computer wins.

    """
  with_tool(() => {
    expect run_command("play 4 5", input: "14\nsix\n0\n 6 \r\n11\n3\n")
      == CommandResult { stdout: transcript }
  })
}

test "the computer takes either seat, both or neither" with scenarios {
  with_tool(() => {
    expect winner("4 5", "11\n6\n2\n") == "Player wins."
    expect winner("4 5 --computer first", "7\n3\n") == "Computer wins."
    expect winner("2 3 --computer first", "") == "Player wins."
    expect winner("5 7 --computer both", "") == "Computer 1 wins."
    expect winner("5 7 8 --computer both", "") == "Computer 2 wins."
    expect winner("4 5 --computer neither", "2\n3\n") == "Player 2 wins."
    expect winner("4 5 --computer neither", "6\n1\n") == "Player 1 wins."
    expect winner("4 1", "") == "The game is over: whoever minted 1 has lost."
  })
}

test "the computer says when it's guessing" with scenarios {
  with_tool(() => {
    output = run_command("play 100 101 --computer first --think 0s").stdout
    expect output.contains("Computer runs out of thinking time")
  })
}

test "a match that's left has no winner" with scenarios {
  with_tool(() => {
    for input in ["", "6\n", "quit\n6\n3\n"] {
      outcome = run_command("play 4 5", input: input)
      expect outcome.exit_code == 3 and not outcome.stdout.contains("wins")
      expect outcome.stderr == unfinished
    }
  })
}
