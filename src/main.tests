// These tests run the real main on a simulated machine.
import server/scenarios { CommandResult, run_command }
import ./model

fn with_tool(scene: fn()) { scenarios.run(main, autostart: false, scene) }

const after_4_and_5 = """
  Unpayable (6 amounts): 1 2 3 6 7 11
  The player to move wins.
  Winning moves: 11

  """

test "solve prints what's left, the verdict and the winning moves" with scenarios {
  with_tool(() => {
    expect run_command("solve 4 5") == CommandResult { stdout: after_4_and_5 }
    expect run_command("solve 2 3").stdout
      == "Unpayable (1 amount): 1\nThe player to move loses.\nWinning moves: none\n"
    expect run_command("solve 4 1").stdout
      == "Every amount can be paid.\nThe game is over: whoever minted 1 has lost.\n"
    expect run_command("solve 2 5 --stats").stdout.contains("Moves tried: 1\nPositions held: 1\n")
  })
}

test "a long list of amounts is cut short, but keeps its last" with scenarios {
  with_tool(() => {
    expect run_command("solve 2 401").stdout.contains(" 395 397 399\n")
    expect run_command("solve 2 403").stdout.contains(" 395 397 ... 401\n")
  })
}

test "a payable coin in the opening is rejected, and the rest is solved" with scenarios {
  with_tool(() => {
    rejection = "13 is rejected, since earlier coins pay it: 13 = 2×4 + 5\n"
    expect run_command("solve 4 5 13") == CommandResult { stdout: rejection + after_4_and_5 }
    expect run_command("solve 13 5 4") == CommandResult { stdout: after_4_and_5 }
    expect run_command("solve 9223372036854775807 5 4") == CommandResult { stdout: after_4_and_5 }
  })
}

type SmallCoin = Int where 2 <= it <= 30

test "order and extra payable coins don't change the verdict" (others: List<SmallCoin>)
    with scenarios {
  coins = others.map(coin => Int(coin)) + [7, 9]
  padded = coins.map(coin => coin + 7) + coins.reversed() + coins
  moves = model.winning_moves(coins).map(coin => "{coin}")
  with_tool(() => {
    ending = last_lines_of_solve(coins)
    expect ending[2] == "Winning moves: {if moves.is_empty() { "none" } else { moves.join(" ") }}"
    expect last_lines_of_solve(padded) == ending
  })
}

fn last_lines_of_solve(coins: [Int]) -> List<Text> {
  output = run_command("solve {coins.map(coin => "{coin}").join(" ")}").stdout
  output.lines().last_items(3).map(line => "{line}")
}

test "an opening with a shared factor is refused, with the reason" with scenarios {
  with_tool(() => {
    reason = "last-new-coin: every coin is a multiple of 6, so they pay only multiples of 6, and "
      + "infinitely many amounts stay unpayable. Add a coin that shares no factor with 6.\n"
    expect run_command("solve 12 18") == CommandResult { exit_code: 1, stderr: reason }
    expect run_command("solve 6") == CommandResult { exit_code: 1, stderr: reason }
  })
}

test "anything but whole numbers from 1 up is a wrong command line" with scenarios {
  with_tool(() => {
    for coins in ["", "0 5", "4 -5", "4 five", "4 5.5", "4 9223372036854775808"] {
      expect run_command("solve {coins}") is CommandResult { exit_code: 2, stdout: "", .. }
    }
  })
}
