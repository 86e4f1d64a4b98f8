// `solve`, with and without `--why`, through the real main.
import server/scenarios { CommandResult, run_command }
import ../main { SmallCoin, spaced, with_tool }
import ../model

const after_4_and_5 = """
  Unpayable (6 amounts): 1 2 3 6 7 11
  The player to move wins.
  Winning moves: 11

  """

// Adds up a payment such as "2×4 + 5", and expects it to use only these coins.
fn total_of(payment: Str, coins: [Int]) -> Int {
  var total = 0
  for term in payment.split_text(" + ") {
    factors = term.split_text("×").map(digits => digits.to_int() else panic("not a number"))
    (count, coin) = if factors.size == 2 { (factors[0], factors[1]) } else { (1, factors[0]) }
    expect count >= 1 and coins.has(coin)
    total += count * coin
  }

  total
}

fn last_lines_of_solve(coins: [Int]) -> List<Text> {
  output = run_command("solve {spaced(coins)}").stdout
  output.lines().last_items(3).map(line => "{line}")
}

test "solve prints what's left, the verdict and the winning moves" with scenarios {
  with_tool(() => {
    expect run_command("solve 4 5") == CommandResult { stdout: after_4_and_5 }
    expect run_command("solve 2 3").stdout
      == "Unpayable (1 amount): 1\nThe player to move loses.\nWinning moves: none\n"
    expect run_command("solve 4 1").stdout
      == "Every amount can be paid.\nThe game is over: whoever minted 1 has lost.\n"
    expect run_command("solve 2 5 --stats").stdout.contains("Moves tried: 1\nPositions held: 1\n")
  })
}

test "solve takes three coins, even if each two of them share a factor" with scenarios {
  with_tool(() => {
    several = "Unpayable (18 amounts): 1 2 3 4 5 6 7 8 11 13 14 15 16 17 23 25 26 35\n"
      + "The player to move wins.\nWinning moves: 11 13 14 17\n"
    expect run_command("solve 9 10 12") == CommandResult { stdout: several }

    one = "Unpayable (15 amounts): 1 2 3 4 5 7 8 9 11 13 14 17 19 23 29\n"
      + "The player to move wins.\nWinning moves: 17\n"
    expect run_command("solve 6 10 15") == CommandResult { stdout: one }
  })
}

test "a long list of amounts is cut short, but keeps its last" with scenarios {
  with_tool(() => {
    expect run_command("solve 2 401").stdout.contains(" 395 397 399\n")
    expect run_command("solve 2 403").stdout.contains(" 395 397 ... 401\n")
  })
}

test "a payable coin in the opening is rejected, and the rest is solved" with scenarios {
  with_tool(() => {
    rejection = "13 is rejected, since earlier coins pay it: 13 = 2×4 + 5\n"
    expect run_command("solve 4 5 13") == CommandResult { stdout: rejection + after_4_and_5 }
    expect run_command("solve 13 5 4") == CommandResult { stdout: after_4_and_5 }
    expect run_command("solve 9223372036854775807 5 4") == CommandResult { stdout: after_4_and_5 }
  })
}

test "the largest coin is rejected, even before the coins make a position" with scenarios {
  output = "9223372036854775807 is rejected, since earlier coins pay it: "
    + "9223372036854775807 = 1317624576693539401×7\n"
    + "Unpayable (3 amounts): 1 3 5\nThe player to move wins.\nWinning moves: 3\n"
  with_tool(() => {
    expect run_command("solve 7 9223372036854775807 2") == CommandResult { stdout: output }
  })
}

test "the payable coins of a long, rising list are rejected in order" with scenarios {
  rising = spaced(List.filled_by(302, index => 300 + index))
  rejections = """
    600 is rejected, since earlier coins pay it: 600 = 2×300
    601 is rejected, since earlier coins pay it: 601 = 300 + 301
    450 is rejected, since earlier coins pay it: 450 = 450

    """
  with_tool(() => {
    expect run_command("solve {rising} 450 4 5")
      == CommandResult { stdout: rejections + after_4_and_5 }
  })
}

test "order and extra payable coins don't change the verdict" (others: List<SmallCoin>)
    with scenarios {
  coins = others.map(coin => Int(coin)) + [7, 9]
  padded = coins.map(coin => coin + 7) + coins.reversed() + coins
  moves = model.winning_moves(coins)
  with_tool(() => {
    ending = last_lines_of_solve(coins)
    expect ending[2] == "Winning moves: {if moves.is_empty() { "none" } else { spaced(moves) }}"
    expect last_lines_of_solve(padded) == ending
  })
}

test "the payments and amounts that it prints are the model's" (others: List<SmallCoin>)
    with scenarios {
  coins = others.map(coin => Int(coin)) + [7, 9]
  with_tool(() => {
    output = run_command("solve {spaced(coins)}").stdout
    lines = output.lines()
    var line_count = 0
    for index, coin in coins {
      if not model.payable_up_to(coin, coins[..index])[coin] { continue }

      opening = "{coin} is rejected, since earlier coins pay it: {coin} = "
      payment = lines[line_count].strip_prefix(opening) else panic("{coin} wasn't rejected")
      expect total_of(payment, coins[..index]) == coin
      line_count += 1
    }

    left = spaced(model.unpayable(coins))
    expect lines[line_count].starts_with("Unpayable") and lines[line_count].ends_with("): {left}")
  })
}

test "--why judges each amount that's left" with scenarios {
  won = """
    17 is rejected, since earlier coins pay it: 17 = 2×5 + 7
    Unpayable (12 amounts): 1 2 3 4 6 8 9 11 13 16 18 23
    The player to move wins.
    Winning moves: 8
    1 loses at once.
    2 loses to 3.
    3 loses to 2.
    4 loses to 6.
    6 loses to 4.
    8 wins.
    9 loses to 13.
    11 loses to 13.
    13 loses to 8.
    16 loses to 8.
    18 loses to 8.
    23 loses to 8.

    """
  lost = """
    Unpayable (5 amounts): 1 2 3 6 7
    The player to move loses.
    Winning moves: none
    1 loses at once.
    2 loses to 3.
    3 loses to 2.
    6 loses to 7.
    7 loses to 6.

    """
  with_tool(() => {
    expect run_command("solve 5 7 17 --why") == CommandResult { stdout: won }
    expect run_command("solve 11 5 4 --why") == CommandResult { stdout: lost }
    expect run_command("solve 4 1 --why") == run_command("solve 4 1")
  })
}

test "--why goes beyond the amounts that are listed, and --stats stays last" with scenarios {
  with_tool(() => {
    output = run_command("solve 2 501 --stats --why").stdout
    expect output.count(" loses to 3.\n") == 248
    expect output.contains("\n499 loses to 3.\nMoves tried: ")
  })
}

test "the judgements of --why are the model's" (others: List<SmallCoin>) with scenarios {
  coins = others.map(coin => Int(coin)) + [7, 9]
  judgements = model.unpayable(coins).map(coin => model.judgement(coins + [coin]) + "\n").join("")
  with_tool(() => {
    solved = run_command("solve {spaced(coins)}").stdout
    expect run_command("solve {spaced(coins)} --why")
      == CommandResult { stdout: solved + judgements }
  })
}
