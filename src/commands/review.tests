// `review` and `play --review`, through the real main.
import server/scenarios { CommandResult, run_command }
import ../main { SmallCoin, spaced, unfinished, with_tool }
import ../model

type AnyCoin = Int where 1 <= it <= 30
type FirstCoin = Int where 1 <= it <= 9

fn review_of_match(arguments: Str, input: Str) -> Text {
  output = run_command("play {arguments} --review", input: input).stdout
  output.cut_text("\nReview:\n").1 else panic("there's no review")
}

test "review judges each coin, and points out the mistakes" with scenarios {
  lines = """
    Player 1: 8 isn't judged: the coins share the factor 8.
    Player 2: 12 isn't judged: the coins share the factor 4.
    20 is rejected, since earlier coins pay it: 20 = 8 + 12
    Player 1: 7 loses to 5.
    Player 2: 13 loses to 4. Mistake: 5 wins.
    Player 1: 5 wins.
    Player 2: 9 loses to 11.
    Player 1: 6 loses to 4. Mistake: 11 wins.
    Player 2: 4 wins.
    Player 1: 3 loses to 2.
    Player 2: 1 loses at once. Mistake: 2 wins.
    2 is rejected, since earlier coins pay it: 2 = 2×1
    Player 1 wins.

    """
  with_tool(() => {
    expect run_command("review 8 12 20 7 13 5 9 6 4 3 1 2") == CommandResult { stdout: lines }
    expect run_command("review 1").stdout == "Player 1: 1 loses at once.\nPlayer 2 wins.\n"
  })
}

test "review rejects a coin both before and after the coins make a position" with scenarios {
  lines = """
    Player 1: 16777216 isn't judged: the coins share the factor 16777216.
    33554432 is rejected, since earlier coins pay it: 33554432 = 2×16777216
    Player 2: 3 loses to 2.
    6 is rejected, since earlier coins pay it: 6 = 2×3
    Player 1: 2 wins.
    Player 2 is to move.

    """
  with_tool(() => {
    expect run_command("review 16777216 33554432 3 6 2") == CommandResult { stdout: lines }
  })
}

test "a review is the model's" (first: FirstCoin, second: FirstCoin, later: List<AnyCoin>)
    with scenarios {
  coins: List<Int> = [first, second] + later.map(coin => Int(coin))
  with_tool(() => {
    outcome = run_command("review {spaced(coins)}")
    if model.shared_factor(coins) > 1 {
      expect outcome.exit_code == 1 and outcome == run_command("solve {spaced(coins)}")
    } else {
      lines = model.review(coins)
      next = lines.count(line => line.starts_with("Player")) % 2 + 1
      last = if coins.has(1) { "Player {next} wins." } else { "Player {next} is to move." }
      expect outcome.stdout.lines().map(line => "{line.cut_text(", since").0}") == lines + [last]
      expect outcome.exit_code == 0
    }
  })
}

test "--review ends a match with the coins that were accepted" with scenarios {
  transcript = """
    Unpayable (6 amounts): 1 2 3 6 7 11
    Player, your coin: \nUnpayable (4 amounts): 1 2 3 7
    Computer mints 7.

    Unpayable (3 amounts): 1 2 3
    Player, your coin: 8 is rejected, since earlier coins pay it: 8 = 2×4
    Player, your coin: \nUnpayable (2 amounts): 1 3
    Computer mints 3.

    Unpayable (1 amount): 1
    Player has to mint 1.

    Computer wins.

    Review:
    Player: 6 loses to 7. Mistake: 11 wins.
    Computer: 7 wins.
    Player: 2 loses to 3.
    Computer: 3 wins.
    Player: 1 loses at once.

    """
  with_tool(() => {
    expect run_command("play 4 5 --review", input: "6\n8\n2\n")
      == CommandResult { stdout: transcript }
    expect run_command("play 4 1 --review") == run_command("play 4 1")
    expect run_command("play 4 1 --review")
      == CommandResult { stdout: "The game is over: whoever minted 1 has lost.\n" }
  })
}

test "a match between computers is reviewed under their names" with scenarios {
  transcript = """
    Unpayable (7 amounts): 1 2 3 4 6 9 11
    Computer 1 mints 11.

    Unpayable (6 amounts): 1 2 3 4 6 9
    Computer 2 mints 9.

    Unpayable (5 amounts): 1 2 3 4 6
    Computer 1 mints 6.

    Unpayable (4 amounts): 1 2 3 4
    Computer 2 mints 4.

    Unpayable (3 amounts): 1 2 3
    Computer 1 mints 3.

    Unpayable (2 amounts): 1 2
    Computer 2 mints 2.

    Unpayable (1 amount): 1
    Computer 1 has to mint 1.

    Computer 2 wins.

    Review:
    Computer 1: 11 loses to 9.
    Computer 2: 9 wins.
    Computer 1: 6 loses to 4.
    Computer 2: 4 wins.
    Computer 1: 3 loses to 2.
    Computer 2: 2 wins.
    Computer 1: 1 loses at once.

    """
  with_tool(() => {
    expect run_command("play 5 7 8 --computer both --review")
      == CommandResult { stdout: transcript }
  })
}

test "a match that's quit is reviewed as far as it went" with scenarios {
  transcript = """
    Unpayable (5 amounts): 1 2 3 6 7
    Player 1, your coin: \nUnpayable (4 amounts): 1 2 3 6
    Player 2, your coin: \nUnpayable (2 amounts): 1 3
    Player 1, your coin: \nReview:
    Player 1: 7 loses to 6.
    Player 2: 2 loses to 3. Mistake: 6 wins.

    """
  with_tool(() => {
    for input in ["7\n2\nquit\n", "7\n2\n"] {
      expect run_command("play 4 5 11 --computer neither --review", input: input)
        == CommandResult { exit_code: 3, stdout: transcript, stderr: unfinished }
    }

    // With no coin to judge, it doesn't search the opening.
    unplayed = run_command("play 100 101 --review --think 1h")
    expect unplayed.exit_code == 3 and unplayed.stdout.ends_with("your coin: \nReview:\n")
  })
}

test "a match's first coin is a mistake only if a win is found in time" with scenarios {
  with_tool(() => {
    expect review_of_match("13 14", "1\n") == "Player: 1 loses at once. Mistake: 155 wins.\n"
    expect review_of_match("13 14 --think 0s", "1\n") == "Player: 1 loses at once.\n"
  })
}

test "a match's review starts after the opening, however many coins that has" with scenarios {
  with_tool(() => {
    expect review_of_match("2 4 5 --computer both", "")
      == "Computer 1: 3 wins.\nComputer 2: 1 loses at once.\n"
    expect review_of_match("2 3 --computer first", "") == "Computer: 1 loses at once.\n"
  })
}

test "a match's review is the model's" (offered: List<SmallCoin>) with scenarios {
  // The match stops asking once only 1 is left, and the model rejects what's offered after that.
  coins = [7, 9] + offered.map(coin => Int(coin))
  forced: List<Int> = if model.unpayable(coins) == [1] { [1] } else { [] }
  lines = model.review(coins + forced)[2..].filter(line => line.starts_with("Player"))
  input = offered.map(coin => "{coin}\n").join("")
  with_tool(() => {
    expect review_of_match("7 9 --computer neither", input)
      == lines.map(line => "{line}\n").join("")
  })
}
