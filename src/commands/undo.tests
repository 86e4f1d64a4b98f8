// `undo` in a match, through the real main.
import server/scenarios { CommandResult, run_command }
import ../main { SmallCoin, spaced, unfinished, with_tool }
import ../model

type OpeningCoin = Int where 4 <= it <= 40

// Leaves out the question or the name that a line begins with.
fn without_name(line: Str) -> Text { line.cut_text(": ").1 else "" }

test "undo takes back a coin and the computer's answer" with scenarios {
  transcript = """
    Unpayable (6 amounts): 1 2 3 6 7 11
    Player, your coin: \nUnpayable (4 amounts): 1 2 3 7
    Computer mints 7.

    Unpayable (3 amounts): 1 2 3
    Player, your coin: Taken back: 6 7

    Unpayable (6 amounts): 1 2 3 6 7 11
    Player, your coin:
    """
  with_tool(() => {
    expect run_command("play 4 5", input: "6\nundo\nquit\n")
      == CommandResult { exit_code: 3, stdout: transcript + " ", stderr: unfinished }
  })
}

test "between two people, undo takes back one coin, which isn't reviewed" with scenarios {
  transcript = """
    Unpayable (6 amounts): 1 2 3 6 7 11
    Player 1, your coin: \nUnpayable (4 amounts): 1 2 3 7
    Player 2, your coin: Taken back: 6

    Unpayable (6 amounts): 1 2 3 6 7 11
    Player 1, your coin: \nUnpayable (5 amounts): 1 2 3 6 7
    Player 2, your coin: \nUnpayable (4 amounts): 1 2 3 7
    Player 1, your coin: \nUnpayable (3 amounts): 1 2 3
    Player 2, your coin: \nUnpayable (2 amounts): 1 3
    Player 1, your coin: \nUnpayable (1 amount): 1
    Player 2 has to mint 1.

    Player 1 wins.

    Review:
    Player 1: 11 wins.
    Player 2: 6 loses to 7.
    Player 1: 7 wins.
    Player 2: 2 loses to 3.
    Player 1: 3 wins.
    Player 2: 1 loses at once.

    """
  with_tool(() => {
    expect run_command("play 4 5 --computer neither --review", input: "6\nundo\n11\n6\n7\n2\n3\n")
      == CommandResult { stdout: transcript }
  })
}

test "undo leaves the opening alone, and may have spaces around it" with scenarios {
  transcript = """
    9 is rejected, since earlier coins pay it: 9 = 4 + 5
    Unpayable (6 amounts): 1 2 3 6 7 11
    Player, your coin: There's no coin to take back.
    Player, your coin: Enter a whole number from 1 to 9223372036854775807, undo, or quit.
    Player, your coin: There's no coin to take back.
    Player, your coin: \nComputer wins.

    """
  with_tool(() => {
    expect run_command("play 4 5 9", input: "undo\noops\n  undo \n1\n")
      == CommandResult { stdout: transcript }
  })
}

test "undo leaves a longer opening alone, in any order and with a rejected coin" with scenarios {
  untouched = """
    Unpayable (7 amounts): 1 2 3 4 5 10 11
    Player 1, your coin: There's no coin to take back.
    Player 1, your coin:
    """
  between_people = """
    13 is rejected, since earlier coins pay it: 13 = 6 + 7
    Unpayable (5 amounts): 1 2 3 4 5
    Player 1, your coin: \nUnpayable (4 amounts): 1 2 3 4
    Player 2, your coin: Taken back: 5

    Unpayable (5 amounts): 1 2 3 4 5
    Player 1, your coin: There's no coin to take back.
    Player 1, your coin: \nReview:

    """
  with_computer = """
    Unpayable (5 amounts): 1 2 3 4 5
    Player, your coin: There's no coin to take back.
    Player, your coin: \nUnpayable (4 amounts): 1 2 3 4
    Computer mints 4.

    Unpayable (3 amounts): 1 2 3
    Player, your coin: Taken back: 5 4

    Unpayable (5 amounts): 1 2 3 4 5
    Player, your coin: There's no coin to take back.
    Player, your coin:
    """
  with_tool(() => {
    expect run_command("play 6 7 8 9 --computer neither", input: "undo\nquit\n")
      == CommandResult { exit_code: 3, stdout: untouched + " ", stderr: unfinished }
    expect run_command(
      "play 6 7 13 8 9 10 11 --computer neither --review",
      input: "5\nundo\nundo\nquit\n",
    ) == CommandResult { exit_code: 3, stdout: between_people, stderr: unfinished }
    expect run_command("play 11 10 9 8 7 6 --computer second", input: "undo\n5\nundo\nundo\nquit\n")
      == CommandResult { exit_code: 3, stdout: with_computer + " ", stderr: unfinished }
  })
}

test "undo leaves the computer's first coin alone" with scenarios {
  transcript = """
    Unpayable (6 amounts): 1 2 3 6 7 11
    Computer mints 11.

    Unpayable (5 amounts): 1 2 3 6 7
    Player, your coin: There's no coin to take back.
    Player, your coin: \nUnpayable (4 amounts): 1 2 3 7
    Computer mints 7.

    Unpayable (3 amounts): 1 2 3
    Player, your coin: Taken back: 6 7

    Unpayable (5 amounts): 1 2 3 6 7
    Player, your coin: There's no coin to take back.
    Player, your coin: \nReview:
    Computer: 11 wins.

    """
  with_tool(() => {
    expect run_command("play 4 5 --computer first --review", input: "undo\n6\nundo\nundo\nquit\n")
      == CommandResult { exit_code: 3, stdout: transcript, stderr: unfinished }
  })
}

test "each undo goes one step further back" with scenarios {
  transcript = """
    Unpayable (12 amounts): 1 2 3 4 6 8 9 11 13 16 18 23
    Player, your coin: \nUnpayable (11 amounts): 1 2 3 4 6 8 9 11 13 16 18
    Computer mints 8.

    Unpayable (7 amounts): 1 2 3 4 6 9 11
    Player, your coin: \nUnpayable (5 amounts): 1 2 3 4 9
    Computer mints 4.

    Unpayable (3 amounts): 1 2 3
    Player, your coin: Taken back: 6 4

    Unpayable (7 amounts): 1 2 3 4 6 9 11
    Player, your coin: Taken back: 23 8

    Unpayable (12 amounts): 1 2 3 4 6 8 9 11 13 16 18 23
    Player, your coin: There's no coin to take back.
    Player, your coin: \nReview:

    """
  with_tool(() => {
    expect run_command("play 5 7 --review", input: "23\n6\nundo\nundo\nundo\n")
      == CommandResult { exit_code: 3, stdout: transcript, stderr: unfinished }
  })
}

test "undo doesn't count rejected coins or slips of the keys" with scenarios {
  transcript = """
    Unpayable (9 amounts): 1 2 3 5 6 9 10 13 17
    Player 1, your coin: \nUnpayable (7 amounts): 1 2 3 5 6 9 10
    Player 2, your coin: \nUnpayable (4 amounts): 1 2 3 6
    Player 1, your coin: 8 is rejected, since earlier coins pay it: 8 = 2×4
    Player 1, your coin: Enter a whole number from 1 to 9223372036854775807, undo, or quit.
    Player 1, your coin: Taken back: 5

    Unpayable (7 amounts): 1 2 3 5 6 9 10
    Player 2, your coin: Taken back: 13

    Unpayable (9 amounts): 1 2 3 5 6 9 10 13 17
    Player 1, your coin: \nUnpayable (3 amounts): 1 3 5
    Player 2, your coin: \nUnpayable (1 amount): 1
    Player 1 has to mint 1.

    Player 2 wins.

    """
  with_tool(() => {
    expect run_command("play 4 7 --computer neither", input: "13\n5\n8\nx\nundo\nundo\n2\n3\n")
      == CommandResult { stdout: transcript }
  })
}

test "a coin that's taken back can be minted again" with scenarios {
  transcript = """
    Unpayable (6 amounts): 1 2 3 6 7 11
    Player, your coin: \nUnpayable (4 amounts): 1 2 3 7
    Computer mints 7.

    Unpayable (3 amounts): 1 2 3
    Player, your coin: Taken back: 6 7

    Unpayable (6 amounts): 1 2 3 6 7 11
    Player, your coin: \nUnpayable (4 amounts): 1 2 3 7
    Computer mints 7.

    Unpayable (3 amounts): 1 2 3
    Player, your coin: \nUnpayable (2 amounts): 1 3
    Computer mints 3.

    Unpayable (1 amount): 1
    Player has to mint 1.

    Computer wins.

    Review:
    Player: 6 loses to 7. Mistake: 11 wins.
    Computer: 7 wins.
    Player: 2 loses to 3.
    Computer: 3 wins.
    Player: 1 loses at once.

    """
  with_tool(() => {
    expect run_command("play 4 5 --review", input: "6\nundo\n6\n2\n")
      == CommandResult { stdout: transcript }
  })
}

test "a match that has ended stays ended" with scenarios {
  with_tool(() => {
    for input in ["1\n", "2\n", "11\n6\n2\n"] {
      ended = run_command("play 4 5", input: input)
      expect ended.exit_code == 0 and run_command("play 4 5", input: input + "undo\n") == ended
    }
  })
}

test "a match with undos, and its review, are the model's" (offered: List<SmallCoin?>)
    with scenarios {
  (seats, is_computer) =
    each(("first", [true, false]), ("second", [false, true]), ("neither", [false, false]))
  answers = offered.map(answer => answer.map(coin => Int(coin)))
  input = answers.map(answer => if answer is some(coin) { "{coin}\n" } else { "undo\n" }).join("")
  played = model.play([7, 9], is_computer, answers)
  remarks = model.review([7, 9] + played.coins)[2..].map(without_name)
  with_tool(() => {
    outcome = run_command("play 7 14 9 --computer {seats} --review", input: input)
    (turns, some(review)) = outcome.stdout.cut_text("\nReview:\n") else panic("there's no review")
    replies = turns.lines().map(without_name)
    expect replies.filter(reply => reply.contains(" back")) == played.undo_lines
    expect review.lines().map(without_name) == remarks
    expect outcome.exit_code == if played.coins.has(1) { 0 } else { 3 }
  })
}

test "undo takes back each coin that was played, and then none, whatever the opening's length" (
  drawn: List<OpeningCoin>,
) with scenarios {
  // None of these falling coins is rejected, so the opening may have hundreds.
  falling = List.filled_by(each(0, 1, 300), index => 400 - index)
  coins = falling + drawn.map(coin => Int(coin)) + [7, 9]
  nothing = "There's no coin to take back."
  with_tool(() => {
    output =
      run_command("play {spaced(coins)} --computer neither", input: "undo\n3\nundo\nundo\n").stdout
    expect output.lines().map(without_name).filter(reply => reply.contains(" back"))
      == [nothing, "Taken back: 3", nothing]
  })
}
