// Runs the real main on a simulated machine. This has the tests of what all the commands refuse,
// and the helpers for those of each command, which are in commands/.
import server/scenarios { CommandResult, run_command }

pub fn with_tool(scene: fn()) { scenarios.run(main, autostart: false, scene) }

// Together with 7 and 9, these make openings and games that the model can solve.
pub type SmallCoin = Int where 2 <= it <= 30

pub const unfinished = "last-new-coin: the match was left unfinished\n"

// Writes numbers as a command line takes them, and as the program lists them.
pub fn spaced(numbers: [Int]) -> Text { numbers.map(number => "{number}").join(" ") }

test "an opening with a shared factor is refused, with the reason" with scenarios {
  with_tool(() => {
    reason = "last-new-coin: every coin is a multiple of 6, so they pay only multiples of 6, and "
      + "infinitely many amounts stay unpayable. Add a coin that shares no factor with 6.\n"
    expect run_command("solve 12 18") == CommandResult { exit_code: 1, stderr: reason }
    expect run_command("play 12 18") == CommandResult { exit_code: 1, stderr: reason }
    expect run_command("review 12 18") == CommandResult { exit_code: 1, stderr: reason }
    expect run_command("review 6 10 4") == run_command("solve 6 10 4")
    expect run_command("solve 6") == CommandResult { exit_code: 1, stderr: reason }
  })
}

test "anything but whole numbers from 1 up is a wrong command line" with scenarios {
  with_tool(() => {
    for coins in ["", "0 5", "4 -5", "4 five", "4 5.5", "4 9223372036854775808"] {
      expect run_command("solve {coins}") is CommandResult { exit_code: 2, stdout: "", .. }
      expect run_command("review {coins}") is CommandResult { exit_code: 2, stdout: "", .. }
    }

    expect run_command("solve 4 0").stderr.contains("has to be a whole number from 1 up")
  })
}
