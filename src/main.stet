// last-new-coin solve COIN...
import cli
import io
import system
import ./amounts { Coin }
import ./opening { Opening }
import ./search { Search }
import ./wording

const exit_refused: u8 = 1

// Two players take turns minting a coin that earlier coins can't pay, and whoever mints 1 loses.
type Command =
  | solve(coins: Coins, Solve)  // print every winning move after the opening coins

type Coins = List<Coin> where it.size > 0

data Solve {
  stats: Bool,  // also print how much work and memory the search took
}

Command is cli.Cli

fn main() -> u8 {
  command = cli.read<Command>("last-new-coin") catch e { return cli.report(e) }
  run(command) catch refusal { return report(exit_refused, wording.refusal(refusal)) }
  0
}

fn run(command: Command) {
  match command {
    :solve(coins, options) => solve(open(coins), options)
  }
}

fn open(coins: Coins) -> Opening {
  opening = Opening.new(coins)
  for payment in opening.rejected { Console.print(wording.rejection(payment)) }
  opening
}

fn solve(opening: Opening, options: Solve) {
  Console.print(wording.unpayable(opening.position))
  if opening.position.can_pay(1) { return Console.print(wording.already_over) }
  _ = Stdout.flush()  // The search may take a long time.

  var search = Search.new(opening.position)
  Console.print(wording.verdict(search.winning_moves()))
  if options.stats { Console.print(wording.statistics(search)) }
}

fn report(exit_code: u8, message: Str) -> u8 {
  io.report(exit_code, "last-new-coin: {system.unquoted_line(message)}")
}
