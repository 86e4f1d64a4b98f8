// last-new-coin solve COIN...
// last-new-coin play COIN...
// last-new-coin review COIN...
import cli
import cores
import io
import system
import ./amounts { Coin, closure }
import ./game { Game, Seat }
import ./judgement { judge }
import ./opening { Opening }
import ./play { Abandoned, ComputerSeats }
import ./position { Position, Refusal }
import ./review { Review }
import ./rules { is_paid_by, is_winning_move }
import ./search { Search }
import ./wording

const exit_refused: u8 = 1
const exit_unfinished: u8 = 3

// Two players take turns minting a coin that earlier coins can't pay, and whoever mints 1 loses.
type Command =
  | solve(coins: Coins, Solve)           // print every winning move after the opening coins
  | play(coins: Coins, Play)             // play a match from the opening coins
  | review(coins: Coins, ReviewOptions)  // judge each coin of a game, from its very first

type Coins = List<Coin> where it.size > 0

data Solve {
  why: Bool,    // also say whether each coin wins, or what it loses to
  stats: Bool,  // also print how much work and memory the search took
}

data Play {
  computer: ComputerSeats = :second,  // which player the computer is
  think: Duration = 10s,              // how long it searches for a win before it guesses
  review: Bool,                       // end by judging each coin of the match
}

data ReviewOptions {
  think: Duration = 10s,  // how long it searches for each coin
}

Command is cli.Cli
Play is cli.Cli { computer as "--computer" }

fn main() -> u8 {
  command = cli.read<Command>("last-new-coin") catch e { return cli.report(e) }
  run(command) catch e {
    return match e {
      Refusal(refusal) => report(exit_refused, wording.refusal(refusal))
      Abandoned(_) => report(exit_unfinished, "the match was left unfinished")
      io.Error(error) => report(exit_unfinished, "the match can't go on: {error}")
    }
  }

  0
}

fn run(command: Command) {
  match command {
    :solve(coins, options) => solve(open(coins), options)
    :play(coins, options) => play_match(open(coins), options)
    :review(coins, options) => review_game(coins, options)
  }
}

fn open(coins: Coins) -> Opening {
  claim if succeeds { is_paid_by(result.position.payable, coins) }

  opening = Opening.new(coins)
  for payment in opening.rejected { Console.print(wording.rejection(payment)) }
  opening
}

fn solve(opening: Opening, options: Solve) {
  // The moves that it reports are just those that win.
  claim before wording.verdict(moves) {
    every move: Coin {
      moves.has(move) == is_winning_move(opening.position.payable, move)
    }
  }

  Console.print(wording.unpayable(opening.position))
  if opening.position.can_pay(1) { return Console.print(wording.already_over) }
  _ = Stdout.flush()  // The search may take a long time.

  var search = Search.new(opening.position, cores.count())
  Console.print(wording.verdict(search.winning_moves()))
  if options.why { judge_each_coin(opening.position, edit search) }
  if options.stats { Console.print(wording.statistics(search)) }
}

// The search that solved the position already has most of the answers.
fn judge_each_coin(position: Position, edit search: Search) {
  proved require search.is_sound(), search.memo.layout.start == position.payable

  // Each judgement is true and complete, and agrees with the winning moves.
  claim before wording.judgement(coin, judged) {
    judged.is_true(closure(position.payable, coin))
      and judged.is_complete()
      and (judged is :leaves(:losing)) == is_winning_move(position.payable, coin)
  }

  var next = 1
  while amounts.first_missing(position.payable, next) is some(coin) {
    invariant search.is_sound() and search.memo.layout.start == position.payable

    _ = Stdout.flush()  // Any one coin may take a long time.
    left = (copy position).after(coin)
    spec words = left.payable
    search.restart_keeping_all(left)
    judged = judge(edit search, none)
    proof judgement.is_true_of_the_coin(judged, position.payable, coin, words)
    Console.print(wording.judgement(coin, judged))
    next = coin + 1
  }
}

fn play_match(opening: Opening, options: Play) {
  // All of the accepted coins count as the opening, which a match never changes.
  claim before play.run(started, _, _) {
    started.opening() == opening.accepted and started.played() == []
  }

  if opening.position.can_pay(1) { return Console.print(wording.already_over) }
  var game = Game.new(opening)
  play.run(edit game, options.computer, options.think) catch Abandoned(_) {}
  if options.review {
    play.print_review(game, opening, options.computer, options.think)
  }

  if game.loser is none { fail Abandoned {} }
}

fn review_game(coins: Coins, options: ReviewOptions) {
  _ = Position.of(coins)  // This refuses what `solve` would, before any line is printed.
  names = Seat.all.map(seat => wording.numbered(wording.person_name, seat))
  var review = Review.new(options.think)
  review.print_lines(coins, names)

  // No coin is accepted after 1, so the turn stays with the winner.
  name = names[Int(review.to_move)]
  Console.print(if review.coins.has(1) { wording.winner(name) } else { wording.to_move(name) })
}

fn report(exit_code: u8, message: Str) -> u8 {
  io.report(exit_code, "last-new-coin: {system.unquoted_line(message)}")
}
