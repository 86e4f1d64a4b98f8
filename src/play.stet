// Runs a match at the terminal.
import io
import system
import ./amounts { Coin }
import ./computer { Computer }
import ./game { Game, Seat }
import ./opening { Opening }
import ./review { Review }
import ./rules { pays }
import ./wording

// Which seats the computer takes.
pub type ComputerSeats = first | second | both | neither

// Someone quit, or the input ended, before the match did.
pub data Abandoned {}

type Player { name: Text, computer: Computer? }

pub fn run(edit game: Game, computer_seats: ComputerSeats, thinking_time: Duration) {
  var players = Seat.all.map(seat => Player.new(seat, computer_seats, thinking_time))
  loop {
    if game.loser is some(loser) {
      return Console.print(wording.winner(players[Int(loser.other())].name))
    }

    Console.print(wording.unpayable(game.position))
    players[Int(game.to_move)].take_turn(edit game)
    Console.print("")
  }
}

// Reviews the game as far as it has gone from the opening.
pub fn print_review(
  game: Game,
  opening: Opening,
  computer_seats: ComputerSeats,
  thinking_time: Duration,
) {
  Console.print(wording.review_heading)
  coins = game.played()
  if coins.is_empty() { return }
  _ = Stdout.flush()  // It may think about the opening for a long time.

  var review = Review.after(opening, thinking_time)
  review.print_lines(coins, names(computer_seats))
}

table is_computer(seats: ComputerSeats, seat: Seat) -> Bool {
  :first or :both  | :first  => true
  :second or :both | :second => true
  _                | _       => false
}

pub fn names(computer_seats: ComputerSeats) -> List<Text> {
  Seat.all.map(seat => name_of(seat, computer_seats))
}

fn name_of(seat: Seat, computer_seats: ComputerSeats) -> Text {
  number = if computer_seats is :both | :neither { " {Int(seat) + 1}" } else { "" }
  if is_computer(computer_seats, seat) { "Computer{number}" } else { "Player{number}" }
}

fn Player.new(seat: Seat, computer_seats: ComputerSeats, thinking_time: Duration) -> Player {
  Player {
    name: name_of(seat, computer_seats),
    computer: if is_computer(computer_seats, seat) { Computer.new(thinking_time) } else { none },
  }
}

fn Player.take_turn(edit self, edit game: Game) {
  if game.position.largest_unpayable() == 1 {
    mint_unpayable(edit game, 1)
    Console.print(wording.forced_move(@name))
  } else if edit @computer is some(computer) {
    _ = Stdout.flush()  // It may think for a long time.
    choice = computer.choose(game)
    mint_unpayable(edit game, choice.coin)
    Console.print(wording.computer_move(@name, choice))
  } else {
    loop {
      coin = ask_for_coin(@name)
      game.mint(coin) catch payment {
        Console.print(wording.rejection(payment))
        continue
      }

      return
    }
  }
}

fn mint_unpayable(edit game: Game, coin: Coin) {
  proved require not pays(game.coins, coin)

  game.mint(coin) catch _ { panic("a coin that can't be paid was rejected") }
}

fn ask_for_coin(name: Str) -> Coin {
  loop {
    io.write_stdout(wording.prompt(name))
    line = io.read_stdin_line(system.no_limit) else fail Abandoned {}
    answer = line.trim()
    if answer == "quit".bytes { fail Abandoned {} }
    if answer.to_int() is some(number) and Coin.of(number) is some(coin) { return coin }
    Console.print(wording.not_a_coin())
  }
}
