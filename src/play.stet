// Runs a match at the terminal.
import io
import system
import ./amounts { Coin }
import ./computer { Computer }
import ./game { Game, Seat, seat_of_turn }
import ./opening { Opening }
import ./review { Review }
import ./rules { pays }
import ./wording

// Which seats the computer takes.
pub type ComputerSeats = first | second | both | neither

// Someone quit, or the input ended, before the match did.
pub data Abandoned {}

type Player { name: Text, computer: Computer? }
type Answer = coin(Coin) | undo

pub fn run(edit game: Game, computer_seats: ComputerSeats, thinking_time: Duration) {
  // However the match goes or ends, each coin of the opening stays in its place.
  claim game.opening() == (old game).opening()

  var players = Seat.all.map(seat => Player.new(seat, computer_seats, thinking_time))
  loop {
    if game.loser is some(loser) {
      return Console.print(wording.winner(players[Int(loser.other())].name))
    }

    Console.print(wording.unpayable(game.position))
    seat = game.to_move
    players.edit_two(Int(seat), Int(seat.other()), (player, opponent) => {
      player.take_turn(edit game, edit opponent)
    })

    Console.print("")
  }
}

// Reviews the game as far as it has gone from the opening.
pub fn print_review(
  game: Game,
  opening: Opening,
  computer_seats: ComputerSeats,
  thinking_time: Duration,
) {
  Console.print(wording.review_heading)
  coins = game.played()
  if coins.is_empty() { return }
  _ = Stdout.flush()  // It may think about the opening for a long time.

  var review = Review.after(opening, thinking_time)
  review.print_lines(coins, names(computer_seats))
}

table is_computer(seats: ComputerSeats, seat: Seat) -> Bool {
  :first or :both  | :first  => true
  :second or :both | :second => true
  _                | _       => false
}

fn names(computer_seats: ComputerSeats) -> List<Text> {
  Seat.all.map(seat => name_of(seat, computer_seats))
}

fn name_of(seat: Seat, computer_seats: ComputerSeats) -> Text {
  name = if is_computer(computer_seats, seat) { wording.computer_name } else { wording.person_name }
  if computer_seats is :both | :neither { wording.numbered(name, seat) } else { name }
}

fn Player.new(seat: Seat, computer_seats: ComputerSeats, thinking_time: Duration) -> Player {
  Player {
    name: name_of(seat, computer_seats),
    computer: if is_computer(computer_seats, seat) { Computer.new(thinking_time) } else { none },
  }
}

fn Player.take_turn(edit self, edit game: Game, edit opponent: Player) {
  proved require game.loser is none
  claim game.opening() == (old game).opening()

  if game.position.largest_unpayable() == 1 {
    take_forced_turn(@name, edit game)
  } else if edit @computer is some(computer) {
    take_computers_turn(@name, edit game, edit computer)
  } else {
    take_persons_turn(@name, edit game, edit opponent.computer)
  }
}

// Only 1 is left, so there's nothing to ask or to think about.
fn take_forced_turn(name: Str, edit game: Game) {
  proved require not pays(game.coins, 1)

  mint_unpayable(edit game, 1)
  Console.print(wording.forced_move(name))
}

fn take_computers_turn(name: Str, edit game: Game, edit computer: Computer) {
  _ = Stdout.flush()  // It may think for a long time.
  choice = computer.choose(game)
  mint_unpayable(edit game, choice.coin)
  Console.print(wording.computer_move(name, choice))
}

// Asks until a coin has been minted or taken back.
fn take_persons_turn(name: Str, edit game: Game, edit opponent: Computer?) {
  proved require game.loser is none
  claim game.opening() == (old game).opening()

  loop {
    match ask(name) {
      :coin(coin) => return game.mint(coin) catch payment {
        Console.print(wording.rejection(payment))
        continue
      }
      :undo => match undo(edit game, edit opponent) {
        some(coins) => return Console.print(wording.taken_back(coins))
        none => Console.print(wording.nothing_to_take_back)
      }
    }
  }
}

// Takes back the last coin that a person entered, and the computer's answer if it's the opponent.
// It has to be a person's turn. Returns none if no person has moved.
fn undo(edit game: Game, edit opponent: Computer?) -> List<Coin>? {
  proved require game.loser is none
  spec turn_count = (old game).played().size

  // The opening stays, and so do the computer's coins before any person's.
  claim game.opening() == (old game).opening() and game.loser is none
  claim (result is none) == every earlier in 0..turn_count {
    not is_persons_turn(earlier, old game.to_move, old opponent)
  }

  claim if result is none {
    identical(game, old game) and identical(opponent, old opponent)
  }

  // The first of the coins is the last that a person entered.
  claim if result is some(coins) {
    game.coins + coins == old game.coins
      and 0 < coins.size <= turn_count
      and every index in 0..coins.size {
        is_persons_turn(turn_count - coins.size + index, old game.to_move, old opponent)
          == (index == 0)
      }
  }

  count = if opponent is none { 1 } else { 2 }
  if game.played().size < count { return none }
  if edit opponent is some(computer) { computer.take_back() }
  game.take_back(count)
}

spec fn is_persons_turn(turn: Int, asked: Seat, opponent: Computer?) -> Bool {
  seat_of_turn(turn) == asked or opponent is none
}

fn mint_unpayable(edit game: Game, coin: Coin) {
  proved require not pays(game.coins, coin)

  game.mint(coin) catch _ { panic("a coin that can't be paid was rejected") }
}

fn ask(name: Str) -> Answer {
  loop {
    io.write_stdout(wording.prompt(name))
    line = io.read_stdin_line(system.no_limit) else fail Abandoned {}
    answer = line.trim()
    if answer == "quit".bytes { fail Abandoned {} }
    if answer == "undo".bytes { return :undo }
    if answer.to_int() is some(number) and Coin.of(number) is some(coin) { return :coin(coin) }
    Console.print(wording.not_a_coin())
  }
}
