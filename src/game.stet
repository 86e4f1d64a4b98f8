// The rules of a match: whose turn it is, which coins are accepted, and who loses.
import ./amounts { Coin }
import ./opening { Opening }
import ./payment { Payment }
import ./position { Position }
import ./rules { is_paid_by, pays }

// The first seat moves first after the opening, however many coins that has.
pub type Seat = first | second

pub fn Seat.other(self) -> Seat {
  if self is :first { :second } else { :first }
}

pub type Game {
  pub readonly position: Position,
  pub readonly coins: List<Coin>,
  opening_size: Size,  // This many of the coins are the opening's.
  pub readonly to_move: Seat = :first,
  pub readonly loser: Seat? = none,
}
  // The bit vector has just the amounts that the coins so far can pay.
  claim is_paid_by(@position.payable, @coins)

  // The seats take turns from the end of the opening.
  claim @opening_size <= @coins.size and @to_move == seat_of_turn(@coins.size - @opening_size)

// The first turn after the opening is number 0.
pub spec fn seat_of_turn(turn: Int) -> Seat {
  if turn % 2 == 0 { :first } else { :second }
}

pub fn Game.new(opening: Opening) -> Game {
  require not opening.position.can_pay(1)
  claim result.opening() == opening.accepted and result.played() == []
  claim result.to_move == :first and result.loser is none

  Game { position: opening.position, coins: opening.accepted, opening_size: opening.accepted.size }
}

pub spec fn Game.opening(self) -> [Coin] { @coins[..@opening_size] }

// Returns the coins that have been minted since the opening.
pub fn Game.played(self) -> [Coin] {
  claim @opening() + result == @coins

  @coins[@opening_size..]
}

// Fails with a Payment if earlier coins can pay this one.
pub fn Game.mint(edit self, coin: Coin) {
  require @loser is none

  // A coin is rejected exactly if earlier coins can pay it.
  claim fails == pays(old @coins, coin)
  claim never panics

  // A rejected coin comes with its payment, and changes nothing, not even the turn.
  claim if fails Payment(paid) { paid.pays(coin, @coins) }
  claim if fails { identical(self, old self) }

  // Any other passes the turn, and loses the game exactly if it's 1.
  claim if succeeds { @coins == old @coins + [coin] and @to_move != old @to_move }
  claim @opening() == (old self).opening()
  claim if succeeds {
    if coin == 1 { @loser == old @to_move } else { @loser is none }
  }

  if payment.find(coin, @coins, @position.payable) is some(paid) { fail paid }
  @position.mint(coin)
  @coins.push(coin)
  proof rules.closure_is_paid_by(@position.payable, old @position.payable, old @coins, coin)
  if coin == 1 { @loser = @to_move }
  @to_move = @to_move.other()
}

// Takes back the last few coins, and returns them in the order that they were minted.
pub fn Game.take_back(edit self, count: Size) -> List<Coin> {
  proved require @loser is none, count <= @played().size
  claim @coins + result == old @coins and result.size == count
  claim @opening() == (old self).opening() and @loser is none

  // A position can take 512 MB, so it's built again rather than saved at each turn.
  taken = @coins.split_off(@coins.size - count)
  @position = Position.of(@coins) catch _ { panic("an opening with more coins was refused") }
  if count % 2 == 1 { @to_move = @to_move.other() }
  taken
}
