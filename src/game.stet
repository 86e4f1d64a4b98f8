// The rules of a match: whose turn it is, which coins are accepted, and who loses.
import ./amounts { Coin }
import ./opening { Opening }
import ./payment { Payment }
import ./position { Position }
import ./rules { is_paid_by, pays }

// The first seat moves first after the opening, however many coins that has.
pub type Seat = first | second

pub fn Seat.other(self) -> Seat {
  if self is :first { :second } else { :first }
}

pub type Game {
  pub readonly position: Position,
  pub readonly coins: List<Coin>,
  pub readonly to_move: Seat = :first,
  pub readonly loser: Seat? = none,
}
  // The bit vector has just the amounts that the coins so far can pay.
  claim is_paid_by(@position.payable, @coins)

pub fn Game.new(opening: Opening) -> Game {
  require not opening.position.can_pay(1)
  claim result.coins == opening.accepted and result.to_move == :first and result.loser is none

  Game { position: opening.position, coins: opening.accepted }
}

// Fails with a Payment if earlier coins can pay this one.
pub fn Game.mint(edit self, coin: Coin) {
  require @loser is none

  // A coin is rejected exactly if earlier coins can pay it.
  claim fails == pays(old @coins, coin)
  claim never panics

  // A rejected coin comes with its payment, and changes nothing, not even the turn.
  claim if fails Payment(paid) { paid.pays(coin, @coins) }
  claim if fails { identical(self, old self) }

  // Any other passes the turn, and loses the game exactly if it's 1.
  claim if succeeds { @coins == old @coins + [coin] and @to_move != old @to_move }
  claim if succeeds {
    if coin == 1 { @loser == old @to_move } else { @loser is none }
  }

  if @position.can_pay(coin) {
    fail payment.find(coin, @coins) else panic("a payable amount has no payment")
  }

  @position.mint(coin)
  @coins.push(coin)
  proof rules.closure_is_paid_by(@position.payable, old @position.payable, old @coins, coin)
  if coin == 1 { @loser = @to_move }
  @to_move = @to_move.other()
}
