// The coins that a game starts with, taken in the order that they were entered.
import ./amounts { Coin }
import ./payment { Payment }
import ./position { Position }

pub type Opening {
  pub readonly position: Position,
  pub readonly accepted: List<Coin>,
  pub readonly rejected: List<Payment>,
}

pub fn Opening.new(coins: [Coin]) -> Opening {
  require coins.size > 0

  // A rejected coin pays nothing new, so it makes no difference to the position.
  var opening = Opening { position: Position.of(coins), accepted: [], rejected: [] }
  for coin in coins {
    match payment.find(coin, opening.accepted) {
      some(paid) => opening.rejected.push(paid)
      none => opening.accepted.push(coin)
    }
  }

  opening
}

test "a coin is rejected only by the coins before it" {
  opening = Opening.new([9, 4, 8, 5, 9, 10])
  expect opening.accepted == [9, 4, 5]
  expect opening.rejected.map(paid => "{paid}") == ["8 = 2×4", "9 = 4 + 5", "10 = 2×5"]
}
