// The coins that a game starts with, taken in the order that they were entered.
import ./amounts { Coin }
import ./payment { Payment }
import ./position { Position, Refusal }
import ./purse { Purse }
import ./rules { is_paid_by, pays }

pub type Opening {
  pub readonly position: Position,
  pub readonly accepted: List<Coin>,
  pub readonly rejected: List<Payment>,
}
  claim is_paid_by(@position.payable, @accepted)

pub fn Opening.new(coins: [Coin]) -> Opening {
  require coins.size > 0

  // It's refused only as its position is, and for the same reason.
  claim if succeeds { result.position == Position.of(coins) }
  claim if fails Refusal(reason) { Position.of(coins) fails Refusal(same) and same == reason }

  // Each coin that those before it can pay is rejected, with a payment from them. The rest are
  // kept.
  claim if succeeds {
    result.accepted == new_coins(coins) and are_rejections(result.rejected, coins)
  }

  // A rejected coin pays nothing new, so it makes no difference to the position.
  position = Position.of(coins)
  var purse = Purse.new(coins), rejected = List<Payment>()
  for index, coin in coins {
    invariant purse.coins == new_coins(coins[..index]) and are_rejections(rejected, coins[..index])

    proof new_coins_pay_the_same(coins[..index])
    prove coins[..index + 1][..index] == coins[..index]
    match purse.payment_of(coin) {
      some(paid) => rejected.push(paid)
      none => purse.add(coin)
    }
  }

  proof new_coins_pay_the_same(coins)
  Opening { position, accepted: purse.coins, rejected }
}

// The coins that those before them can't pay.
spec fn new_coins(coins: [Coin]) -> [Coin] {
  claim every coin in result { coins.has(coin) }

  last = coins.last() else return []
  earlier = coins[..coins.size - 1]
  if pays(earlier, last) { new_coins(earlier) } else { new_coins(earlier) + [last] }
}

// Says whether there's a payment for each of the other coins, in order, from the coins before it.
spec fn are_rejections(payments: [Payment], coins: [Coin]) -> Bool {
  decreases coins.size

  last = coins.last() else return payments.is_empty()
  earlier = coins[..coins.size - 1]
  if not pays(earlier, last) { return are_rejections(payments, earlier) }
  payments.last() is some(paid)
    and paid.pays(last, earlier)
    and are_rejections(payments[..payments.size - 1], earlier)
}

proof fn new_coins_pay_the_same(coins: [Coin]) {
  claim every amount: Int { pays(new_coins(coins), amount) == pays(coins, amount) }

  every_coin_is_paid(coins)
  prove every amount: Int { pays(new_coins(coins), amount) == pays(coins, amount) } by {
    if pays(coins, amount) {
      rules.paid_coins_add_nothing(new_coins(coins), coins, amount)
    }

    if pays(new_coins(coins), amount) { rules.more_coins_pay(coins, new_coins(coins), amount) }
  }
}

proof fn every_coin_is_paid(coins: [Coin]) {
  decreases coins.size
  claim every coin in coins { pays(new_coins(coins), coin) }

  if coins.last() is some(last) {
    earlier = coins[..coins.size - 1]
    every_coin_is_paid(earlier)
    if pays(earlier, last) {
      rules.paid_coins_add_nothing(new_coins(earlier), earlier, last)
    } else {
      rules.pays_one_more(new_coins(coins), 0, last)
    }
  }
}

test "a coin is rejected only by the coins before it" {
  opening = Opening.new([9, 4, 8, 5, 9, 10])
  expect opening.accepted == [9, 4, 5]
  expect opening.rejected.map(paid => "{paid}") == ["8 = 2×4", "9 = 4 + 5", "10 = 2×5"]
}
