// Why the search over remainders finds a payment whenever there is one.
part of payment

// The total is 0, or its last coin leads back to another that has been found.
spec fn is_step(
  found: Map<Int, Cheapest>,
  step: Cheapest,
  amount: Int,
  coins: [Coin],
  smallest: Coin,
) -> Bool {
  step.total == 0
    or 0 <= step.last_coin < coins.size
      and coins[step.last_coin] <= step.total <= amount
      and found.get((step.total - coins[step.last_coin]) % smallest) is some(earlier)
      and earlier.total == step.total - coins[step.last_coin]
}

// The total is waiting its turn, or one that has its remainder and is no larger has been found.
spec fn is_covered(
  found: Map<Int, Cheapest>,
  waiting: [(Int, Int)],
  total: Int,
  smallest: Coin,
) -> Bool {
  (found.get(total % smallest) is some(step) and step.total <= total)
    or any item in waiting { item.0 == total }
}

proof fn same_remainder_after(a: Int, b: Int, change: Int, divisor: Int) {
  require divisor >= 1, a >= 0, b >= 0, a + change >= 0, b + change >= 0, a % divisor == b % divisor
  claim (a + change) % divisor == (b + change) % divisor
}

proof fn pays_many_more(coins: [Int], amount: Int, coin: Int, count: Int) {
  require rules.pays(coins, amount), coins.has(coin), coin >= 1, count >= 0
  decreases count
  claim rules.pays(coins, amount + count * coin)

  if count > 0 { pays_many_more(coins, amount, coin, count - 1) }
}

proof fn payable_total_is_found(
  found: Map<Int, Cheapest>,
  amount: Int,
  coins: [Coin],
  smallest: Coin,
  total: Int,
) {
  require rules.pays(coins, total), total <= amount, is_covered(found, [], 0, smallest)
  require every remainder, step in found { step.total >= 0 and step.total % smallest == remainder }
  require every _, step in found {
    every coin in coins {
      step.total + coin > amount or is_covered(found, [], step.total + coin, smallest)
    }
  }

  decreases max(total, 0)
  claim is_covered(found, [], total, smallest)

  if total != 0
      and coins.first_where(coin => coin <= total and rules.pays(coins, total - coin))
        is some(coin) {
    payable_total_is_found(found, amount, coins, smallest, total - coin)
  }
}
