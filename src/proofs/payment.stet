// Why the search over remainders finds a payment whenever there is one.
part of payment

// The total is 0, or its last coin leads back to another that has been found.
spec fn is_step(
  found: Map<Int, Cheapest>,
  step: Cheapest,
  amount: Int,
  coins: [Coin],
  smallest: Coin,
) -> Bool {
  step.total == 0
    or 0 <= step.last_coin < coins.size
      and coins[step.last_coin] <= step.total <= amount
      and found.get((step.total - coins[step.last_coin]) % smallest) is some(earlier)
      and earlier.total == step.total - coins[step.last_coin]
}

// The total is waiting its turn, or one that has its remainder and is no larger has been found.
spec fn is_covered(
  found: Map<Int, Cheapest>,
  waiting: [(Int, Int)],
  total: Int,
  smallest: Coin,
) -> Bool {
  (found.get(total % smallest) is some(step) and step.total <= total)
    or any item in waiting { item.0 == total }
}

// Each total that has been found is a step, and is filed under its remainder.
spec fn are_steps(found: Map<Int, Cheapest>, amount: Int, coins: [Coin], smallest: Coin) -> Bool {
  every remainder, step in found {
    is_step(found, step, amount, coins, smallest) and step.total % smallest == remainder
  }
}

// Every total is a step, and they're found from the smallest up.
spec fn is_in_order(
  found: Map<Int, Cheapest>,
  waiting: [(Int, Int)],
  amount: Int,
  coins: [Coin],
  smallest: Coin,
) -> Bool {
  is_heap(waiting, (a, b) => a < b)
    and are_steps(found, amount, coins, smallest)
    and (every item in waiting {
      is_step(found, Cheapest { total: item.0, last_coin: item.1 }, amount, coins, smallest)
    })
    and every _, step in found {
      every item in waiting { step.total <= item.0 }
    }
}

// 0 is covered, and so is each total that's one coin beyond one that has been found.
spec fn misses_nothing(
  found: Map<Int, Cheapest>,
  waiting: [(Int, Int)],
  amount: Int,
  coins: [Coin],
  smallest: Coin,
) -> Bool {
  is_covered(found, waiting, 0, smallest) and every _, step in found {
    covers_next(found, waiting, step.total, amount, coins, smallest)
  }
}

// The total plus any one of these coins is covered, or is above the amount.
spec fn covers_next(
  found: Map<Int, Cheapest>,
  waiting: [(Int, Int)],
  total: Int,
  amount: Int,
  coins: [Coin],
  smallest: Coin,
) -> Bool {
  every coin in coins {
    total + coin > amount or is_covered(found, waiting, total + coin, smallest)
  }
}

proof fn same_remainder_after(a: Int, b: Int, change: Int, divisor: Int) {
  require divisor >= 1, a >= 0, b >= 0, a + change >= 0, b + change >= 0, a % divisor == b % divisor
  claim (a + change) % divisor == (b + change) % divisor
}

proof fn pays_many_more(coins: [Int], amount: Int, coin: Int, count: Int) {
  require rules.pays(coins, amount), coins.has(coin), coin >= 1, count >= 0
  decreases count
  claim rules.pays(coins, amount + count * coin)

  if count > 0 { pays_many_more(coins, amount, coin, count - 1) }
}

proof fn payable_total_is_found(
  found: Map<Int, Cheapest>,
  amount: Int,
  coins: [Coin],
  smallest: Coin,
  total: Int,
) {
  require rules.pays(coins, total),
    total <= amount,
    misses_nothing(found, [], amount, coins, smallest)
  require every remainder, step in found { step.total >= 0 and step.total % smallest == remainder }
  decreases max(total, 0)
  claim is_covered(found, [], total, smallest)

  if total != 0
      and coins.first_where(coin => coin <= total and rules.pays(coins, total - coin))
        is some(coin) {
    payable_total_is_found(found, amount, coins, smallest, total - coin)
  }
}
