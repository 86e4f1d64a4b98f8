// The slow way to find a payment, for when there's no bit vector that reaches the amount. It can
// take time and memory in proportion to the smallest coin.
part of payment

// The smallest payable total that has some remainder, and the index of a coin in it.
data Cheapest { total: Int, last_coin: Int }

// Returns none if the coins can't pay the amount.
fn find_by_search(amount: Coin, coins: [Coin]) -> Payment? {
  claim (result is not none) == rules.pays(coins, amount)
  claim if result is some(payment) { payment.pays(amount, coins) }
  claim never panics

  smallest = try coins.min()

  // Any two coins are too much for each of a run of huge ones, so those need no search.
  if amount - smallest < smallest and not coins.has(amount) { return none }

  cheapest = cheapest_by_remainder(amount, coins, smallest)
  if not cheapest.has(amount % smallest) { return none }

  // Take coins off until what's left is a multiple of the smallest.
  var payment = Payment { amount: 0, terms: [] }
  while (amount - payment.amount) % smallest != 0 {
    spec left = amount - payment.amount

    invariant payment.pays(payment.amount, coins) and rules.pays(coins, payment.amount)
    invariant cheapest.get(left % smallest) is some(rest) and 0 <= rest.total <= left <= amount
    decreases left

    step = cheapest[(amount - payment.amount) % smallest]
    proof {
      same_remainder_after(left, step.total, 0 - coins[step.last_coin], smallest)
      rules.pays_one_more(coins, payment.amount, coins[step.last_coin])
    }

    payment.add(1, coins[step.last_coin])
  }

  proof pays_many_more(coins, payment.amount, smallest, (amount - payment.amount) / smallest)
  if payment.amount != amount { payment.add((amount - payment.amount) / smallest, smallest) }
  payment
}

// This is Dijkstra's search over the remainders by the smallest coin, so however huge the amount
// is, it holds no more remainders than that coin's value. It tries no total above the amount, and
// stops at the amount's own remainder.
fn cheapest_by_remainder(amount: Coin, coins: [Coin], smallest: Coin) -> Map<Int, Cheapest> {
  claim are_steps(result, amount, coins, smallest)
  claim if rules.pays(coins, amount) { result.has(amount % smallest) }

  var cheapest = Map<Int, Cheapest>(), totals = Heap.of([(0, 0)], (a, b) => a < b)
  while totals.pop((a, b) => a < b) is some((total, last_coin)) {
    invariant is_in_order(cheapest, totals.items(), amount, coins, smallest)
    invariant misses_nothing(cheapest, totals.items(), amount, coins, smallest)

    remainder = total % smallest
    if cheapest.has(remainder) { continue }
    cheapest[remainder] = Cheapest { total, last_coin }
    if remainder == amount % smallest { return cheapest }

    spec before = totals.items()
    for index, coin in coins {
      invariant is_in_order(cheapest, totals.items(), amount, coins, smallest)
      invariant every item in before { totals.items().has(item) }
      invariant covers_next(cheapest, totals.items(), total, amount, coins[..index], smallest)

      if coin <= amount - total and not cheapest.has((total + coin) % smallest) {
        totals.push((total + coin, index), (a, b) => a < b)
      }
    }
  }

  proof if rules.pays(coins, amount) {
    payable_total_is_found(cheapest, amount, coins, smallest, amount)
  }

  cheapest
}
