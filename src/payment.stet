// Finds an exact way to pay an amount. That's quick with a bit vector of the amounts that the coins
// pay, and otherwise takes a search.
part proofs/payment

import ./amounts { Coin, contains }
import ./rules

pub data Term { count: Int, coin: Coin }

pub type Payment { pub readonly amount: Int, pub readonly terms: List<Term> }
  // A payment adds up exactly, and nobody gets change.
  claim @amount == @terms.sum(term => term.count * term.coin)
  claim every term in @terms { term.count >= 1 }

// The smallest payable total that has some remainder, and the index of a coin in it.
data Cheapest { total: Int, last_coin: Int }

Payment is Shown {
  fn text(self) -> Text {
    parts = @terms
      .sorted_by(term => term.coin)
      .map(term => if term.count == 1 { "{term.coin}" } else { "{term.count}×{term.coin}" })
    "{@amount} = {parts.join(" + ")}"
  }
}

pub spec fn Payment.pays(self, amount: Int, coins: [Coin]) -> Bool {
  @amount == amount and every term in @terms { coins.has(term.coin) }
}

spec fn is_exact_up_to(amount: Int, payable: [u64], coins: [Coin]) -> Bool {
  every total in 0..=amount { contains(payable, total) == rules.pays(coins, total) }
}

// Returns none if the coins can't pay the amount. It uses as many of the smallest as it can, and
// then of each other coin in turn.
pub fn read_off(amount: Coin, coins: [Coin], payable: [u64]) -> Payment? {
  proved require is_exact_up_to(amount, payable, coins)
  claim (result is not none) == rules.pays(coins, amount)
  claim if result is some(payment) { payment.pays(amount, coins) }
  claim never panics

  if not amounts.has(payable, amount) { return none }
  var payment = Payment { amount: 0, terms: [] }
  payment.add_most(try coins.min(), amount, payable, proof_only(coins))
  for index, coin in coins {
    // No coin that it has passed can be used again, so after the last there's nothing left to pay.
    invariant every earlier in 0..index {
      not rules.pays(coins, amount - payment.amount - coins[earlier])
    }

    if payment.amount == amount { break }
    spec before = payment.amount
    payment.add_most(coin, amount, payable, proof_only(coins))
    prove every earlier in 0..index {
      not rules.pays(coins, amount - payment.amount - coins[earlier])
    } by {
      if rules.pays(coins, amount - payment.amount - coins[earlier]) {
        rules.pays_sum(coins, amount - payment.amount - coins[earlier], payment.amount - before)
      }
    }
  }

  payment
}

// Says whether it uses only these coins, and they can pay the rest of the amount.
spec fn Payment.is_part_of(self, amount: Int, coins: [Coin]) -> Bool {
  @pays(@amount, coins) and 0 <= @amount <= amount and rules.pays(coins, amount - @amount)
}

// Adds the coin as many times as leaves the rest of the amount payable. That may be billions, so it
// halves the count whenever it's too many.
fn Payment.add_most(
  edit self,
  coin: Coin,
  amount: Coin,
  payable: [u64],
  coins: ProofOnly<List<Coin>>,
) {
  proved require is_exact_up_to(amount, payable, coins), coins.has(coin), @is_part_of(amount, coins)
  claim @is_part_of(amount, coins) and not rules.pays(coins, amount - @amount - coin)
  claim rules.pays(coins, @amount - old @amount)
  claim never panics

  var count = (amount - @amount) / coin
  while count > 0 {
    left = amount - @amount - count * coin
    if left >= 0 and amounts.has(payable, left) {
      proof pays_many_more(coins, @amount - old @amount, coin, count)
      @add(count, coin)
    } else {
      count /= 2
    }
  }
}

// Returns none if the coins can't pay the amount.
pub fn find(amount: Coin, coins: [Coin]) -> Payment? {
  claim (result is not none) == rules.pays(coins, amount)
  claim if result is some(payment) { payment.pays(amount, coins) }
  claim never panics

  smallest = try coins.min()

  // Any two coins are too much for each of a run of huge ones, so those need no search.
  if amount - smallest < smallest and not coins.has(amount) { return none }

  cheapest = cheapest_by_remainder(amount, coins, smallest)
  if not cheapest.has(amount % smallest) { return none }

  // Take coins off until what's left is a multiple of the smallest.
  var payment = Payment { amount: 0, terms: [] }
  while (amount - payment.amount) % smallest != 0 {
    spec left = amount - payment.amount

    invariant payment.pays(payment.amount, coins) and rules.pays(coins, payment.amount)
    invariant cheapest.get(left % smallest) is some(rest) and 0 <= rest.total <= left <= amount
    decreases left

    step = cheapest[(amount - payment.amount) % smallest]
    proof {
      same_remainder_after(left, step.total, 0 - coins[step.last_coin], smallest)
      rules.pays_one_more(coins, payment.amount, coins[step.last_coin])
    }

    payment.add(1, coins[step.last_coin])
  }

  proof pays_many_more(coins, payment.amount, smallest, (amount - payment.amount) / smallest)
  if payment.amount != amount { payment.add((amount - payment.amount) / smallest, smallest) }
  payment
}

// This is Dijkstra's search over the remainders by the smallest coin, so however huge the amount
// is, it holds no more remainders than that coin's value. It tries no total above the amount, and
// stops at the amount's own remainder.
fn cheapest_by_remainder(amount: Coin, coins: [Coin], smallest: Coin) -> Map<Int, Cheapest> {
  claim every remainder, step in result {
    is_step(result, step, amount, coins, smallest) and step.total % smallest == remainder
  }

  claim if rules.pays(coins, amount) { result.has(amount % smallest) }

  var cheapest = Map<Int, Cheapest>(), totals = Heap.of([(0, 0)], (a, b) => a < b)
  while totals.pop((a, b) => a < b) is some((total, last_coin)) {
    invariant is_heap(totals.items(), (a, b) => a < b)
    invariant every remainder, step in cheapest {
      is_step(cheapest, step, amount, coins, smallest) and step.total % smallest == remainder
    }

    invariant every waiting in totals.items() {
      is_step(
        cheapest,
        Cheapest { total: waiting.0, last_coin: waiting.1 },
        amount,
        coins,
        smallest,
      )
    }

    invariant every _, step in cheapest {
      every waiting in totals.items() { step.total <= waiting.0 }
    }

    invariant is_covered(cheapest, totals.items(), 0, smallest)
    invariant every _, step in cheapest {
      every coin in coins {
        step.total + coin > amount
          or is_covered(cheapest, totals.items(), step.total + coin, smallest)
      }
    }

    remainder = total % smallest
    if cheapest.has(remainder) { continue }
    cheapest[remainder] = Cheapest { total, last_coin }
    if remainder == amount % smallest { return cheapest }

    spec before = totals.items()
    for index, coin in coins {
      invariant is_heap(totals.items(), (a, b) => a < b)
      invariant every waiting in before { totals.items().has(waiting) }
      invariant every waiting in totals.items() {
        waiting.0 >= total
          and is_step(
            cheapest,
            Cheapest { total: waiting.0, last_coin: waiting.1 },
            amount,
            coins,
            smallest,
          )
      }

      invariant every earlier in 0..index {
        total + coins[earlier] > amount
          or is_covered(cheapest, totals.items(), total + coins[earlier], smallest)
      }

      if coin <= amount - total and not cheapest.has((total + coin) % smallest) {
        totals.push((total + coin, index), (a, b) => a < b)
      }
    }
  }

  proof if rules.pays(coins, amount) {
    payable_total_is_found(cheapest, amount, coins, smallest, amount)
  }

  cheapest
}

fn Payment.add(edit self, count: Int, coin: Coin) {
  proved require count >= 1

  match @terms.find_where(term => term.coin == coin) {
    some(index) => @terms[index].count += count
    none => @terms.push(Term { count, coin })
  }

  @amount += count * coin
}
