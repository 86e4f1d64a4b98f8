// The quick way to find a payment, by asking a bit vector whether the rest would still be payable.
part of payment

// Returns none if the coins can't pay the amount. It uses as many of the smallest as it can, and
// then of each other coin in turn.
fn find_by_bits(amount: Coin, coins: [Coin], payable: [u64]) -> Payment? {
  proved require is_exact_up_to(amount, payable, coins)
  claim (result is not none) == rules.pays(coins, amount)
  claim if result is some(payment) { payment.pays(amount, coins) }
  claim never panics

  if not amounts.has(payable, amount) { return none }
  var payment = Payment { amount: 0, terms: [] }
  payment.add_most(try coins.min(), amount, payable, proof_only(coins))
  for index, coin in coins {
    // No coin that it has passed can be used again, so after the last there's nothing left to pay.
    invariant every earlier in 0..index {
      not rules.pays(coins, amount - payment.amount - coins[earlier])
    }

    if payment.amount == amount { break }
    spec before = payment.amount
    payment.add_most(coin, amount, payable, proof_only(coins))
    prove every earlier in 0..index {
      not rules.pays(coins, amount - payment.amount - coins[earlier])
    } by {
      if rules.pays(coins, amount - payment.amount - coins[earlier]) {
        rules.pays_sum(coins, amount - payment.amount - coins[earlier], payment.amount - before)
      }
    }
  }

  payment
}

// Says whether it uses only these coins, and they can pay the rest of the amount.
spec fn Payment.is_part_of(self, amount: Int, coins: [Coin]) -> Bool {
  @pays(@amount, coins) and 0 <= @amount <= amount and rules.pays(coins, amount - @amount)
}

// Adds the coin as many times as leaves the rest of the amount payable. That may be billions, so it
// halves the count whenever it's too many.
fn Payment.add_most(
  edit self,
  coin: Coin,
  amount: Coin,
  payable: [u64],
  coins: ProofOnly<List<Coin>>,
) {
  proved require is_exact_up_to(amount, payable, coins), coins.has(coin), @is_part_of(amount, coins)
  claim @is_part_of(amount, coins) and not rules.pays(coins, amount - @amount - coin)
  claim rules.pays(coins, @amount - old @amount)
  claim never panics

  var count = (amount - @amount) / coin
  while count > 0 {
    left = amount - @amount - count * coin
    if left >= 0 and amounts.has(payable, left) {
      proof pays_many_more(coins, @amount - old @amount, coin, count)
      @add(count, coin)
    } else {
      count /= 2
    }
  }
}
