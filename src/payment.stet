// Finds an exact way to pay an amount. It doesn't use a position's bit vector, because the first
// coins of an opening may leave infinitely many amounts unpayable.
import ./amounts { Coin }

pub data Term { count: Int, coin: Coin }

pub type Payment { pub readonly amount: Int, pub readonly terms: List<Term> }
  // A payment adds up exactly, and nobody gets change.
  claim @amount == @terms.sum(term => term.count * term.coin)
  claim every term in @terms { term.count >= 1 }

Payment is Shown {
  fn text(self) -> Text {
    parts = @terms
      .sorted_by(term => term.coin)
      .map(term => if term.count == 1 { "{term.coin}" } else { "{term.count}×{term.coin}" })
    "{@amount} = {parts.join(" + ")}"
  }
}

pub spec fn Payment.pays(self, amount: Int, coins: [Coin]) -> Bool {
  @amount == amount and every term in @terms { coins.has(term.coin) }
}

// Returns none if the coins can't pay the amount.
pub fn find(amount: Coin, coins: [Coin]) -> Payment? {
  claim if result is some(payment) { payment.pays(amount, coins) }

  smallest = try coins.min()
  last_coins = last_coins_by_remainder(amount, coins, smallest)

  // Take coins off until what's left is a multiple of the smallest.
  var payment = Payment { amount: 0, terms: [] }
  while (amount - payment.amount) % smallest != 0 {
    index = try last_coins.get((amount - payment.amount) % smallest)
    payment.add(1, coins[index])
  }

  if payment.amount != amount { payment.add((amount - payment.amount) / smallest, smallest) }
  payment
}

// This is Dijkstra's search over the remainders by the smallest coin, so a huge amount costs no
// more than a middling one. For each remainder, it gives the index of a coin in the cheapest total
// that has that remainder. It tries no total above the amount, and stops at the amount's own
// remainder.
fn last_coins_by_remainder(amount: Coin, coins: [Coin], smallest: Coin) -> Map<Int, Int> {
  var last_coins = Map<Int, Int>(), totals = Heap.of([(0, 0)], (a, b) => a < b)
  while totals.pop((a, b) => a < b) is some((total, last_coin)) {
    remainder = total % smallest
    if last_coins.has(remainder) { continue }
    last_coins[remainder] = last_coin
    if remainder == amount % smallest { break }

    for index, coin in coins {
      if coin <= amount - total and not last_coins.has((total + coin) % smallest) {
        totals.push((total + coin, index), (a, b) => a < b)
      }
    }
  }

  last_coins
}

fn Payment.add(edit self, count: Int, coin: Coin) {
  require count >= 1

  match @terms.find_where(term => term.coin == coin) {
    some(index) => @terms[index].count += count
    none => @terms.push(Term { count, coin })
  }

  @amount += count * coin
}
