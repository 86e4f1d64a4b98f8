// An exact way to pay an amount, which is what a rejected coin comes with.
part payment_by_bits, payment_by_search, proofs/payment

import ./amounts { Coin, contains }
import ./rules

pub data Term { count: Int, coin: Coin }

pub type Payment { pub readonly amount: Int, pub readonly terms: List<Term> }
  // A payment adds up exactly, and nobody gets change.
  claim @amount == @terms.sum(term => term.count * term.coin)
  claim every term in @terms { term.count >= 1 }

Payment is Shown {
  fn text(self) -> Text {
    parts = @terms
      .sorted_by(term => term.coin)
      .map(term => if term.count == 1 { "{term.coin}" } else { "{term.count}×{term.coin}" })
    "{@amount} = {parts.join(" + ")}"
  }
}

pub spec fn Payment.pays(self, amount: Int, coins: [Coin]) -> Bool {
  @amount == amount and every term in @terms { coins.has(term.coin) }
}

pub spec fn is_exact_up_to(amount: Int, payable: [u64], coins: [Coin]) -> Bool {
  every total in 0..=amount { contains(payable, total) == rules.pays(coins, total) }
}

// Returns none if the coins can't pay the amount. That's quick with a bit vector of what they pay,
// which has to be right as far as the amount. Without one, it takes a search that may be slow.
pub fn find(amount: Coin, coins: [Coin], payable: [u64]?) -> Payment? {
  proved require if payable is some(words) { is_exact_up_to(amount, words, coins) }
  claim (result is not none) == rules.pays(coins, amount)
  claim if result is some(payment) { payment.pays(amount, coins) }
  claim never panics

  match payable {
    some(words) => find_by_bits(amount, coins, words)
    none => find_by_search(amount, coins)
  }
}

fn Payment.add(edit self, count: Int, coin: Coin) {
  proved require count >= 1

  match @terms.find_where(term => term.coin == coin) {
    some(index) => @terms[index].count += count
    none => @terms.push(Term { count, coin })
  }

  @amount += count * coin
}
