// The coins of an opening that have been accepted so far, and the small amounts that they pay. They
// may share a factor, or leave too many amounts, so they needn't make a position.
import ./amounts { Coin, contains, word_bits }
import ./payment { Payment }
import ./rules { is_paid_below, is_position, pays }

// The bit vector takes at most 2 MB. A payment for a larger coin is searched for.
const max_tracked_amounts = 1 << 24

pub type Purse { pub readonly coins: List<Coin> = [], payable: List<u64> }
  claim is_position(@payable) and is_paid_below(@payable, @coins, @payable.size * word_bits)
  claim every coin in @coins { contains(@payable, coin) }

// Returns an empty purse, with room to check these coins quickly.
pub fn Purse.new(offered: [Coin]) -> Purse {
  claim result.coins == []

  largest = offered.filter(coin => coin < max_tracked_amounts).max() else 0
  Purse { payable: amounts.only_zero(largest / word_bits + 1) }
}

pub fn Purse.add(edit self, coin: Coin) {
  claim @coins == old @coins + [coin]

  amounts.close_under(edit @payable, coin)
  @coins.push(coin)
  proof {
    limit = @payable.size * word_bits
    prove is_paid_below(old @payable, @coins, limit) by {
      prove every amount in 0..limit {
        if contains(old @payable, amount) { pays(@coins, amount) }
      } by {
        rules.more_coins_pay(@coins, old @coins, amount)
      }
    }

    rules.closure_is_paid(@payable, old @payable, @coins, coin, limit)
    rules.closure_is_position(old @payable, coin)
  }
}

// Returns none if the coins can't pay the amount.
pub fn Purse.payment_of(self, amount: Coin) -> Payment? {
  claim (result is not none) == pays(@coins, amount)
  claim if result is some(paid) { paid.pays(amount, @coins) }

  payment.find(amount, @coins, @payable_as_far_as(amount))
}

// Returns none if the bit vector stops short of the amount.
fn Purse.payable_as_far_as(self, amount: Coin) -> [u64]? {
  claim if result is some(words) { payment.is_exact_up_to(amount, words, @coins) }

  if amount >= @payable.size * word_bits { return none }
  prove every total in 0..=amount { contains(@payable, total) == pays(@coins, total) } by {
    if pays(@coins, total) { rules.has_what_coins_pay(@payable, @coins, total) }
  }

  @payable[..]
}
