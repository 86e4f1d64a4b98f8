// A position is the set of amounts that can be paid. It doesn't remember which coins made it, so
// nothing that's worked out from it can depend on them.
part proofs/position

import ./amounts { Coin, closure, contains, full_word, word_bits }
import ./narrow
import ./rules {
  follows, gap_count, is_won, is_paid_below, is_paid_by, is_position, is_same_set, pays,
}

// This is the size limit on an opening, which keeps every move within 32 bits. One position of this
// size takes 512 MB.
pub const max_amounts = 1 << 32

// The clear bits are the amounts that remain. The last word always has one, so equal sets have
// equal words.
pub type Position { pub readonly payable: List<u64> }
  claim is_position(@payable)
  claim @payable.last() != full_word

pub type Refusal = shared_factor(Int) | too_large

// Returns the position that an opening leaves.
pub fn Position.of(coins: [Coin]) -> Position {
  require coins.size > 0

  // An opening whose coins share a factor is refused for that reason, and no other opening is.
  claim every factor: Int {
    if factor > 1 and divides_all(factor, coins) { fails Refusal.shared_factor(_) }
  }

  claim if fails Refusal.shared_factor(factor) { is_greatest_factor(factor, coins) and factor > 1 }

  // Any other is accepted if it fits, and leaves just the amounts that its coins can't pay.
  claim if succeeds {
    is_paid_by(result.payable, coins) and fits(coins, max_amounts)
  }

  claim if fails Refusal.too_large { not fits(coins, max_amounts) }

  shared = greatest_common_factor(coins)
  if shared > 1 { fail Refusal.shared_factor(shared) }
  proof order_is_ignored(coins.sorted(), coins)
  close_opening(coins.sorted(), max_amounts / word_bits) else fail Refusal.too_large
}

// Coin lists that leave the same amounts make the very same position, or are both refused.
pub proof fn same_amounts_make_same_position(a: [Coin], b: [Coin]) {
  require a.size > 0, b.size > 0, every amount: Int { pays(a, amount) == pays(b, amount) }
  claim if Position.of(a) returns position { Position.of(b) == position }

  if Position.of(a) returns first {
    if Position.of(b) fails Refusal.shared_factor(factor) { shared_factor_never_fits(b, factor) }
    if Position.of(b) returns second { position_is_its_amounts(first, second) }
  }
}

pub fn Position.can_pay(self, amount: Coin) -> Bool {
  claim result == contains(@payable, amount)

  amounts.has(@payable, amount)
}

pub fn Position.is_narrow(self) -> Bool { @payable.size <= narrow.word_count }

// Says whether this position can pay all that the other can.
pub fn Position.follows(self, earlier: Position) -> Bool {
  claim result == follows(@payable, earlier.payable)

  amounts.has_all(@payable, earlier.payable)
}

pub inline fn Position.mint(edit self, coin: Coin) {
  claim is_same_set(@payable, closure(old @payable, coin)) and @payable.size <= old @payable.size

  amounts.close_under(edit @payable, coin)
  spec closed = @payable
  while @payable.last() == full_word {
    invariant is_trimmed_from(@payable, closed)

    _ = @payable.pop()
  }

  proof {
    trimming_keeps_amounts(@payable, closed)
    rules.closure_is_position(old @payable, coin)
    rules.same_set_is_position(closed, @payable)
  }
}

pub fn Position.after(take self, coin: Coin) -> Position {
  claim is_same_set(result.payable, closure(@payable, coin))

  @mint(coin)
  self
}

// Unlike an assignment, this reuses the position's memory.
pub inline fn Position.copy_from(edit self, other: Position) {
  claim self == other

  @payable.clear()
  @payable.extend(other.payable)
}

pub fn Position.unpayable_count(self) -> Int {
  claim result == gap_count(@payable, 0, @payable.size * word_bits)

  proof clear_bits_are_gaps(@payable, @payable.size)
  @payable.sum(word => (~word).count_ones())
}

pub fn Position.smallest_coin(self) -> Coin {
  claim contains(@payable, result)

  var coin = 1
  while not @can_pay(coin) { coin += 1 }
  coin
}

// Returns none once 1 has been minted.
pub fn Position.largest_unpayable(self) -> Coin? {
  claim if result is some(largest) { not contains(@payable, largest) }
  claim every amount in (result else -1) + 1..@payable.size * word_bits {
    contains(@payable, amount)
  }

  last = try @payable.last()
  proof rules.has_zero(@payable)
  @payable.size * word_bits - 1 - (~last).leading_zeros()
}

// Says whether every other move would pay the largest amount left, and that amount isn't 1. The
// player to move then wins: either minting it wins, or the reply that beats it can be minted now,
// to leave the same position.
//
// Of two amounts that add up to the largest, at least one is unpayable. If it's never both, unless
// they're the same, then each move is one payable amount short of the largest, or is half of it.
pub fn Position.is_ender(self) -> Bool {
  claim if result { is_won(@payable) }

  largest = @largest_unpayable() else return false
  proof if largest > 1 and @unpayable_count() == largest / 2 + 1 {
    fewest_gaps_are_won(@payable, largest)
  }

  largest > 1 and @unpayable_count() == largest / 2 + 1
}

spec fn divides_all(factor: Int, coins: [Coin]) -> Bool {
  factor > 0 and every coin in coins { coin % factor == 0 }
}

pub spec fn is_greatest_factor(factor: Int, coins: [Coin]) -> Bool {
  divides_all(factor, coins) and every other: Int {
    if divides_all(other, coins) { other <= factor }
  }
}

// Says whether each amount that the coins can't pay is below the limit, even with the smallest coin
// added to it.
spec fn fits(coins: [Int], limit: Int) -> Bool {
  any coin in coins {
    every amount: Int {
      if amount + coin >= limit { pays(coins, amount) }
    }
  }
}

fn greatest_common_factor(coins: [Coin]) -> Int {
  claim every factor: Int {
    if divides_all(factor, coins) { result % factor == 0 }
  }

  var shared = 0
  for coin in coins { shared = shared.gcd(coin) }

  shared
}

// Doubles the vector until it ends in a run of payable amounts as long as the smallest coin. Adding
// that coin to the run pays everything beyond it.
fn close_opening(sorted_coins: [Coin], max_words: Int) -> Position? {
  require sorted_coins.size > 0
  proved require max_words.is_power_of_two(), every coin in sorted_coins { sorted_coins[0] <= coin }
  claim if result is some(position) { is_paid_by(position.payable, sorted_coins) }
  claim (result is not none) == fits(sorted_coins, max_words * word_bits)

  var word_count = 1
  while word_count <= max_words {
    invariant word_count.is_power_of_two()
    invariant word_count == 1
      or word_count <= 2 * max_words and not fits(sorted_coins, word_count / 2 * word_bits)

    var position = Position { payable: amounts.only_zero(word_count) }
    spec limit = word_count * word_bits
    for index, coin in sorted_coins {
      invariant is_paid_below(position.payable, sorted_coins, limit)
      invariant every earlier in 0..index { contains(position.payable, sorted_coins[earlier]) }

      spec before = position.payable
      if not position.can_pay(coin) {
        position.mint(coin)
        proof {
          rules.closure_is_paid(position.payable, before, sorted_coins, coin, limit)
          rules.closure_is_position(before, coin)
        }
      }
    }

    run = word_count * word_bits - 1 - (position.largest_unpayable() else 0)
    if run >= sorted_coins[0] {
      proof closing_run_is_enough(position.payable, sorted_coins, limit)
      return position
    }

    proof short_run_does_not_fit(position.payable, sorted_coins, limit, limit - 1 - run)
    word_count *= 2
  }

  none
}
