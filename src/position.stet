// A position is the set of amounts that can be paid. It doesn't remember which coins made it, so
// nothing that's worked out from it can depend on them.
import ./amounts { Coin, full_word, word_bits }
import ./narrow

// This keeps every move within 32 bits. One position of this size takes 512 MB.
pub const max_amounts = 1 << 32

// The clear bits are the amounts that remain. The last word always has one, so equal sets have
// equal words.
pub type Position { pub readonly payable: List<u64> }

pub type Refusal = shared_factor(Int) | too_large

// Returns the position that an opening leaves.
pub fn Position.of(coins: [Coin]) -> Position {
  require coins.size > 0

  // An opening whose coins share a factor is refused for that reason, and no other opening is.
  claim every factor: Int {
    if factor > 1 and divides_all(factor, coins) { fails Refusal.shared_factor(_) }
  }

  claim if fails Refusal.shared_factor(factor) { factor > 1 and divides_all(factor, coins) }

  shared = greatest_common_factor(coins)
  if shared > 1 { fail Refusal.shared_factor(shared) }
  close_opening(coins.sorted(), max_amounts / word_bits) else fail Refusal.too_large
}

pub fn Position.can_pay(self, amount: Coin) -> Bool { amounts.has(@payable, amount) }

pub fn Position.is_narrow(self) -> Bool { @payable.size <= narrow.word_count }

// Says whether this position can pay all that the other can.
pub fn Position.follows(self, earlier: Position) -> Bool {
  every index, word in @payable { amounts.word_at(earlier.payable, index) & ~word == 0 }
}

pub inline fn Position.mint(edit self, coin: Coin) {
  amounts.close_under(edit @payable, coin)
  while @payable.last() == full_word { _ = @payable.pop() }
}

pub fn Position.after(take self, coin: Coin) -> Position {
  @mint(coin)
  self
}

// Unlike an assignment, this reuses the position's memory.
pub inline fn Position.copy_from(edit self, other: Position) {
  @payable.clear()
  @payable.extend(other.payable)
}

pub fn Position.unpayable_count(self) -> Int { @payable.sum(word => (~word).count_ones()) }

pub fn Position.smallest_coin(self) -> Coin {
  var coin = 1
  while not @can_pay(coin) { coin += 1 }
  coin
}

// Returns none once 1 has been minted.
pub fn Position.largest_unpayable(self) -> Coin? {
  last = try @payable.last()
  @payable.size * word_bits - 1 - (~last).leading_zeros()
}

// Says whether every other move would pay the largest amount left, and that amount isn't 1. The
// player to move then wins: either minting it wins, or the reply that beats it can be minted now,
// to leave the same position.
//
// Of two amounts that add up to the largest, at least one is unpayable. If it's never both, unless
// they're the same, then each move is one payable amount short of the largest, or is half of it.
pub fn Position.is_ender(self) -> Bool {
  @largest_unpayable() is some(largest) and largest > 1 and @unpayable_count() == largest / 2 + 1
}

spec fn divides_all(factor: Int, coins: [Coin]) -> Bool {
  factor > 0 and every coin in coins { coin % factor == 0 }
}

fn greatest_common_factor(coins: [Coin]) -> Int {
  claim every factor: Int {
    if divides_all(factor, coins) { result % factor == 0 }
  }

  var shared = 0
  for coin in coins { shared = shared.gcd(coin) }

  shared
}

// Doubles the vector until it ends in a run of payable amounts as long as the smallest coin. Adding
// that coin to the run pays everything beyond it.
fn close_opening(sorted_coins: [Coin], max_words: Int) -> Position? {
  require sorted_coins.size > 0

  var word_count = 1
  while word_count <= max_words {
    var position = Position { payable: List.filled(word_count, u64(0)) }
    position.payable[0] = 1  // Without a coin, only 0 can be paid.
    for coin in sorted_coins {
      if not position.can_pay(coin) { position.mint(coin) }
    }

    run = word_count * word_bits - 1 - (position.largest_unpayable() else 0)
    if run >= sorted_coins[0] { return position }
    word_count *= 2
  }

  none
}
