// A set of amounts that fits in two registers. Like any other, it has all that lie past its end.
// Most of the positions that a search meets are this narrow.
part proofs/narrow

import ./amounts { closure, contains, is_or_shifted, is_partly_closed, word_bits }
import ./rules { is_same_set }

pub const word_count = 2
pub const width = word_count * word_bits

pub type Amount = Int where 0 <= it < width

pub data Narrow { low: u64, high: u64 }

pub spec fn Narrow.words(self) -> [u64] { [@low, @high] }

const singletons = List.filled_by(width, amount => {
  var words = [u64(0); word_count]
  amounts.add(edit words, amount)
  Narrow.of(words)
})

// Any words after the first two are left out.
pub inline fn Narrow.of(words: [u64]) -> Narrow {
  claim if every amount in width..words.size * word_bits { contains(words, amount) } {
    is_same_set(result.words(), words)
  }

  Narrow { low: amounts.word_at(words, 0), high: amounts.word_at(words, 1) }
}

pub inline fn Narrow.only(amount: Amount) -> Narrow {
  claim every other in 0..width { contains(result.words(), other) == (other == amount) }

  singletons[amount]
}

pub inline fn Narrow.pair(first: Amount, second: Amount) -> Narrow {
  Narrow.only(first).union(Narrow.only(second))
}

pub inline fn Narrow.union(self, other: Narrow) -> Narrow {
  claim every amount in 0..width {
    contains(result.words(), amount)
      == (contains(@words(), amount) or contains(other.words(), amount))
  }

  Narrow { low: @low | other.low, high: @high | other.high }
}

pub inline fn Narrow.complement(self) -> Narrow { Narrow { low: ~@low, high: ~@high } }

pub inline fn Narrow.meets(self, other: Narrow) -> Bool {
  (@low & other.low) | (@high & other.high) != 0
}

pub inline fn Narrow.has(self, amount: Amount) -> Bool {
  claim result == contains(@words(), amount)

  @meets(Narrow.only(amount))
}

pub inline fn Narrow.first_missing(self) -> Amount? {
  claim if result is some(amount) { not contains(@words(), amount) }
  claim every amount in 0..(result else width) { contains(@words(), amount) }

  Amount.of(
    if ~@low != 0 { (~@low).trailing_zeros() } else { word_bits + (~@high).trailing_zeros() }
  )
}

// Returns -1 if none is missing.
pub inline fn Narrow.largest_missing(self) -> Int {
  claim -1 <= result < width and every amount in result + 1..width { contains(@words(), amount) }

  if ~@high != 0 { word_bits + (~@high).bit_width() - 1 } else { (~@low).bit_width() - 1 }
}

// Adds each amount that's one of the set's plus the distance. It only chooses between values, so
// that it can run in each lane of a vector.
pub inline fn Narrow.or_shifted(self, distance: u64) -> Narrow {
  claim every index in 0..word_count {
    result.words()[index] == @words()[index] | amounts.shifted_word(@words(), distance, index)
  }

  shift = Int(distance % word_bits)
  low = @low <<% shift
  high = (@high <<% shift) | amounts.carry(@low, shift)
  Narrow {
    low: @low | (if distance < word_bits { low } else { 0 }),
    high: @high | (if distance < word_bits { high } else if distance < width { low } else { 0 }),
  }
}

// Shifts by 1, 2, 4 and more coins, which between them make up every multiple.
pub inline fn Narrow.closed_under(self, coin: Amount) -> Narrow {
  require coin >= 1
  claim result.words() == closure(@words(), coin)

  var closed = self, distance = u64(coin)
  while distance < width {
    proof doubling(closed, self, coin, distance)
    closed = closed.or_shifted(distance)
    distance *= 2
  }

  proof amounts.doubling_ends(closed.words(), @words(), coin, distance)
  closed
}
