// A set of amounts that fits in two registers. Like any other, it has all that lie past its end.
// Most of the positions that a search meets are this narrow.
import ./amounts { word_bits }

pub const word_count = 2
pub const width = word_count * word_bits

pub type Amount = Int where 0 <= it < width

pub data Narrow { low: u64, high: u64 }

const singletons = List.filled_by(width, amount => {
  var words = [u64(0); word_count]
  amounts.add(edit words, amount)
  Narrow.of(words)
})

// Any words after the first two are left out.
pub inline fn Narrow.of(words: [u64]) -> Narrow {
  Narrow { low: amounts.word_at(words, 0), high: amounts.word_at(words, 1) }
}

pub inline fn Narrow.only(amount: Amount) -> Narrow { singletons[amount] }

pub inline fn Narrow.pair(first: Amount, second: Amount) -> Narrow {
  Narrow.only(first).union(Narrow.only(second))
}

pub inline fn Narrow.union(self, other: Narrow) -> Narrow {
  Narrow { low: @low | other.low, high: @high | other.high }
}

pub inline fn Narrow.complement(self) -> Narrow { Narrow { low: ~@low, high: ~@high } }

pub inline fn Narrow.meets(self, other: Narrow) -> Bool {
  (@low & other.low) | (@high & other.high) != 0
}

pub inline fn Narrow.has(self, amount: Amount) -> Bool { @meets(Narrow.only(amount)) }

pub inline fn Narrow.first_missing(self) -> Amount? {
  Amount.of(
    if ~@low != 0 { (~@low).trailing_zeros() } else { word_bits + (~@high).trailing_zeros() }
  )
}

// Returns -1 if none is missing.
pub inline fn Narrow.largest_missing(self) -> Int {
  if ~@high != 0 { word_bits + (~@high).bit_width() - 1 } else { (~@low).bit_width() - 1 }
}

// Adds each amount that's one of the set's plus the distance. It only chooses between values, so
// that it can run in each lane of a vector.
pub inline fn Narrow.or_shifted(self, distance: u64) -> Narrow {
  shift = Int(distance % word_bits)
  low = @low <<% shift
  high = (@high <<% shift) | amounts.carry(@low, shift)
  Narrow {
    low: @low | (if distance < word_bits { low } else { 0 }),
    high: @high | (if distance < word_bits { high } else if distance < width { low } else { 0 }),
  }
}

// Shifts by 1, 2, 4 and more coins, which between them make up every multiple.
pub inline fn Narrow.closed_under(self, coin: Amount) -> Narrow {
  require coin >= 1

  var closed = self, distance = u64(coin)
  while distance < width {
    closed = closed.or_shifted(distance)
    distance *= 2
  }

  closed
}
