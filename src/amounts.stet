// Sets of amounts as bit vectors. Amount n is bit n % 64 of word n / 64.
//
// Every set here lacks only finitely many amounts, so it's taken to have all that lie past the end
// of its words.
part proofs/amounts

pub type Coin = Int where it >= 1, "has to be a whole number from 1 up"

pub const word_bits = 64
pub const full_word = u64.max_value()

pub spec fn contains(words: [u64], amount: Int) -> Bool {
  amount >= 0
    and (amount >= words.size * word_bits or has_bit(words[amount / word_bits], amount % word_bits))
}

// Says whether the amount is one of the set's plus a multiple of the coin.
pub spec fn reaches(words: [u64], coin: Int, amount: Int) -> Bool {
  decreases max(amount + 1, 0)

  amount >= 0 and (contains(words, amount) or coin >= 1 and reaches(words, coin, amount - coin))
}

// The set after the coin is minted. Each closure by shifts and ORs is proved to give just this.
pub spec fn closure(words: [u64], coin: Int) -> [u64] {
  opaque

  claim result.size == words.size
  claim every amount in 0..words.size * word_bits {
    contains(result, amount) == reaches(words, coin, amount)
  }

  range_list(0, words.size).map(index => reached_bits(words, coin, index, word_bits))
}

// Returns what can be paid without any coin, as far as these words reach.
pub fn only_zero(word_count: Size) -> List<u64> {
  require word_count >= 1
  claim result.size == word_count
  claim every amount in 0..word_count * word_bits { contains(result, amount) == (amount == 0) }

  var words = List.filled(word_count, u64(0))
  words[0] = 1
  words
}

pub inline fn word_at(words: [u64], index: Int) -> u64 { words.get(index) else full_word }

pub inline fn has(words: [u64], amount: Int) -> Bool {
  require amount >= 0
  claim result == contains(words, amount)

  (word_at(words, amount / word_bits) >> (amount % word_bits)) & 1 == 1
}

// Says whether the set has every amount that the other has. A long, thin match spends most of its
// time here, which is why it's `simd`.
pub simd fn has_all(words: [u64], other: [u64]) -> Bool {
  claim result == every amount in 0..words.size * word_bits {
    if contains(other, amount) { contains(words, amount) }
  }

  every index, word in words { word_at(other, index) & ~word == 0 }
}

pub inline fn add(edit words: [u64], amount: Int) {
  require 0 <= amount < words.size * word_bits
  claim words.size == old words.size
  claim every other in 0..words.size * word_bits {
    contains(words, other) == (other == amount or contains(old words, other))
  }

  words[amount / word_bits] |= u64(1) << (amount % word_bits)
}

// Returns the smallest amount that the set lacks, of those from `start` up.
pub inline fn first_missing(words: [u64], start: Int) -> Int? {
  require start >= 0
  claim if result is some(amount) { amount >= start and not contains(words, amount) }
  claim every amount in start..(result else words.size * word_bits) { contains(words, amount) }

  var wanted = full_word <<% (start % word_bits)
  for index in start / word_bits..words.size {
    invariant wanted
      == if index == start / word_bits { full_word <<% (start % word_bits) } else { full_word }

    missing = ~words[index] & wanted
    if missing != 0 { return index * word_bits + missing.trailing_zeros() }
    wanted = full_word
  }

  none
}

// Says whether the set lacks the amount, but has it once the coin is added to it.
pub spec fn is_last_missing(words: [u64], coin: Int, amount: Int) -> Bool {
  amount >= 0 and not contains(words, amount) and contains(words, amount + coin)
}

// Returns the smallest such amount, of those from `start` up.
pub inline fn next_last_missing(words: [u64], coin: Coin, start: Size) -> Size? {
  claim if result is some(amount) { amount >= start and is_last_missing(words, coin, amount) }
  claim every amount in start..(result else words.size * word_bits) {
    not is_last_missing(words, coin, amount)
  }

  whole_words = coin / word_bits
  shift = coin % word_bits
  var wanted = full_word <<% (start % word_bits)
  for index in start / word_bits..words.size {
    invariant wanted
      == if index == start / word_bits { full_word <<% (start % word_bits) } else { full_word }
    invariant every amount in start..index * word_bits { not is_last_missing(words, coin, amount) }

    low = word_at(words, index + whole_words)
    high = word_at(words, index + whole_words + 1)
    found = wanted & ~words[index] & ((low >> shift) | ((high <<% 1) <<% (word_bits - 1 - shift)))
    prove every bit in 0..word_bits {
      has_bit(found, bit)
        == (index * word_bits + bit >= start
          and is_last_missing(words, coin, index * word_bits + bit))
    }

    prove every amount in start..index * word_bits + found.trailing_zeros() {
      not is_last_missing(words, coin, amount)
    }

    if found != 0 { return index * word_bits + found.trailing_zeros() }
    wanted = full_word
  }

  none
}

// Adds every amount that's one of the set's plus a multiple of the coin.
//
// One pass from the lowest word up is enough, because each word is ORed with a shift of words that
// are already finished.
pub inline fn close_under(edit words: [u64], coin: Coin) {
  claim words == closure(old words, coin)

  whole_words = coin / word_bits
  shift = coin % word_bits
  var below: u64 = 0
  if whole_words == 0 {
    for index, edit word in words {
      invariant is_closed_up_to(words, old words, coin, index)
      invariant every later in index..words.size { words[later] == (old words)[later] }
      invariant below == word_or_zero(words, index - 1)

      spec before = words
      word = close_word(word | carry(below, shift), shift)
      below = word
      proof one_more_word_is_closed(words, before, old words, coin, index)
    }
  } else {
    for index in whole_words..words.size {
      invariant below == word_or_zero(words, index - whole_words - 1)

      source = words[index - whole_words]
      words[index] |= (source <<% shift) | carry(below, shift)
      below = source
    }
  }

  proof closed_words_are_closure(words, old words, coin)
}

// Returns the bits that a left shift pushes out of a word. It takes two steps, since the shift may
// be 0.
pub inline fn carry(word: u64, shift: Int) -> u64 {
  require 0 <= shift < word_bits

  (word >> 1) >> (word_bits - 1 - shift)
}

// Shifts by 1, 2, 4 and more coins, which between them make up every multiple.
pub inline fn close_word(word: u64, coin: Int) -> u64 {
  require 1 <= coin < word_bits
  claim result == word | (result <<% coin)

  var closed = word, shift = coin
  while shift < word_bits {
    proof doubling_word(closed, word, coin, shift)
    closed |= closed <<% shift
    shift *= 2
  }

  proof word_is_closed(closed, word, coin, shift)
  closed
}
