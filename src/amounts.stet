// Sets of amounts as bit vectors. Amount n is bit n % 64 of word n / 64.
//
// Every set here lacks only finitely many amounts, so it's taken to have all that lie past the end
// of its words.

pub type Coin = Int where it >= 1, "has to be a whole number from 1 up"

pub const word_bits = 64
pub const full_word = u64.max_value()

pub inline fn word_at(words: [u64], index: Int) -> u64 { words.get(index) else full_word }

pub inline fn has(words: [u64], amount: Int) -> Bool {
  require amount >= 0

  (word_at(words, amount / word_bits) >> (amount % word_bits)) & 1 == 1
}

pub inline fn add(edit words: [u64], amount: Int) {
  require 0 <= amount < words.size * word_bits

  words[amount / word_bits] |= u64(1) << (amount % word_bits)
}

// Returns the smallest amount that the set lacks, of those from `start` up.
pub inline fn first_missing(words: [u64], start: Int) -> Int? {
  require start >= 0

  var wanted = full_word <<% (start % word_bits)
  for index in start / word_bits..words.size {
    missing = ~words[index] & wanted
    if missing != 0 { return index * word_bits + missing.trailing_zeros() }
    wanted = full_word
  }

  none
}

// Calls visit with each amount that the set lacks, but has once the coin is added to it.
pub inline fn each_last_missing(words: [u64], coin: Coin, visit: fn(Int)) {
  whole_words = coin / word_bits
  shift = coin % word_bits
  for index, word in words {
    low = word_at(words, index + whole_words)
    high = word_at(words, index + whole_words + 1)
    var found = ~word & ((low >> shift) | ((high <<% 1) <<% (word_bits - 1 - shift)))
    while found != 0 {
      visit(index * word_bits + found.trailing_zeros())
      found &= found - 1
    }
  }
}

// Adds every amount that's one of the set's plus a multiple of the coin.
//
// One pass from the lowest word up is enough, because each word is ORed with a shift of words that
// are already finished.
pub inline fn close_under(edit words: [u64], coin: Coin) {
  whole_words = coin / word_bits
  shift = coin % word_bits
  var below: u64 = 0
  if whole_words == 0 {
    for edit word in words {
      word = close_word(word | carry(below, shift), shift)
      below = word
    }
  } else {
    for index in whole_words..words.size {
      source = words[index - whole_words]
      words[index] |= (source <<% shift) | carry(below, shift)
      below = source
    }
  }
}

// Returns the bits that a left shift pushes out of a word. It takes two steps, since the shift may
// be 0.
pub inline fn carry(word: u64, shift: Int) -> u64 {
  require 0 <= shift < word_bits

  (word >> 1) >> (word_bits - 1 - shift)
}

// Shifts by 1, 2, 4 and more coins, which between them make up every multiple.
pub inline fn close_word(word: u64, coin: Int) -> u64 {
  require 1 <= coin < word_bits

  var closed = word, shift = coin
  while shift < word_bits {
    closed |= closed <<% shift
    shift *= 2
  }

  closed
}
