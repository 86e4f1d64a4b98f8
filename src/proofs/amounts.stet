// Why shifts and ORs give the closure.
part of amounts

// The lowest `count` bits of one word of the closure.
spec fn reached_bits(words: [u64], coin: Int, index: Int, count: Int) -> u64 {
  require 0 <= count <= word_bits
  claim every bit in 0..word_bits {
    has_bit(result, bit) == (bit < count and reaches(words, coin, index * word_bits + bit))
  }

  if count == 0 { return 0 }
  lower = reached_bits(words, coin, index, count - 1)
  is_set = reaches(words, coin, index * word_bits + count - 1)
  proof set_bit_if(lower, count - 1, is_set)
  lower | (if is_set { u64(1) <<% (count - 1) } else { 0 })
}

pub proof fn same_bits(a: u64, b: u64) {
  require every bit in 0..word_bits { has_bit(a, bit) == has_bit(b, bit) }
  claim a == b by bits
}

pub proof fn same_amounts(a: [u64], b: [u64]) {
  require a.size == b.size
  require every amount in 0..a.size * word_bits { contains(a, amount) == contains(b, amount) }
  claim a == b

  prove every index in 0..a.size { a[index] == b[index] } by { same_bits(a[index], b[index]) }
}

pub spec fn word_or_zero(words: [u64], index: Int) -> u64 {
  if 0 <= index < words.size { words[index] } else { 0 }
}

// One word of the set that's made by adding the distance to each amount.
pub spec fn shifted_word(words: [u64], distance: Int, index: Int) -> u64 {
  require distance >= 0

  source = index - distance / word_bits
  (word_or_zero(words, source) <<% (distance % word_bits))
    | carry(word_or_zero(words, source - 1), distance % word_bits)
}

proof fn bit_of_shift(high: u64, low: u64, shift: Int, bit: Int) {
  require 0 <= shift < word_bits, 0 <= bit < word_bits
  claim has_bit((high <<% shift) | carry(low, shift), bit)
    == if bit >= shift {
      has_bit(high, bit - shift)
    } else {
      has_bit(low, bit - shift + word_bits)
    } by bits
}

pub proof fn bit_of_or(a: u64, b: u64, bit: Int) {
  claim has_bit(a | b, bit) == (has_bit(a, bit) or has_bit(b, bit))
}

pub proof fn bit_of_shifted_word(words: [u64], distance: Int, amount: Int) {
  require distance >= 0, 0 <= amount < words.size * word_bits
  claim has_bit(shifted_word(words, distance, amount / word_bits), amount % word_bits)
    == contains(words, amount - distance)
}

// Each of the first `count` words has the start's amounts, and those that are a coin above its own.
pub spec fn is_closed_up_to(words: [u64], start: [u64], coin: Int, count: Int) -> Bool {
  coin >= 1 and words.size == start.size and count <= words.size and every index in 0..count {
    words[index] == start[index] | shifted_word(words, coin, index)
  }
}

pub proof fn one_more_word_is_closed(
  words: [u64],
  before: [u64],
  start: [u64],
  coin: Int,
  index: Int,
) {
  require is_closed_up_to(before, start, coin, index),
    0 <= index < words.size,
    words.size == before.size
  require every earlier in 0..index { words[earlier] == before[earlier] }
  require words[index] == start[index] | shifted_word(words, coin, index)
  claim is_closed_up_to(words, start, coin, index + 1)
}

proof fn closed_words_reach(words: [u64], start: [u64], coin: Int, amount: Int) {
  require is_closed_up_to(words, start, coin, words.size), amount < words.size * word_bits
  decreases max(amount + 1, 0)
  claim contains(words, amount) == reaches(start, coin, amount)

  if amount >= 0 {
    index = amount / word_bits
    closed_words_reach(words, start, coin, amount - coin)
    bit_of_shifted_word(words, coin, amount)
    bit_of_or(start[index], shifted_word(words, coin, index), amount % word_bits)
  }
}

pub proof fn closed_words_are_closure(words: [u64], start: [u64], coin: Int) {
  require is_closed_up_to(words, start, coin, words.size)
  claim words == closure(start, coin)

  prove every amount in 0..words.size * word_bits {
    contains(words, amount) == reaches(start, coin, amount)
  } by {
    closed_words_reach(words, start, coin, amount)
  }

  same_amounts(words, closure(start, coin))
}

// A coin pays nothing below itself.
pub proof fn earlier_word_is_kept(words: [u64], coin: Int, index: Int) {
  require 0 <= index < words.size, (index + 1) * word_bits <= coin
  claim closure(words, coin)[index] == words[index]

  prove every bit in 0..word_bits {
    has_bit(closure(words, coin)[index], bit) == has_bit(words[index], bit)
  }
}

// What the closure has beyond the partial one is the distance above another of its amounts. An OR
// with a shift by that distance doubles it, until it's past the end.
pub spec fn is_partly_closed(partial: [u64], start: [u64], coin: Int, distance: Int) -> Bool {
  partial.size == start.size
    and 1 <= coin <= distance
    and every amount in 0..start.size * word_bits {
      reaches(start, coin, amount)
          == (contains(partial, amount) or reaches(start, coin, amount - distance))
        and (contains(partial, amount) or not contains(start, amount))
    }
}

pub spec fn is_or_shifted(words: [u64], before: [u64], distance: Int) -> Bool {
  words.size == before.size and distance >= 0 and every amount in 0..words.size * word_bits {
    contains(words, amount) == (contains(before, amount) or contains(before, amount - distance))
  }
}

pub proof fn words_are_or_shifted(words: [u64], before: [u64], distance: Int) {
  require words.size == before.size, distance >= 0
  require every index in 0..words.size {
    words[index] == before[index] | shifted_word(before, distance, index)
  }

  claim is_or_shifted(words, before, distance)
}

pub proof fn doubling_ends(words: [u64], start: [u64], coin: Int, distance: Int) {
  require is_partly_closed(words, start, coin, distance)
  require every amount in distance..start.size * word_bits { contains(start, amount) }
  claim words == closure(start, coin)

  same_amounts(words, closure(start, coin))
}

pub proof fn doubling_word(word: u64, start: u64, coin: Int, distance: Int) {
  require is_partly_closed([word], [start], coin, distance)
  claim is_partly_closed(
    [word | (if distance < word_bits { word <<% distance } else { 0 })],
    [start],
    coin,
    2 * distance,
  )

  next = word | (if distance < word_bits { word <<% distance } else { 0 })
  words_are_or_shifted([next], [word], distance)
}

pub proof fn word_is_closed(word: u64, start: u64, coin: Int, distance: Int) {
  require is_partly_closed([word], [start], coin, distance), coin < word_bits <= distance
  claim word == start | (word <<% coin)

  next = start | (word <<% coin)
  prove every bit in 0..word_bits { has_bit(word, bit) == reaches([start], coin, bit) }

  prove every bit in 0..word_bits { has_bit(word, bit) == has_bit(next, bit) } by {
    bit_of_shift(word, 0, coin, bit)
  }

  same_bits(word, next)
}
