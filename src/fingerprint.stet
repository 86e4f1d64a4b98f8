// A position's fingerprint is a weighted sum of its words' unpayable bits, scrambled.
//
// It's a hash, but it also stands in for the first word: that word has a weight of 1 and the
// scrambling can be undone, so two positions with the same fingerprint and the same later words are
// the same. The other weights are even and 0 is always payable, so every sum is even. That leaves a
// bit to keep the fingerprint from being 0.
part proofs/fingerprint

import random
import ./amounts { full_word }
import ./narrow { Narrow }
import ./rules { is_same_set }

// The weights of the later words repeat after this many.
const weight_count = 64
const weights = draw_weights()

const second_weight = weights[1]

// This is 2^64 over the golden ratio.
const golden_factor: u64 = 0x9e37_79b9_7f4a_7c15

pub inline fn weight(word_index: Size) -> u64 {
  claim result == weight_at(word_index)

  if word_index == 0 { 1 } else { weights[word_index % weight_count] }
}

// The weighted sum of the first `count` words.
pub spec fn sum_of(words: [u64], count: Int) -> u64 {
  decreases max(count, 0)

  if count <= 0 { return 0 }
  word = if count <= words.size { words[count - 1] } else { full_word }
  sum_of(words, count - 1) +% (~word *% weight_at(count - 1))
}

pub spec fn hash(words: [u64]) -> u64 { of_sum(sum_of(words, words.size)) }

pub fn of(payable: [u64]) -> u64 {
  claim result == hash(payable)

  var sum: u64 = 0
  for index, word in payable {
    invariant sum == sum_of(payable, index)

    sum = sum +% (~word *% weight(index))
  }

  of_sum(sum)
}

pub inline fn of_narrow(payable: Narrow) -> u64 {
  claim result == hash(payable.words())

  of_sum(~payable.low +% (~payable.high *% second_weight))
}

pub inline fn of_sum(sum: u64) -> u64 {
  claim result % 2 == 1

  ((sum ^ (sum >> 32)) | 1) *% golden_factor
}

// Two narrow positions with the same fingerprint and the same second word are the same.
pub proof fn stands_for_first_word(a: Narrow, b: Narrow) {
  require has_bit(a.low, 0), has_bit(b.low, 0), a.high == b.high, of_narrow(a) == of_narrow(b)
  claim a == b

  rest = ~a.high *% second_weight
  scrambling_loses_nothing(~a.low +% rest, ~b.low +% rest)
}

fn draw_weights() -> [u64; weight_count] {
  var drawn = [u64(0); weight_count], rng = random.new(1)
  for edit weight in drawn { weight = 4 * u64(rng.below(1 << 62)) + 2 }
  drawn
}
