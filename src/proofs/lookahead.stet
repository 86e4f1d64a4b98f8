part of lookahead

// Says whether all eight positions begin with the shared words.
pub spec fn Lookahead.is_shared_with(self, starts: [Lanes]) -> Bool {
  @shared_count <= @closed.size == starts.size
    and (every index in 0..@shared_count { starts[index] == @closed[index] })
    and every lane in 0..lane_count {
      @shared_sum == fingerprint.sum_of(in_lane(starts, lane), @shared_count)
    }
}

pub proof fn lanes_are_shared(ahead: Lookahead, position: [u64], starts: [Lanes]) {
  require ahead.is_at(position), starts.size == position.size
  require every index in 0..ahead.shared_count { starts[index] == [position[index]; lane_count] }
  claim ahead.is_shared_with(starts)

  prove every lane in 0..lane_count {
    ahead.shared_sum == fingerprint.sum_of(in_lane(starts, lane), ahead.shared_count)
  } by {
    fingerprint.same_words_have_same_sum(in_lane(starts, lane), position, ahead.shared_count)
  }
}

// A lane that isn't in use may have any shift, and its result means nothing.
pub spec fn is_in_use(shifts: Lanes, lane: Int, whole_words: Int) -> Bool {
  0 <= lane < lane_count
    and shifts[0] <= shifts[lane] < word_bits
    and (whole_words > 0 or shifts[0] >= 1)
}

// Says whether a lane's first `count` words are closed and added up.
spec fn is_lane_done(
  words: [u64],
  start: [u64],
  coin: Int,
  count: Int,
  below: u64,
  sum: u64,
) -> Bool {
  is_closed_up_to(words, start, coin, count)
    and below == word_or_zero(words, count - coin / word_bits - 1)
    and sum == fingerprint.sum_of(words, count)
}

proof fn lane_goes_on(
  words: [u64],
  before: [u64],
  start: [u64],
  whole_words: Int,
  shift: Int,
  index: Int,
  below: u64,
  sum: u64,
) {
  spec coin = whole_words * word_bits + shift

  require 0 <= shift < word_bits, 0 <= whole_words <= index < words.size == before.size
  require is_lane_done(before, start, coin, index, below, sum)
  require every earlier in 0..index { words[earlier] == before[earlier] }
  require words[index]
    == start[index] | amounts.carry(below, shift) | (words[index - whole_words] <<% shift)

  claim is_lane_done(
    words,
    start,
    coin,
    index + 1,
    words[index - whole_words],
    fingerprint.sum_of(words, index + 1),
  )
  claim fingerprint.sum_of(words, index) == sum

  prove coin / word_bits == whole_words and coin % word_bits == shift
  prove below == word_or_zero(words, index - whole_words - 1)
  prove amounts.shifted_word(words, coin, index)
    == (words[index - whole_words] <<% shift) | amounts.carry(below, shift)
  amounts.one_more_word_is_closed(words, before, start, coin, index)
}
