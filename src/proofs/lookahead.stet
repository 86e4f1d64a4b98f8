part of lookahead

// Says whether all eight positions begin with the shared words.
pub spec fn Lookahead.is_shared_with(self, starts: [Lanes]) -> Bool {
  @shared_count <= @closed.size == starts.size
    and (every index in 0..@shared_count { starts[index] == @closed[index] })
    and every lane in 0..lane_count {
      @shared_sum == fingerprint.sum_of(in_lane(starts, lane), @shared_count)
    }
}

pub proof fn lanes_are_shared(ahead: Lookahead, position: [u64], starts: [Lanes]) {
  require ahead.is_at(position), starts.size == position.size
  require every index in 0..ahead.shared_count { starts[index] == [position[index]; lane_count] }
  claim ahead.is_shared_with(starts)

  prove every lane in 0..lane_count {
    ahead.shared_sum == fingerprint.sum_of(in_lane(starts, lane), ahead.shared_count)
  } by {
    fingerprint.same_words_have_same_sum(in_lane(starts, lane), position, ahead.shared_count)
  }
}

// A lane that isn't in use may have any shift, and its result means nothing.
pub spec fn is_in_use(shifts: Lanes, lane: Int, whole_words: Int) -> Bool {
  0 <= lane < lane_count
    and shifts[0] <= shifts[lane] < word_bits
    and (whole_words > 0 or shifts[0] >= 1)
}

// Says whether a lane's first `count` words are closed and added up.
spec fn is_lane_done(
  words: [u64],
  start: [u64],
  coin: Int,
  count: Int,
  below: u64,
  sum: u64,
) -> Bool {
  is_closed_up_to(words, start, coin, count)
    and below == word_or_zero(words, count - coin / word_bits - 1)
    and sum == fingerprint.sum_of(words, count)
}

proof fn lane_goes_on(
  words: [u64],
  before: [u64],
  start: [u64],
  whole_words: Int,
  shift: Int,
  index: Int,
  below: u64,
  sum: u64,
) {
  spec coin = whole_words * word_bits + shift

  require 0 <= shift < word_bits, 0 <= whole_words <= index < words.size == before.size
  require is_lane_done(before, start, coin, index, below, sum)
  require every earlier in 0..index { words[earlier] == before[earlier] }
  require words[index]
    == start[index] | amounts.carry(below, shift) | (words[index - whole_words] <<% shift)

  claim is_lane_done(
    words,
    start,
    coin,
    index + 1,
    words[index - whole_words],
    fingerprint.sum_of(words, index + 1),
  )
  claim fingerprint.sum_of(words, index) == sum

  prove coin / word_bits == whole_words and coin % word_bits == shift
  prove below == word_or_zero(words, index - whole_words - 1)
  prove amounts.shifted_word(words, coin, index)
    == (words[index - whole_words] <<% shift) | amounts.carry(below, shift)
  amounts.one_more_word_is_closed(words, before, start, coin, index)
}

// Eight positions, and the coins to close them under.
spec data Job { starts: [Lanes], shifts: Lanes, whole_words: Int }

spec fn Job.uses_lane(self, lane: Int) -> Bool { is_in_use(@shifts, lane, @whole_words) }

spec fn Job.has_lane_done(
  self,
  lane: Int,
  count: Int,
  closed: [Lanes],
  below: u64,
  sum: u64,
) -> Bool {
  @uses_lane(lane)
    and is_lane_done(
      in_lane(closed, lane),
      in_lane(@starts, lane),
      @whole_words * word_bits + @shifts[lane],
      count,
      below,
      sum,
    )
}

spec fn Job.is_done_up_to(self, count: Int, closed: [Lanes], below: Lanes, sums: Lanes) -> Bool {
  every lane in 0..lane_count {
    if @uses_lane(lane) { @has_lane_done(lane, count, closed, below[lane], sums[lane]) }
  }
}

proof fn lanes_start(job: Job, closed: [Lanes], sum: u64) {
  spec count = job.whole_words

  require count <= closed.size == job.starts.size,
    every index in 0..count { job.starts[index] == closed[index] }
  require every lane in 0..lane_count {
    sum == fingerprint.sum_of(in_lane(job.starts, lane), count)
  }

  claim every lane in 0..lane_count { fingerprint.sum_of(in_lane(closed, lane), count) == sum } by {
    fingerprint.same_words_have_same_sum(in_lane(closed, lane), in_lane(job.starts, lane), count)
  }
}

proof fn lanes_go_on(
  job: Job,
  index: Int,
  closed: [Lanes],
  before: [Lanes],
  below: Lanes,
  sums: Lanes,
) {
  require 0 <= job.whole_words <= index < closed.size, closed.size == before.size == job.starts.size
  require job.is_done_up_to(index, before, below, sums),
    every earlier in 0..index { closed[earlier] == before[earlier] }

  spec source = closed[index - job.whole_words]

  require every lane in 0..lane_count {
    if job.uses_lane(lane) {
      closed[index][lane]
        == job.starts[index][lane]
          | amounts.carry(below[lane], job.shifts[lane])
          | (source[lane] <<% job.shifts[lane])
    }
  }

  claim every lane in 0..lane_count {
    if job.uses_lane(lane) {
      job.has_lane_done(
        lane,
        index + 1,
        closed,
        source[lane],
        fingerprint.sum_of(in_lane(closed, lane), index + 1),
      ) and fingerprint.sum_of(in_lane(closed, lane), index) == sums[lane]
    }
  } by {
    lane_goes_on(
      in_lane(closed, lane),
      in_lane(before, lane),
      in_lane(job.starts, lane),
      job.whole_words,
      job.shifts[lane],
      index,
      below[lane],
      sums[lane],
    )
  }
}

proof fn lanes_end(job: Job, closed: [Lanes], below: Lanes, sums: Lanes) {
  require job.is_done_up_to(closed.size, closed, below, sums)

  spec coins = job.whole_words * word_bits
  claim every lane in 0..lane_count {
    if job.uses_lane(lane) {
      in_lane(closed, lane) == closure(in_lane(job.starts, lane), coins + job.shifts[lane])
    }
  } by {
    amounts.closed_words_are_closure(
      in_lane(closed, lane),
      in_lane(job.starts, lane),
      coins + job.shifts[lane],
    )
  }
}

spec fn are_partly_closed(words: Lanes, starts: Lanes, coins: Lanes, distances: Lanes) -> Bool {
  every lane in 0..lane_count {
    if is_in_use(coins, lane, 0) {
      is_partly_closed([words[lane]], [starts[lane]], coins[lane], distances[lane])
    }
  }
}

proof fn words_double(words: Lanes, starts: Lanes, coins: Lanes, distances: Lanes) {
  require are_partly_closed(words, starts, coins, distances)
  claim every lane in 0..lane_count {
    shifted = if distances[lane] < word_bits { words[lane] <<% distances[lane] } else { 0 }
    if is_in_use(coins, lane, 0) {
      is_partly_closed([words[lane] | shifted], [starts[lane]], coins[lane], 2 * distances[lane])
    }
  } by {
    if is_in_use(coins, lane, 0) {
      amounts.doubling_word(words[lane], starts[lane], coins[lane], distances[lane])
    }
  }
}

proof fn words_are_closed(words: Lanes, starts: Lanes, coins: Lanes, distances: Lanes) {
  require are_partly_closed(words, starts, coins, distances)
  require every lane in 0..lane_count {
    if is_in_use(coins, lane, 0) { distances[lane] >= word_bits }
  }

  claim every lane in 0..lane_count {
    if is_in_use(coins, lane, 0) { words[lane] == starts[lane] | (words[lane] <<% coins[lane]) }
  } by {
    amounts.word_is_closed(words[lane], starts[lane], coins[lane], distances[lane])
  }
}
