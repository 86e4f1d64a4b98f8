// Closes eight positions of any width at once, and returns their fingerprints. Each lane of a
// vector holds the same word of a different position.
//
// All eight follow one position by coins from the same word or later, so they share its earlier
// words, which are only worked on once.
part proofs/lookahead

import ./amounts { closure, is_closed_up_to, is_partly_closed, word_bits, word_or_zero }
import ./fingerprint
import ./lanes { Lanes, lane_count }
import ./position { Position }

pub type Lookahead {
  pub readonly closed: List<Lanes> = [],
  pub readonly shared_count: Size = 0,
  shared_sum: u64 = 0,  // This is the shared words' part of each fingerprint.
}

pub fn Lookahead.new() -> Lookahead { Lookahead {} }

// Says whether every lane has the position's shared words.
pub spec fn Lookahead.is_at(self, position: [u64]) -> Bool {
  @shared_count <= @closed.size == position.size
    and @shared_sum == fingerprint.sum_of(position, @shared_count)
    and every index in 0..@shared_count { @closed[index] == [position[index]; lane_count] }
}

// The position that's in one lane.
pub spec fn in_lane(words: [Lanes], lane: Int) -> [u64] {
  opaque

  require 0 <= lane < lane_count
  claim result.size == words.size
    and every index in 0..words.size { result[index] == words[index][lane] }

  words.map(lanes => lanes[lane])
}

pub inline fn Lookahead.start(edit self, position: Position) {
  claim @is_at(position.payable) and @shared_count == 0

  @closed.grow_to(position.payable.size, [0; lane_count])
  @closed.truncate(position.payable.size)
  @shared_count = 0
  @shared_sum = 0
}

// Gets ready for coins that are in this word of the position. It can't go back to an earlier word.
pub inline fn Lookahead.go_to_word(edit self, position: Position, word_index: Size) {
  require word_index >= @shared_count
  proved require @is_at(position.payable)
  claim @is_at(position.payable) and @shared_count == word_index

  for index in @shared_count..word_index {
    word = position.payable[index]
    @closed[index] = [word; lane_count]
    @shared_sum = @shared_sum +% (~word *% fingerprint.weight(index))
  }

  @shared_count = word_index
}

// Does in each lane what `amounts.close_under` does. `shifts` has each coin's place in its word,
// and the first is the smallest. `words_at` gives the words of the positions to close, and `starts`
// has them all for the proof.
pub inline fn Lookahead.fingerprints(
  edit self,
  shifts: Lanes,
  words_at: fn(Int) -> Lanes,
  starts: ProofOnly<List<Lanes>>,
) -> Lanes {
  spec coins = (old @shared_count) * word_bits
  proved require @is_shared_with(starts)
  proved require every index in @shared_count..starts.size { words_at(index) == starts[index] }
  claim @shared_count == old @shared_count and @shared_sum == old @shared_sum
  claim @closed.size == old @closed.size
    and every index in 0..@shared_count { @closed[index] == (old @closed)[index] }
  claim every lane in 0..lane_count {
    if is_in_use(shifts, lane, @shared_count) {
      in_lane(@closed, lane) == closure(in_lane(starts, lane), coins + shifts[lane])
        and result[lane] == fingerprint.hash(in_lane(@closed, lane))
    }
  }

  var sums = [@shared_sum; lane_count], below = [u64(0); lane_count]
  whole_words = @shared_count
  edit closed = @closed[..]
  spec job = Job { starts, shifts, whole_words }
  proof lanes_start(job, closed, sums[0])
  for index in whole_words..closed.size {
    invariant job.is_done_up_to(index, closed, below, sums)
    invariant closed.size == starts.size
      and every earlier in 0..whole_words { closed[earlier] == (old @closed)[earlier] }

    spec before = (closed, below, sums)
    var words = words_at(index)
    for lane in 0..lane_count {
      words[lane] |= amounts.carry(below[lane], as_shift(shifts[lane]))
    }

    if whole_words == 0 {
      close_words(edit words, shifts)
      below = words
    } else {
      below = closed[index - whole_words]
      for lane in 0..lane_count { words[lane] |= below[lane] <<% as_shift(shifts[lane]) }
    }

    closed[index] = words
    weight = fingerprint.weight(index)
    for lane in 0..lane_count { sums[lane] = sums[lane] +% (~words[lane] *% weight) }
    proof lanes_go_on(job, index, closed, before.0, before.1, before.2)
  }

  proof lanes_end(job, closed, below, sums)
  for lane in 0..lane_count { sums[lane] = fingerprint.of_sum(sums[lane]) }
  sums
}

// Shifts by 1, 2, 4 and more coins, which between them make up every multiple.
inline fn close_words(edit words: Lanes, coins: Lanes) {
  claim every lane in 0..lane_count {
    if is_in_use(coins, lane, 0) {
      words[lane] == (old words)[lane] | (words[lane] <<% coins[lane])
    }
  }

  var distances = coins, shortest = coins[0]
  while shortest < word_bits {
    invariant are_partly_closed(words, old words, coins, distances)
    invariant every lane in 0..lane_count {
      if is_in_use(coins, lane, 0) { shortest <= distances[lane] <= word_bits * shortest }
    }

    proof words_double(words, old words, coins, distances)
    for lane in 0..lane_count {
      words[lane] |= if distances[lane] < word_bits {
        words[lane] <<% as_shift(distances[lane])
      } else {
        0
      }

      distances[lane] = distances[lane] <<% 1
    }

    shortest *= 2
  }

  proof words_are_closed(words, old words, coins, distances)
}

inline fn as_shift(distance: u64) -> Int { Int(distance % word_bits) }
