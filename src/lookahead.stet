// Closes eight positions of any width at once, and returns their fingerprints. Each lane of a
// vector holds the same word of a different position.
//
// All eight follow one position by coins from the same word or later, so they share its earlier
// words, which are only worked on once.
import ./amounts { word_bits }
import ./fingerprint
import ./moves { lane_count }
import ./position { Position }

pub type Lanes = [u64; lane_count]

pub type Lookahead {
  pub readonly closed: List<Lanes> = [],
  shared_count: Size = 0,
  shared_sum: u64 = 0,  // This is the shared words' part of each fingerprint.
}

pub fn Lookahead.new() -> Lookahead { Lookahead {} }

pub inline fn Lookahead.start(edit self, position: Position) {
  @closed.grow_to(position.payable.size, [0; lane_count])
  @closed.truncate(position.payable.size)
  @shared_count = 0
  @shared_sum = 0
}

// Gets ready for coins that are in this word of the position. It can't go back to an earlier word.
pub inline fn Lookahead.go_to_word(edit self, position: Position, word_index: Size) {
  require word_index >= @shared_count

  for index in @shared_count..word_index {
    word = position.payable[index]
    @closed[index] = [word; lane_count]
    @shared_sum = @shared_sum +% (~word *% fingerprint.weight(index))
  }

  @shared_count = word_index
}

// Does in each lane what `amounts.close_under` does. `shifts` has each coin's place in its word,
// and the first is the smallest. `words_at` gives the words of the positions to close.
pub inline fn Lookahead.fingerprints(
  edit self,
  shifts: Lanes,
  words_at: fn(Int) -> Lanes,
) -> Lanes {
  var sums = [@shared_sum; lane_count], below = [u64(0); lane_count]
  whole_words = @shared_count
  edit closed = @closed[..]
  for index in whole_words..closed.size {
    var words = words_at(index)
    for lane in 0..lane_count {
      words[lane] |= amounts.carry(below[lane], as_shift(shifts[lane]))
    }

    if whole_words == 0 {
      close_words(edit words, shifts)
      below = words
    } else {
      below = closed[index - whole_words]
      for lane in 0..lane_count { words[lane] |= below[lane] <<% as_shift(shifts[lane]) }
    }

    closed[index] = words
    weight = fingerprint.weight(index)
    for lane in 0..lane_count { sums[lane] = sums[lane] +% (~words[lane] *% weight) }
  }

  for lane in 0..lane_count { sums[lane] = fingerprint.of_sum(sums[lane]) }
  sums
}

// Shifts by 1, 2, 4 and more coins, which between them make up every multiple.
inline fn close_words(edit words: Lanes, coins: Lanes) {
  var distances = coins, shortest = coins[0]
  while shortest < word_bits {
    for lane in 0..lane_count {
      words[lane] |= if distances[lane] < word_bits {
        words[lane] <<% as_shift(distances[lane])
      } else {
        0
      }

      distances[lane] = distances[lane] <<% 1
    }

    shortest *= 2
  }
}

inline fn as_shift(distance: u64) -> Int { Int(distance % word_bits) }
