// Works out the fingerprints of the positions that one position's moves lead to, eight words at a
// time, without storing those positions.
import ./amounts { Coin, full_word, word_bits }
import ./fingerprint { weight_count, weights }
import ./position { Position }

const lane_count = 8

pub type Lookahead {
  // The position's words come after as many empty ones and before a vector of full ones, so that
  // any shift of them is a plain load.
  padded: List<u64> = [],
  word_count: Size = 0,
}

pub fn Lookahead.new() -> Lookahead { Lookahead {} }

pub inline fn Lookahead.load(edit self, position: Position) {
  @word_count = position.payable.size
  @padded.clear()
  @padded.grow_by(@word_count, 0)
  @padded.extend(position.payable)
  @padded.grow_by(lane_count, full_word)
}

// Returns the fingerprint of the position once the move is minted.
pub inline fn Lookahead.fingerprint_after(self, move: Coin) -> u64 {
  words = @padded[@word_count..2 * @word_count]
  var sums = [u64(0); lane_count]
  for index in 1..@word_count by lane_count {
    at = @word_count + index
    var closed = [u64(0); lane_count], multiple = move
    own = @padded[at..at + lane_count]
    for lane in 0..lane_count { closed[lane] = own[lane] }

    // From the first multiple that's already payable, more of them pay nothing new.
    while not amounts.has(words, multiple) {
      from = at - multiple / word_bits - 1
      shift = multiple % word_bits
      source = @padded[from..from + lane_count + 1]
      for lane in 0..lane_count {
        closed[lane] |= (source[lane + 1] <<% shift) | amounts.carry(source[lane], shift)
      }

      multiple += move
    }

    first_weight = (index - 1) / lane_count % (weight_count / lane_count) * lane_count
    for lane in 0..lane_count {
      sums[lane] = sums[lane] +% (~closed[lane] *% weights[first_weight + lane])
    }
  }

  var sum = ~(if move < word_bits { amounts.close_word(words[0], move) } else { words[0] })
  for lane in 0..lane_count { sum = sum +% sums[lane] }
  fingerprint.of_sum(sum)
}
