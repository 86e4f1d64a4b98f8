// Looks up pairs of moves of a position of any width, as a Batch does for a narrow one. Each lane
// of a vector holds the same word of a different position.
import ./amounts { Coin, word_bits }
import ./fingerprint
import ./memo { Memos }
import ./moves { lane_count }
import ./position { Position }

const max_moves = 64
const stride = max_moves + lane_count

// A very wide position has fewer of its moves listed, so that one batch never takes long.
const max_words = 16_384

type Lanes = [u64; lane_count]

pub type WideBatch {
  pub readonly moves: List<Coin> = [],
  outcomes: List<u64> = [],  // Word w of where move m leads is at `w * stride + m`.
  closed: List<Lanes> = [],  // These are the words of what eight pairs leave.
  scratch: List<u64> = [],
}

pub fn WideBatch.new() -> WideBatch { WideBatch {} }

// Lists a move, and some of the next ones that aren't skipped.
pub inline fn WideBatch.list(edit self, position: Position, skipped: [u64], first: Coin) {
  @moves.clear()
  @moves.push(first)
  count = min(max_moves, max_words / position.payable.size)
  while @moves.size < count {
    @moves.push(amounts.first_missing(skipped, @moves[@moves.size - 1] + 1) else break)
  }
}

// Calls visit for each two listed moves that leave a position which passes the filters, with the
// smaller first.
pub inline fn WideBatch.each_suspect(
  edit self,
  position: Position,
  memos: Memos,
  visit: fn(Coin, Coin),
) {
  if @moves.size < 2 { return }
  @find_outcomes(position)
  for first, move in @moves {
    for second in first + 1..@moves.size by lane_count {
      close_lanes(@outcomes[second..], move, edit @closed)
      var passed = memos.may_have_each(fingerprints(@closed))
      while passed != 0 {
        visit(move, @moves.get(second + passed.trailing_zeros()) else break)
        passed &= passed - 1
      }
    }
  }
}

inline fn WideBatch.find_outcomes(edit self, position: Position) {
  @outcomes.grow_to(position.payable.size * stride, 0)
  @closed.grow_to(position.payable.size, [0; lane_count])
  @closed.truncate(position.payable.size)
  for lane, move in @moves {
    @scratch.clear()
    @scratch.extend(position.payable)
    amounts.close_under(edit @scratch, move)
    for index, word in @scratch { @outcomes[index * stride + lane] = word }
  }
}

// This is `amounts.close_under`, for the first eight outcomes at once.
inline fn close_lanes(outcomes: [u64], coin: Coin, edit closed: [Lanes]) {
  whole_words = coin / word_bits
  shift = coin % word_bits
  var below = [u64(0); lane_count]
  for index in 0..closed.size {
    own = outcomes[index * stride..][..lane_count]
    var words = [u64(0); lane_count]
    for lane in 0..lane_count { words[lane] = own[lane] | amounts.carry(below[lane], shift) }
    if whole_words == 0 {
      var distance: Coin = coin
      while distance < word_bits {
        for lane in 0..lane_count { words[lane] |= words[lane] <<% distance }
        distance *= 2
      }

      below = words
    } else if index >= whole_words {
      below = closed[index - whole_words]
      for lane in 0..lane_count { words[lane] |= below[lane] <<% shift }
    }

    closed[index] = words
  }
}

inline fn fingerprints(closed: [Lanes]) -> Lanes {
  var sums = [u64(0); lane_count]
  for lane in 0..lane_count { sums[lane] = ~closed[0][lane] }
  for index, words in closed[1..] {
    weight = fingerprint.weights[index % fingerprint.weight_count]
    for lane in 0..lane_count { sums[lane] = sums[lane] +% (~words[lane] *% weight) }
  }

  for lane in 0..lane_count { sums[lane] = fingerprint.of_sum(sums[lane]) }
  sums
}
