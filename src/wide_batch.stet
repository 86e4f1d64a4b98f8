// Asks the filters about the moves of a wide position, or about pairs of them, eight at a
// time. Those that pass are suspects, which the caller looks up.
import ./amounts { Coin, full_word, word_bits }
import ./lookahead { Lanes, Lookahead }
import ./memo { Memos }
import ./moves { lane_count }
import ./position { Position }

const max_moves = 32
const stride = max_moves + lane_count

// A batch takes some 50 times a position's memory, so it's not for those with more words than this.
pub const max_words = 16_384

// Up to eight moves from one word, and their places in it.
type Group { word_index: Size, shifts: Lanes, size: Size }

// Two moves, with the smaller first, and the fingerprint of what they leave.
pub data Suspect { move: Coin, reply: Coin, hash: u64 }

pub type WideBatch {
  pub readonly moves: List<Coin> = [],
  pub readonly suspects: List<Suspect> = [],
  outcomes: List<u64> = [],  // Word w of where move m leads is at `w * stride + m`.
  lookahead: Lookahead = Lookahead.new(),
}

pub fn WideBatch.new() -> WideBatch { WideBatch {} }

// Goes through the moves after `last` that aren't skipped, and returns the first suspect that's
// accepted, given its fingerprint. It stops after about `max_words`, so that no call takes long,
// and leaves `last` at the last move that it tried.
pub inline fn WideBatch.find_move(
  edit self,
  position: Position,
  skipped: [u64],
  edit last: Coin,
  memos: Memos,
  accepts: fn(Coin, u64) -> Bool,
) -> Coin? {
  @lookahead.start(position)
  for _ in 0..=max_words / position.payable.size {
    group = try Group.after(skipped, last)
    hashes = @look_ahead(position, group)
    var passed = memos.may_have_each(hashes)
    while passed.trailing_zeros() < group.size {
      lane = passed.trailing_zeros()
      if accepts(group.move(lane), hashes[lane]) { return group.move(lane) }
      passed &= passed - 1
    }

    last = group.move(group.size - 1)
  }

  none
}

// Lists some of the next moves after `last` that aren't skipped, and the pairs of them that are
// suspects.
pub inline fn WideBatch.list_pairs(
  edit self,
  position: Position,
  skipped: [u64],
  last: Coin,
  memos: Memos,
) {
  @list_moves(position, skipped, last)
  @suspects.clear()
  @lookahead.start(position)
  for first, move in @moves {
    @lookahead.go_to_word(position, move / word_bits)
    for second in first + 1..@moves.size by lane_count {
      hashes = @lookahead.fingerprints(
        [u64(move % word_bits); lane_count],
        index => lanes_at(@outcomes, index * stride + second),
      )
      var passed = memos.may_have_each(hashes)
      while passed != 0 {
        lane = passed.trailing_zeros()
        reply = @moves.get(second + lane) else break
        @suspects.push(Suspect { move, reply, hash: hashes[lane] })
        passed &= passed - 1
      }
    }
  }
}

inline fn WideBatch.list_moves(edit self, position: Position, skipped: [u64], last: Coin) {
  @moves.clear()
  @lookahead.start(position)
  @outcomes.grow_to(position.payable.size * stride, 0)
  while Group.after(skipped, @moves.last() else last) is some(group) {
    _ = @look_ahead(position, group)
    for index, words in @lookahead.closed {
      at = index * stride + @moves.size
      @outcomes[at..at + lane_count].copy_from(words)
    }

    for lane in 0..group.size { @moves.push(group.move(lane)) }
    if @moves.size > max_moves - lane_count { break }
  }
}

inline fn WideBatch.look_ahead(edit self, position: Position, group: Group) -> Lanes {
  @lookahead.go_to_word(position, group.word_index)
  @lookahead.fingerprints(group.shifts, index => [position.payable[index]; lane_count])
}

inline fn lanes_at(words: [u64], at: Int) -> Lanes {
  source = words[at..at + lane_count]
  var lanes = [u64(0); lane_count]
  for lane in 0..lane_count { lanes[lane] = source[lane] }
  lanes
}

// Returns the next moves after `last` that aren't skipped.
inline fn Group.after(skipped: [u64], last: Coin) -> Group? {
  first = try amounts.first_missing(skipped, last + 1)
  var open = ~skipped[first / word_bits] & (full_word <<% (first % word_bits))
  size = min(open.count_ones(), lane_count)

  // The places go through the bytes of one word, which is quicker to spread over a vector.
  var places: u64 = 0, shifts = [u64(0); lane_count]
  for lane in 0..lane_count {
    places |= u64(open.trailing_zeros()) <<% (8 * lane)
    open &= open -% 1
  }

  for lane in 0..lane_count { shifts[lane] = (places >> (8 * lane)) % word_bits }
  Group { word_index: first / word_bits, shifts, size }
}

inline fn Group.move(self, lane: Int) -> Coin { @word_index * word_bits + Int(@shifts[lane]) }
