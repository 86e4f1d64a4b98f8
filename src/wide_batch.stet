// Asks the filters about the moves of a wide position, or about pairs of them, eight at a
// time. Those that pass are suspects, which the caller looks up.
part proofs/wide_batch

import ./amounts { Coin, closure, contains, full_word, word_bits }
import ./fingerprint
import ./lanes { Lanes, lane_count }
import ./lookahead { Lookahead, in_lane }
import ./memo { Memos }
import ./position { Position }

const max_moves = 32
const stride = max_moves + lane_count

// A batch takes some 50 times a position's memory, so it's not for those with more words than this.
const max_position_words = 16_384

// `find_move` stops after about this many words, so that no call takes long.
const words_per_call = 16_384

// Up to eight moves from one word, and their places in it.
type Group { word_index: Size, shifts: Lanes, size: Size }

// Two moves, with the smaller first, and the fingerprint of what they leave.
pub data Suspect { move: Coin, reply: Coin, hash: u64 }

// Says whether neither move is skipped, and the fingerprint is right.
pub spec fn Suspect.is_from(self, position: [u64], skipped: [u64]) -> Bool {
  2 <= @move < @reply
    and not contains(skipped, @move)
    and not contains(skipped, @reply)
    and @hash == fingerprint.hash(closure(closure(position, @reply), @move))
}

pub type WideBatch {
  pub readonly moves: List<Coin> = [],
  pub readonly suspects: List<Suspect> = [],
  outcomes: List<u64> = [],  // Word w of where move m leads is at `w * stride + m`.
  lookahead: Lookahead = Lookahead.new(),
}

pub inline fn can_hold(position: Position) -> Bool { position.payable.size <= max_position_words }

pub fn WideBatch.new() -> WideBatch { WideBatch {} }

// Goes through the moves after `last` that aren't skipped, and returns the first suspect that's
// accepted, given its fingerprint. It may stop early, and leaves `last` at the last move that it
// tried.
pub inline fn WideBatch.find_move(
  edit self,
  position: Position,
  skipped: [u64],
  edit last: Coin,
  memos: Memos,
  accepts: fn(Coin, u64) -> Bool,
) -> Coin? {
  @lookahead.start(position)
  for _ in 0..=words_per_call / position.payable.size {
    invariant @lookahead.is_at(position.payable)

    group = try Group.after(skipped, last)
    hashes = @look_ahead(position, group)
    var passed = memos.may_have_each(hashes)
    while passed.trailing_zeros() < group.size {
      lane = passed.trailing_zeros()
      if accepts(group.move(lane), hashes[lane]) { return group.move(lane) }
      passed &= passed - 1
    }

    last = group.move(group.size - 1)
  }

  none
}

// Lists some of the next moves after `last` that aren't skipped, and the pairs of them that are
// suspects.
pub inline fn WideBatch.list_pairs(
  edit self,
  position: Position,
  skipped: [u64],
  last: Coin,
  memos: Memos,
) {
  claim every suspect in @suspects { suspect.is_from(position.payable, skipped) }

  @list_moves(position, skipped, last)
  @suspects.clear()
  @lookahead.start(position)
  for first, move in @moves {
    invariant @lookahead.is_at(position.payable)

    @lookahead.go_to_word(position, move / word_bits)
    for second in first + 1..@moves.size by lane_count {
      hashes = pair_hashes(
        edit @lookahead,
        move,
        @outcomes,
        second,
        proof_only(position.payable),
        proof_only(@moves),
      )
      var passed = memos.may_have_each(hashes)
      while passed != 0 {
        lane = passed.trailing_zeros()
        reply = @moves.get(second + lane) else break
        @suspects.push(Suspect { move, reply, hash: hashes[lane] })
        passed &= passed - 1
      }
    }
  }
}

// Returns the fingerprints of what the move leaves, together with each of eight later ones.
inline fn pair_hashes(
  edit ahead: Lookahead,
  move: Coin,
  outcomes: [u64],
  second: Size,
  position: ProofOnly<List<u64>>,
  moves: ProofOnly<List<Coin>>,
) -> Lanes {
  proved require ahead.is_at(position),
    ahead.shared_count == move / word_bits,
    are_outcomes(outcomes, position, moves)
  proved require outcomes.size >= position.size * stride,
    second < moves.size <= max_moves,
    every later in second..moves.size { move < moves[later] }
  claim ahead.is_at(position) and ahead.shared_count == old ahead.shared_count
  claim every later in second..min(second + lane_count, moves.size) {
    result[later - second] == fingerprint.hash(closure(closure(position, moves[later]), move))
  }

  spec starts = outcome_lanes(outcomes, position, second, ahead.shared_count)
  proof {
    lookahead.lanes_are_shared(ahead, position, starts)
    lanes_are_outcomes(outcomes, position, moves, second, ahead.shared_count)
  }

  ahead.fingerprints(
    [u64(move % word_bits); lane_count],
    index => lanes_at(outcomes, index * stride + second),
    proof_only(starts),
  )
}

inline fn WideBatch.list_moves(edit self, position: Position, skipped: [u64], last: Coin) {
  claim @moves.size <= max_moves and @outcomes.size >= position.payable.size * stride
  claim are_open(@moves, skipped) and are_outcomes(@outcomes, position.payable, @moves)

  @moves.clear()
  @lookahead.start(position)
  @outcomes.grow_to(position.payable.size * stride, 0)
  while Group.after(skipped, @moves.last() else last) is some(group) {
    invariant @lookahead.is_at(position.payable) and @moves.size <= max_moves - lane_count

    _ = @look_ahead(position, group)
    for index, words in @lookahead.closed {
      invariant every done in 0..index {
        every lane in 0..lane_count {
          outcome_word(@outcomes, @moves.size + lane, done) == @lookahead.closed[done][lane]
        }
      }

      at = index * stride + @moves.size
      @outcomes[at..at + lane_count].copy_from(words)
    }

    spec listed = @moves
    for lane in 0..group.size {
      invariant @moves.size == listed.size + lane
        and are_open(@moves, skipped)
        and are_outcomes(@outcomes, position.payable, @moves)
      invariant lane == group.size or every move in @moves { move < group.move(lane) }

      prove every index in 0..position.payable.size {
        outcome_word(@outcomes, @moves.size, index) == in_lane(@lookahead.closed, lane)[index]
      }

      @moves.push(group.move(lane))
    }

    if @moves.size > max_moves - lane_count { break }
  }
}

inline fn WideBatch.look_ahead(edit self, position: Position, group: Group) -> Lanes {
  proved require @lookahead.is_at(position.payable), group.is_valid()
  claim @lookahead.is_at(position.payable)
  claim @moves == old @moves and @outcomes == old @outcomes
  claim every lane in 0..group.size {
    in_lane(@lookahead.closed, lane) == closure(position.payable, group.move(lane))
      and result[lane] == fingerprint.hash(closure(position.payable, group.move(lane)))
  }

  @lookahead.go_to_word(position, group.word_index)
  spec starts = position.payable.map(word => [word; lane_count])
  prove every lane in 0..lane_count { in_lane(starts, lane) == position.payable }
  @lookahead.fingerprints(
    group.shifts,
    index => [position.payable[index]; lane_count],
    proof_only(starts),
  )
}

inline fn lanes_at(words: [u64], at: Int) -> Lanes {
  require 0 <= at <= words.size - lane_count
  claim never panics
  claim every lane in 0..lane_count { result[lane] == words[at + lane] }

  source = words[at..at + lane_count]
  var lanes = [u64(0); lane_count]
  for lane in 0..lane_count { lanes[lane] = source[lane] }
  lanes
}

// Returns the next moves after `last` that aren't skipped.
inline fn Group.after(skipped: [u64], last: Coin) -> Group? {
  claim if result is some(group) {
    group.is_valid() and every lane in 0..group.size {
      group.move(lane) > last and not contains(skipped, group.move(lane))
    }
  }

  first = try amounts.first_missing(skipped, last + 1)
  open = ~skipped[first / word_bits] & (full_word <<% (first % word_bits))
  size = min(open.count_ones(), lane_count)
  shifts = lowest_places(open)
  Group { word_index: first / word_bits, shifts, size }
}

// Returns the places of the lowest eight bits that are set.
inline fn lowest_places(bits: u64) -> Lanes {
  claim every lane in 0..lane_count {
    if lane < bits.count_ones() {
      has_bit(bits, result[lane]) and (lane == 0 or result[lane - 1] < result[lane])
    }
  }

  // The places go through the bytes of one word, which is quicker to spread over a vector.
  var open = bits, places: u64 = 0, shifts = [u64(0); lane_count]
  for lane in 0..lane_count {
    invariant open == without_lowest(bits, lane)
      and (lane == lane_count or places >> (8 * lane) == 0)
    invariant every done in 0..lane {
      (places >> (8 * done)) & 255 == without_lowest(bits, done).trailing_zeros()
    }

    places |= u64(open.trailing_zeros()) <<% (8 * lane)
    open &= open -% 1
  }

  for lane in 0..lane_count { shifts[lane] = (places >> (8 * lane)) % word_bits }
  proof places_are_in_order(bits, places, shifts)
  shifts
}

inline fn Group.move(self, lane: Int) -> Coin { @word_index * word_bits + Int(@shifts[lane]) }
