// Narrow positions that are looked up in the memo together. The filter is asked about eight at a
// time, and the few that pass are all fetched before any is read, so the waits for memory overlap.
part proofs/batch

import ./amounts { closure, contains, full_word, is_partly_closed, word_bits }
import ./fingerprint
import ./lanes { lane_count }
import ./memo { Memos }
import ./moves { MoveCount, Moves }
import ./narrow { Narrow }
import ./rules { is_position }

// Most positions need about a tenth of this, and the rest can take several batches.
const max_size = 1024
const room = max_size + word_bits

type BatchSize = Int where 0 <= it <= max_size

// A tag is the indexes of two moves, as `first * tag_base + second`.
const tag_base = narrow.width

pub type Batch {
  lows: [u64; room] = [0; room],
  highs: [u64; room] = [0; room],
  hashes: [u64; room] = [0; room],
  tags: [u16; room] = [0; room],
  suspects: [u16; room] = [0; room],  // These are the indexes of those that passed the filter.
  passed: [u8; room / lane_count] = [0; room / lane_count],  // This says the same in bits.
  size: BatchSize = 0,
}

pub fn Batch.new() -> Box<Batch> { Box.of(Batch {}) }

// Says whether the position is just what these two of the moves leave, with the smaller first.
pub spec fn is_pair(moves: Moves, first: Int, second: Int, left: Narrow) -> Bool {
  0 <= first < second < moves.size
    and left.words() == closure(moves.outcome(second).words(), moves.coins[first])
}

// Calls visit for each two moves that leave a position which passes the filters. It gets their
// indexes, smaller first, and that position and its fingerprint.
pub inline fn Batch.each_suspect(
  edit self,
  position: Narrow,
  moves: Moves,
  memos: Memos,
  visit: fn(Int, Int, Narrow, u64),
) {
  proved require can_pair(position, moves)

  var first = 0
  while first + 1 < moves.size {
    @size = 0
    while first + 1 < moves.size and @size + moves.size <= max_size {
      @add_pairs(position, moves, first)
      first += 1
    }

    @sift(memos)
    suspect_count = @fetch_suspects(memos)
    for index in @suspects[..suspect_count] {
      visit(@tags[index] / tag_base, @tags[index] % tag_base, @position(index), @hashes[index])
    }
  }
}

inline fn Batch.position(self, index: Int) -> Narrow {
  Narrow { low: @lows[index], high: @highs[index] }
}

// Adds what's left by the move at `first` together with each later one.
inline fn Batch.add_pairs(edit self, position: Narrow, moves: Moves, first: MoveCount) {
  proved require can_pair(position, moves), @has_pairs(moves, @size), first < moves.size
  claim @has_pairs(moves, @size)

  coin = moves.coin(first)
  start = @size
  @size = start + moves.size - first - 1
  for second in first + 1..moves.size by lane_count {
    invariant @size == start + moves.size - first - 1
    invariant @has_pairs(moves, min(start + second - first - 1, @size))

    spec pairing = Pairing { position, moves, first, second }
    var lows = [u64(0); lane_count], highs = [u64(0); lane_count], distance: Size = coin
    for lane in 0..lane_count {
      (lows[lane], highs[lane]) = (moves.lows[second + lane], moves.highs[second + lane])
    }

    proof lanes_start(pairing, lows, highs)
    loop {
      invariant pairing.is_partly_done(lows, highs, distance)

      proof lanes_go_on(pairing, lows, highs, u64(distance))
      for lane in 0..lane_count {
        shifted = Narrow { low: lows[lane], high: highs[lane] }.or_shifted(u64(distance))
        (lows[lane], highs[lane]) = (shifted.low, shifted.high)
      }

      distance *= 2
      if distance >= narrow.width or position.has(distance) { break }
    }

    proof lanes_end(pairing, lows, highs, distance)
    at = BatchSize(start + second - first - 1)
    tag = u16(first * tag_base + second)
    for lane in 0..lane_count { @lows[at + lane] = lows[lane] }
    for lane in 0..lane_count { @highs[at + lane] = highs[lane] }
    for lane in 0..lane_count { @tags[at + lane] = tag + u16(lane) }
  }
}

inline fn Batch.sift(edit self, memos: Memos) {
  claim @size == old @size and @lows == old @lows and @highs == old @highs and @tags == old @tags
  claim every index in 0..@size { @is_hashed(index) }

  for at in 0..@size by lane_count {
    var hashes = [u64(0); lane_count]
    for lane in 0..lane_count { hashes[lane] = fingerprint.of_narrow(@position(at + lane)) }
    for lane in 0..lane_count { @hashes[at + lane] = hashes[lane] }
    @passed[at / lane_count] = memos.may_have_each(hashes)
  }
}

// Lists those that passed the filter, and returns how many did.
inline fn Batch.fetch_suspects(edit self, memos: Memos) -> Int {
  claim self == Batch { ..old self, suspects: @suspects }
  claim 0 <= result <= room and every index in @suspects[..result] { index < @size }

  var count = 0
  for at in 0..@size by word_bits {
    var passed = @passed.load_le64(at / 8) & (full_word >> max(at + word_bits - @size, 0))
    while passed != 0 {
      invariant passed & ~(full_word >> max(at + word_bits - @size, 0)) == 0

      index = at + passed.trailing_zeros()
      memos.settled.prefetch(@position(index), @hashes[index])
      @suspects[count] = u16(index)
      count += 1
      passed &= passed - 1
    }
  }

  count
}
