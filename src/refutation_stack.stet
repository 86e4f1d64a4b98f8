// The endgame's refutations, along its line of narrow positions. Each is two moves that lose to
// each other, as in refutation.stet, and it holds for as long as the lost position that they leave
// can pay every coin minted. Eight are tested at once, which is quicker than weeding out those that
// fail.
part proofs/refutation_stack

import ./amounts { contains }
import ./lanes { lane_count }
import ./narrow { Narrow }
import ./rules { follows }

type Block {
  move_lows: [u64; lane_count] = [0; lane_count],
  move_highs: [u64; lane_count] = [0; lane_count],
  lost_lows: [u64; lane_count] = [0; lane_count],
  lost_highs: [u64; lane_count] = [0; lane_count],
}

pub type RefutationStack { blocks: List<Block> = [Block {}], pub readonly size: Size = 0 }

pub spec data Entry { pair: Narrow, lost: Narrow }

// Says whether the entry's lost position can pay all that this one can.
pub spec fn Entry.holds_in(self, position: Narrow) -> Bool {
  follows(@lost.words(), position.words())
}

pub spec fn RefutationStack.entries(self) -> [Entry] {
  claim result.size == @size and every index, entry in result { entry == entry_in(@blocks, index) }

  range_list(0, @size).map(index => entry_in(@blocks, index))
}

pub fn RefutationStack.new() -> RefutationStack {
  claim result.size == 0

  RefutationStack {}
}

pub inline fn RefutationStack.push(edit self, pair: Narrow, lost: Narrow) {
  claim @entries() == (old self).entries() + [Entry { pair, lost }]

  edit block = @blocks[@size / lane_count]
  lane = @size % lane_count
  (block.move_lows[lane], block.move_highs[lane]) = (pair.low, pair.high)
  (block.lost_lows[lane], block.lost_highs[lane]) = (lost.low, lost.high)
  @size += 1
  if @size == @blocks.size * lane_count { @blocks.push(Block {}) }
}

pub inline fn RefutationStack.truncate(edit self, size: Size) {
  require size <= @size
  claim @entries() == (old self).entries()[..size]

  @size = size
}

// Returns the moves that are refuted in a position that follows all those on the line.
pub inline fn RefutationStack.refuted_in(self, position: Narrow) -> Narrow {
  claim every amount in 0..narrow.width {
    contains(result.words(), amount) == any entry in @entries() {
      entry.holds_in(position) and contains(entry.pair.words(), amount)
    }
  }

  var lows = [u64(0); lane_count], highs = [u64(0); lane_count], lanes_left: Int = @size
  for done, block in @blocks[..@size.ceil_div(lane_count)] {
    invariant lanes_left == @size - done * lane_count
    invariant every lane in 0..lane_count {
      Narrow { low: lows[lane], high: highs[lane] } == @refuted_by_lane(position, lane, done)
    }

    for lane in 0..lane_count {
      unpaid = (position.low & ~block.lost_lows[lane]) | (position.high & ~block.lost_highs[lane])
      holds = (unpaid == 0) & (lane < lanes_left)
      lows[lane] |= if holds { block.move_lows[lane] } else { 0 }
      highs[lane] |= if holds { block.move_highs[lane] } else { 0 }
    }

    lanes_left -= lane_count
  }

  var low: u64 = 0, high: u64 = 0
  for lane in 0..lane_count { low |= lows[lane] }
  for lane in 0..lane_count { high |= highs[lane] }
  proof lanes_are_joined(self, position, lows, highs, Narrow { low, high })
  Narrow { low, high }
}
