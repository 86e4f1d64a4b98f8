// A stack of the refutations that were found along a line of narrow positions. Each is two moves
// that lose to each other, and it holds for as long as the lost position that they leave can pay
// every coin minted. Eight are tested at once, which is quicker than weeding out those that fail.
import ./moves { lane_count }
import ./narrow { Narrow }

type Block {
  move_lows: [u64; lane_count] = [0; lane_count],
  move_highs: [u64; lane_count] = [0; lane_count],
  lost_lows: [u64; lane_count] = [0; lane_count],
  lost_highs: [u64; lane_count] = [0; lane_count],
}

pub type Refutations { blocks: List<Block> = [Block {}], pub readonly size: Size = 0 }

pub fn Refutations.new() -> Refutations { Refutations {} }

pub inline fn Refutations.push(edit self, pair: Narrow, lost: Narrow) {
  edit block = @blocks[@size / lane_count]
  lane = @size % lane_count
  (block.move_lows[lane], block.move_highs[lane]) = (pair.low, pair.high)
  (block.lost_lows[lane], block.lost_highs[lane]) = (lost.low, lost.high)
  @size += 1
  if @size == @blocks.size * lane_count { @blocks.push(Block {}) }
}

pub inline fn Refutations.truncate(edit self, size: Size) {
  require size <= @size

  @size = size
}

// Returns the moves that are refuted in a position that follows all those on the line.
pub inline fn Refutations.refuted_in(self, position: Narrow) -> Narrow {
  var lows = [u64(0); lane_count], highs = [u64(0); lane_count], lanes_left: Int = @size
  for block in @blocks[..@size.ceil_div(lane_count)] {
    for lane in 0..lane_count {
      unpaid = (position.low & ~block.lost_lows[lane]) | (position.high & ~block.lost_highs[lane])
      holds = (unpaid == 0) & (lane < lanes_left)
      lows[lane] |= if holds { block.move_lows[lane] } else { 0 }
      highs[lane] |= if holds { block.move_highs[lane] } else { 0 }
    }

    lanes_left -= lane_count
  }

  var low: u64 = 0, high: u64 = 0
  for lane in 0..lane_count { low |= lows[lane] }
  for lane in 0..lane_count { high |= highs[lane] }
  Narrow { low, high }
}
