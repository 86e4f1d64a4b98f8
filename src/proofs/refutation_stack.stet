part of refutation_stack

spec fn entry_in(blocks: [Block], index: Int) -> Entry {
  block = if 0 <= index < blocks.size * lane_count { blocks[index / lane_count] } else { Block {} }
  lane = max(index, 0) % lane_count
  Entry {
    pair: Narrow { low: block.move_lows[lane], high: block.move_highs[lane] },
    lost: Narrow { low: block.lost_lows[lane], high: block.lost_highs[lane] },
  }
}

spec fn leaves_nothing_unpaid(lost: Narrow, position: Narrow) -> Bool {
  (position.low & ~lost.low) | (position.high & ~lost.high) == 0
}

proof fn unpaid_bits_are_amounts(lost: Narrow, position: Narrow) {
  claim leaves_nothing_unpaid(lost, position) == follows(lost.words(), position.words())

  both = lost.union(position)
  if follows(lost.words(), position.words()) { amounts.same_amounts(both.words(), lost.words()) }
}

// What one lane has gathered from the first `count` blocks.
spec fn RefutationStack.refuted_by_lane(self, position: Narrow, lane: Int, count: Int) -> Narrow {
  decreases max(count, 0)

  if count <= 0 { return Narrow { low: 0, high: 0 } }
  index = (count - 1) * lane_count + lane
  entry = entry_in(@blocks, index)
  earlier = @refuted_by_lane(position, lane, count - 1)
  if index < @size and leaves_nothing_unpaid(entry.lost, position) {
    earlier.union(entry.pair)
  } else {
    earlier
  }
}

spec fn RefutationStack.is_refuted_by(self, position: Narrow, index: Int, amount: Int) -> Bool {
  opaque

  0 <= index < @size
    and entry_in(@blocks, index).holds_in(position)
    and contains(entry_in(@blocks, index).pair.words(), amount)
}

proof fn lane_has_its_entries(
  stack: RefutationStack,
  position: Narrow,
  lane: Int,
  count: Int,
  amount: Int,
) {
  require 0 <= lane < lane_count, 0 <= amount < narrow.width, count >= 0
  decreases count
  claim contains(stack.refuted_by_lane(position, lane, count).words(), amount)
    == any index in 0..count * lane_count {
      index % lane_count == lane and stack.is_refuted_by(position, index, amount)
    }

  if count > 0 {
    index = (count - 1) * lane_count + lane
    lane_has_its_entries(stack, position, lane, count - 1, amount)
    unpaid_bits_are_amounts(entry_in(stack.blocks, index).lost, position)
    unfold stack.is_refuted_by(position, index, amount)
  }
}

spec fn joined(lanes: [u64; lane_count], count: Int) -> u64 {
  require 0 <= count <= lane_count
  claim every bit in 0..64 {
    has_bit(result, bit) == any lane in 0..count { has_bit(lanes[lane], bit) }
  }

  if count == 0 { 0 } else { joined(lanes, count - 1) | lanes[count - 1] }
}

proof fn lanes_are_joined(
  stack: RefutationStack,
  position: Narrow,
  lows: [u64; lane_count],
  highs: [u64; lane_count],
  refuted: Narrow,
) {
  spec count = stack.size.ceil_div(lane_count)

  require every lane in 0..lane_count {
    Narrow { low: lows[lane], high: highs[lane] } == stack.refuted_by_lane(position, lane, count)
  }

  require refuted == Narrow { low: joined(lows, lane_count), high: joined(highs, lane_count) }

  claim every amount in 0..narrow.width {
    contains(refuted.words(), amount) == any entry in stack.entries() {
      entry.holds_in(position) and contains(entry.pair.words(), amount)
    }
  } by {
    prove contains(refuted.words(), amount)
      == any lane in 0..lane_count { contains([lows[lane], highs[lane]], amount) }
    prove every lane in 0..lane_count {
      contains([lows[lane], highs[lane]], amount) == any index in 0..count * lane_count {
        index % lane_count == lane and stack.is_refuted_by(position, index, amount)
      }
    } by {
      lane_has_its_entries(stack, position, lane, count, amount)
    }

    prove every index in 0..stack.size {
      if stack.is_refuted_by(position, index, amount) {
        contains([lows[index % lane_count], highs[index % lane_count]], amount)
      }
    }

    prove every index, entry in stack.entries() {
      stack.is_refuted_by(position, index, amount)
        == (entry.holds_in(position) and contains(entry.pair.words(), amount))
    }
  }
}
