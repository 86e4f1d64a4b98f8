part of wide_batch

spec fn Group.is_valid(self) -> Bool {
  1 <= @size <= lane_count and (@word_index > 0 or @shifts[0] >= 1) and every lane in 0..@size {
    @shifts[lane] < word_bits and every earlier in 0..lane { @shifts[earlier] < @shifts[lane] }
  }
}

// Says whether the moves are in order, and none is skipped.
spec fn are_open(moves: [Coin], skipped: [u64]) -> Bool {
  every index, move in moves {
    move >= 2
      and not contains(skipped, move)
      and every earlier in 0..index { moves[earlier] < move }
  }
}

spec fn outcome_word(outcomes: [u64], move_index: Int, word_index: Int) -> u64 {
  amounts.word_or_zero(outcomes, word_index * stride + move_index)
}

spec fn are_outcomes(outcomes: [u64], position: [u64], moves: [Coin]) -> Bool {
  every at, move in moves {
    every index in 0..position.size {
      outcome_word(outcomes, at, index) == closure(position, move)[index]
    }
  }
}

spec fn without_lowest(bits: u64, count: Int) -> u64 {
  decreases max(count, 0)
  claim result & ~bits == 0 and result.count_ones() >= bits.count_ones() - max(count, 0)

  if count <= 0 { return bits }
  rest = without_lowest(bits, count - 1)
  proof next_bit_is_higher(rest)
  rest & (rest -% 1)
}

proof fn next_bit_is_higher(bits: u64) {
  spec rest = bits & (bits -% 1)
  claim bits == 0 or rest.trailing_zeros() > bits.trailing_zeros()
  claim rest.count_ones() >= bits.count_ones() - 1
}

proof fn lowest_bit_is_set(some_bits: u64, bits: u64) {
  require some_bits != 0, some_bits & ~bits == 0
  claim has_bit(bits, some_bits.trailing_zeros())
}

proof fn place_is_unpacked(bits: u64, places: u64, lane: Int) {
  require bits != 0, 0 <= lane < lane_count, (places >> (8 * lane)) & 255 == bits.trailing_zeros()
  claim (places >> (8 * lane)) % word_bits == bits.trailing_zeros()
}

proof fn places_are_in_order(bits: u64, places: u64, shifts: Lanes) {
  require every lane in 0..lane_count {
    (places >> (8 * lane)) & 255 == without_lowest(bits, lane).trailing_zeros()
  }

  require every lane in 0..lane_count { shifts[lane] == (places >> (8 * lane)) % word_bits }

  spec count = min(lane_count, bits.count_ones())
  claim every lane in 0..count {
    has_bit(bits, shifts[lane]) and (lane == 0 or shifts[lane - 1] < shifts[lane])
  }

  prove every lane in 0..count {
    shifts[lane] == without_lowest(bits, lane).trailing_zeros() and without_lowest(bits, lane) != 0
  } by {
    place_is_unpacked(without_lowest(bits, lane), places, lane)
  }

  prove every lane in 0..count { has_bit(bits, shifts[lane]) } by {
    lowest_bit_is_set(without_lowest(bits, lane), bits)
  }

  prove every lane in 1..count { shifts[lane - 1] < shifts[lane] } by {
    next_bit_is_higher(without_lowest(bits, lane - 1))
  }
}

// The outcomes of eight moves side by side, with the position's own words up to `shared_count`.
spec fn outcome_lanes(outcomes: [u64], position: [u64], first: Int, shared_count: Int) -> [Lanes] {
  claim result.size == position.size
  claim every index in 0..position.size {
    every lane in 0..lane_count {
      result[index][lane]
        == if index < shared_count {
          position[index]
        } else {
          outcome_word(outcomes, first + lane, index)
        }
    }
  }

  range_list(0, position.size).map(index => if index < shared_count {
    [position[index]; lane_count]
  } else {
    outcome_vector(outcomes, first, index)
  })
}

spec fn outcome_vector(outcomes: [u64], first: Int, index: Int) -> Lanes {
  claim every lane in 0..lane_count { result[lane] == outcome_word(outcomes, first + lane, index) }

  var lanes = [u64(0); lane_count]
  for lane in 0..lane_count { lanes[lane] = outcome_word(outcomes, first + lane, index) }
  lanes
}

proof fn lanes_are_outcomes(
  outcomes: [u64],
  position: [u64],
  moves: [Coin],
  first: Int,
  shared_count: Int,
) {
  require are_outcomes(outcomes, position, moves), first >= 0, shared_count <= position.size
  require every later in first..moves.size { shared_count * word_bits <= moves[later] }

  spec starts = outcome_lanes(outcomes, position, first, shared_count)
  claim every later in first..min(first + lane_count, moves.size) {
    in_lane(starts, later - first) == closure(position, moves[later])
  } by {
    prove every index in 0..shared_count {
      closure(position, moves[later])[index] == position[index]
    } by {
      amounts.earlier_word_is_kept(position, moves[later], index)
    }
  }
}
