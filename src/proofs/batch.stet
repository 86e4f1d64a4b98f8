// Why each position in a batch is just what its two moves leave.
part of batch

pub spec fn can_pair(position: Narrow, moves: Moves) -> Bool {
  is_position(position.words()) and every index in 0..moves.size {
    1 <= moves.coins[index] < narrow.width
      and moves.outcome(index).words() == closure(position.words(), moves.coins[index])
  }
}

spec fn Batch.is_tagged(self, moves: Moves, index: Int) -> Bool {
  0 <= index < room
    and is_pair(moves, @tags[index] / tag_base, @tags[index] % tag_base, @position(index))
}

spec fn Batch.has_pairs(self, moves: Moves, count: Int) -> Bool {
  every index in 0..count { @is_tagged(moves, index) }
}

spec fn Batch.is_hashed(self, index: Int) -> Bool {
  0 <= index < room and @hashes[index] == fingerprint.of_narrow(@position(index))
}

// Adding any of the position's amounts to one of the set's gives another of the set's. So a shift
// by such an amount adds nothing, and the doubling can stop there.
spec fn absorbs(set: [u64], position: [u64]) -> Bool {
  every total in 0..narrow.width {
    every amount in 0..=total {
      if contains(position, amount) and contains(set, total - amount) { contains(set, total) }
    }
  }
}

spec fn is_partly_paired(
  partial: Narrow,
  position: Narrow,
  outcome: Narrow,
  coin: Int,
  distance: Int,
) -> Bool {
  opaque

  is_partly_closed(partial.words(), outcome.words(), coin, distance)
    and absorbs(partial.words(), position.words())
}

proof fn pairing_starts(position: Narrow, outcome: Narrow, move: Int, coin: Int) {
  require is_position(position.words()), move >= 1, coin >= 1
  require outcome.words() == closure(position.words(), move)
  claim is_partly_paired(outcome, position, outcome, coin, coin)

  rules.closure_is_position(position.words(), move)
  prove every total in 0..narrow.width {
    every amount in 0..=total {
      if contains(position.words(), amount) and contains(outcome.words(), total - amount) {
        contains(outcome.words(), total)
      }
    }
  } by {
    rules.has_sum(outcome.words(), amount, total - amount)
  }
}

proof fn shift_still_absorbs(set: [u64], before: [u64], position: [u64], distance: Int) {
  require set.size == narrow.word_count,
    absorbs(before, position),
    amounts.is_or_shifted(set, before, distance)
  claim absorbs(set, position)
}

proof fn pairing_goes_on(
  partial: Narrow,
  position: Narrow,
  outcome: Narrow,
  coin: Int,
  distance: u64,
) {
  require is_partly_paired(partial, position, outcome, coin, distance)
  claim is_partly_paired(partial.or_shifted(distance), position, outcome, coin, 2 * distance)

  next = partial.or_shifted(distance)
  unfold is_partly_paired(partial, position, outcome, coin, distance)
  amounts.words_are_or_shifted(next.words(), partial.words(), distance)
  shift_still_absorbs(next.words(), partial.words(), position.words(), distance)
}

proof fn absorbed_amount_is_there(
  set: [u64],
  position: [u64],
  start: [u64],
  coin: Int,
  distance: Int,
  amount: Int,
) {
  require is_partly_closed(set, start, coin, distance),
    absorbs(set, position),
    contains(position, distance)
  require set.size == narrow.word_count, amount < narrow.width
  decreases max(amount + 1, 0)
  claim contains(set, amount) == amounts.reaches(start, coin, amount)

  if amount >= 0 {
    absorbed_amount_is_there(set, position, start, coin, distance, amount - distance)
  }
}

proof fn pairing_ends(
  partial: Narrow,
  position: Narrow,
  outcome: Narrow,
  coin: Int,
  distance: Int,
) {
  require is_partly_paired(partial, position, outcome, coin, distance),
    contains(position.words(), distance)
  claim partial.words() == closure(outcome.words(), coin)

  prove every amount in 0..narrow.width {
    contains(partial.words(), amount) == amounts.reaches(outcome.words(), coin, amount)
  } by {
    absorbed_amount_is_there(
      partial.words(),
      position.words(),
      outcome.words(),
      coin,
      distance,
      amount,
    )
  }

  amounts.same_amounts(partial.words(), closure(outcome.words(), coin))
}

// The move at `first`, with a later move in each lane, from the one at `second`.
spec data Pairing { position: Narrow, moves: Moves, first: Int, second: Int }

spec fn Pairing.is_valid(self) -> Bool {
  can_pair(@position, @moves) and 0 <= @first < @second < @moves.size
}

spec fn Pairing.lanes_in_use(self) -> Int { min(lane_count, @moves.size - @second) }

spec fn Pairing.has_partial(self, lane: Int, partial: Narrow, distance: Int) -> Bool {
  0 <= @first < @second + lane < @moves.size
    and is_partly_paired(
      partial,
      @position,
      @moves.outcome(@second + lane),
      @moves.coins[@first],
      distance,
    )
}

spec fn Pairing.is_partly_done(
  self,
  lows: [u64; lane_count],
  highs: [u64; lane_count],
  distance: Int,
) -> Bool {
  every lane in 0..@lanes_in_use() {
    @has_partial(lane, Narrow { low: lows[lane], high: highs[lane] }, distance)
  }
}

proof fn lanes_start(pairing: Pairing, lows: [u64; lane_count], highs: [u64; lane_count]) {
  spec moves = pairing.moves

  require pairing.is_valid()
  require every lane in 0..pairing.lanes_in_use() {
    Narrow { low: lows[lane], high: highs[lane] } == moves.outcome(pairing.second + lane)
  }

  claim pairing.is_partly_done(lows, highs, moves.coins[pairing.first])

  coin = moves.coins[pairing.first]
  prove every lane in 0..pairing.lanes_in_use() {
    pairing.has_partial(lane, moves.outcome(pairing.second + lane), coin)
  } by {
    later = pairing.second + lane
    pairing_starts(pairing.position, moves.outcome(later), moves.coins[later], coin)
  }
}

proof fn lanes_go_on(
  pairing: Pairing,
  lows: [u64; lane_count],
  highs: [u64; lane_count],
  distance: u64,
) {
  require pairing.is_partly_done(lows, highs, distance)
  claim every lane in 0..pairing.lanes_in_use() {
    pairing.has_partial(
      lane,
      Narrow { low: lows[lane], high: highs[lane] }.or_shifted(distance),
      2 * distance,
    )
  } by {
    partial = Narrow { low: lows[lane], high: highs[lane] }
    outcome = pairing.moves.outcome(pairing.second + lane)
    pairing_goes_on(
      partial,
      pairing.position,
      outcome,
      pairing.moves.coins[pairing.first],
      distance,
    )
  }
}

proof fn lanes_end(
  pairing: Pairing,
  lows: [u64; lane_count],
  highs: [u64; lane_count],
  distance: Int,
) {
  require pairing.is_partly_done(lows, highs, distance),
    contains(pairing.position.words(), distance)
  claim every lane in 0..pairing.lanes_in_use() {
    is_pair(pairing.moves, pairing.first, pairing.second + lane, Narrow {
      low: lows[lane],
      high: highs[lane],
    })
  } by {
    partial = Narrow { low: lows[lane], high: highs[lane] }
    outcome = pairing.moves.outcome(pairing.second + lane)
    pairing_ends(partial, pairing.position, outcome, pairing.moves.coins[pairing.first], distance)
  }
}
