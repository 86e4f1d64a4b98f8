part of moves

spec fn are_open(coins: [u64], skipped: Narrow) -> Bool {
  every index, coin in coins {
    coin < narrow.width
      and not contains(skipped.words(), coin)
      and every earlier in 0..index { coins[earlier] < coin }
  }
}

spec fn Moves.is_closed(self, index: Int, position: Narrow) -> Bool {
  0 <= index < room and @outcome(index).words() == closure(position.words(), @coins[index])
}

// There's a coin for each lane that's in use.
spec fn are_partly_closed(
  lows: [u64],
  highs: [u64],
  start: Narrow,
  coins: [u64],
  distances: [u64],
) -> Bool {
  coins.size <= lows.size == highs.size
    and distances.size == lows.size
    and every lane in 0..coins.size {
      is_partly_closed([lows[lane], highs[lane]], start.words(), coins[lane], distances[lane])
    }
}

proof fn lanes_double(lows: [u64], highs: [u64], start: Narrow, coins: [u64], distances: [u64]) {
  require are_partly_closed(lows, highs, start, coins, distances)
  claim every lane in 0..coins.size {
    next = Narrow { low: lows[lane], high: highs[lane] }.or_shifted(distances[lane])
    is_partly_closed(next.words(), start.words(), coins[lane], 2 * distances[lane])
  } by {
    narrow.doubling(
      Narrow { low: lows[lane], high: highs[lane] },
      start,
      coins[lane],
      distances[lane],
    )
  }
}

proof fn lanes_are_closed(
  lows: [u64],
  highs: [u64],
  start: Narrow,
  coins: [u64],
  distances: [u64],
) {
  require are_partly_closed(lows, highs, start, coins, distances)
  require every lane in 0..coins.size { distances[lane] > start.largest_missing() }
  claim every lane in 0..coins.size {
    [lows[lane], highs[lane]] == closure(start.words(), coins[lane])
  } by {
    amounts.doubling_ends([lows[lane], highs[lane]], start.words(), coins[lane], distances[lane])
  }
}
