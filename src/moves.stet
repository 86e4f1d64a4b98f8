// Some moves of a narrow position, and where each leads. They're laid out for vector code, which
// closes eight positions at once, one in each lane.
part proofs/moves

import ./amounts { closure, contains, is_partly_closed, word_bits }
import ./lanes { lane_count }
import ./narrow { Amount, Narrow }

// The last vector may reach past the last move.
const room = narrow.width + lane_count

pub type MoveCount = Int where 0 <= it <= narrow.width

pub type Moves {
  pub readonly coins: [u64; room] = [0; room],
  pub readonly lows: [u64; room] = [0; room],
  pub readonly highs: [u64; room] = [0; room],
  pub readonly size: MoveCount = 0,
}

pub fn Moves.new() -> Moves { Moves {} }

pub inline fn Moves.coin(self, index: Int) -> Amount { Amount(Int(@coins[index])) }

pub inline fn Moves.outcome(self, index: Int) -> Narrow {
  Narrow { low: @lows[index], high: @highs[index] }
}

// Says whether they're in order, none is skipped, and each outcome is just where its coin leads.
pub spec fn Moves.are_from(self, position: Narrow, skipped: Narrow) -> Bool {
  are_open(@coins[..@size], skipped) and every index in 0..@size { @is_closed(index, position) }
}

// Lists the amounts that aren't skipped, from the smallest. All that are payable have to be.
pub inline fn Moves.list(edit self, position: Narrow, skipped: Narrow) {
  proved require contains(skipped.words(), 0)
  claim @are_from(position, skipped)

  var size: MoveCount = 0
  for index, word in [skipped.low, skipped.high] {
    var open = ~word
    while open != 0 {
      invariant open & word == 0 and are_open(@coins[..size], skipped)
      invariant every coin in @coins[..size] { coin < index * word_bits + open.trailing_zeros() }

      prove (open & (open - 1)).trailing_zeros() > open.trailing_zeros()
      @coins[size] = u64(index * word_bits + open.trailing_zeros())
      size += 1
      open &= open - 1
    }
  }

  @size = size
  largest = position.largest_missing()
  for first in 0..size by lane_count {
    invariant every index in 0..min(first, size) { @is_closed(index, position) }

    @close_lanes(first, position, largest)
  }
}

inline fn Moves.close_lanes(edit self, first: MoveCount, position: Narrow, largest_missing: Int) {
  proved require first < @size,
    every index in first..@size { 1 <= @coins[first] <= @coins[index] < narrow.width }
  proved require largest_missing == position.largest_missing()
  claim @coins == old @coins and @size == old @size
  claim every index in 0..first { @outcome(index) == (old self).outcome(index) }
  claim every index in first..min(first + lane_count, @size) { @is_closed(index, position) }

  var lows = [position.low; lane_count], highs = [position.high; lane_count]
  var distances = [u64(0); lane_count], shortest: Int = @coin(first)
  for lane in 0..lane_count { distances[lane] = @coins[first + lane] }
  spec coins = @coins[first..min(first + lane_count, @size)]
  while shortest <= largest_missing {
    invariant shortest >= 1 and are_partly_closed(lows, highs, position, coins, distances)
    invariant every lane in 0..coins.size { shortest <= distances[lane] <= narrow.width * shortest }

    proof lanes_double(lows, highs, position, coins, distances)
    for lane in 0..lane_count {
      shifted = Narrow { low: lows[lane], high: highs[lane] }.or_shifted(distances[lane])
      (lows[lane], highs[lane]) = (shifted.low, shifted.high)
      distances[lane] = distances[lane] <<% 1
    }

    shortest *= 2
  }

  proof lanes_are_closed(lows, highs, position, coins, distances)
  for lane in 0..lane_count { @lows[first + lane] = lows[lane] }
  for lane in 0..lane_count { @highs[first + lane] = highs[lane] }
}
