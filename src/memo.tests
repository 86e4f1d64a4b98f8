import random
import ./amounts { Coin }

fn Memo.has(self, position: Position) -> Bool {
  memos = Memos { settled: self, fresh: self }
  hash = fingerprint.of(position.payable)
  memos.may_have(hash) and memos.has(position, hash)
}

test "it remembers what a Set does, as it grows" (seed: u8) {
  (first, second) = each((5, 7), (20, 21), (41, 43))
  start = Position.of([first, second])
  var memo = Memo.new(start), model = Set<List<u64>>(), rng = random.new(seed)
  for _ in 0..1500 {
    var position = copy start
    for _ in 0..2 { position.mint(1 + rng.below(100)) }
    expect memo.has(position) == model.has(position.payable)

    // A stranger that gets through the filter is still a stranger.
    memo.filter.add(fingerprint.of(position.payable))
    expect memo.has(position) == model.has(position.payable)

    memo.add(position)
    model.add(position.payable)
  }

  expect memo.position_count == model.size
}

test "positions with the same fingerprint are kept apart" {
  // An even weight loses the top bit of its word, which for these is the largest unpayable amount.
  (coins, largest) = each(([5, 33], 127), ([5, 49], 191))
  start = Position.of(coins.map(coin => Coin(coin)))
  var twin = copy start, memo = Memo.new(start)
  twin.mint(largest)
  expect fingerprint.of(twin.payable) == fingerprint.of(start.payable)

  memo.add(start)
  expect memo.has(start) and not memo.has(twin)
}

test "it takes in what several workers found, and counts each position once" {
  start = Position.of([41, 43])
  var settled = Memo.new(start), model = Set<List<u64>>(), added = List<Position>()
  var fresh = List.filled(3, settled.empty_copy())
  for first in 30..80 {
    for worker, edit memo in fresh {
      memo.clear()
      for second in 30 * worker + 1..30 * worker + 60 {
        position = start.after(first).after(second)
        memo.add(position)
        model.add(position.payable)
        added.push(position)
      }
    }

    settled.add_all(fresh)
    expect settled.position_count == model.size
  }

  expect model.size > initial_capacity and added.all(position => settled.has(position))
}
