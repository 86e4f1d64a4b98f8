import random
import ./amounts { Coin }

fn Memo.has(self, position: Position) -> Bool {
  memos = Memos.of(self)
  hash = fingerprint.of(position.payable)
  memos.may_have(hash) and memos.has(position, hash)
}

test "it remembers what a Set does, as it grows" (seed: u8) {
  (first, second) = each((5, 7), (20, 21), (41, 43))
  start = Position.of([first, second])
  var memo = Memo.new(start), model = Set<List<u64>>(), rng = random.new(seed)
  for _ in 0..1500 {
    var position = copy start
    for _ in 0..2 { position.mint(1 + rng.below(100)) }
    expect memo.has(position) == model.has(position.payable)

    // A stranger that gets through the filter is still a stranger.
    memo.filter.add(fingerprint.of(position.payable))
    expect memo.has(position) == model.has(position.payable)

    memo.add(position)
    model.add(position.payable)
  }

  expect memo.position_count == model.size
}

test "positions with the same fingerprint are kept apart" {
  // An even weight loses the top bit of its word, which for these is the largest unpayable amount.
  (coins, largest) = each(([5, 33], 127), ([5, 49], 191))
  start = Position.of(coins.map(coin => Coin(coin)))
  var twin = copy start, memo = Memo.new(start)
  twin.mint(largest)
  expect fingerprint.of(twin.payable) == fingerprint.of(start.payable)

  memo.add(start)
  expect memo.has(start) and not memo.has(twin)
}

test "it takes in what several workers found, and counts each position once" {
  start = Position.of([41, 43])
  var settled = Memo.new(start), model = Set<List<u64>>(), added = List<Position>()
  var fresh = List.filled(3, settled.empty_copy())
  for first in 30..80 {
    for worker, edit memo in fresh {
      memo.clear()
      for second in 30 * worker + 1..30 * worker + 60 {
        position = start.after(first).after(second)
        memo.add(position)
        model.add(position.payable)
        added.push(position)
      }
    }

    settled.add_all(fresh)
    expect settled.position_count == model.size
  }

  expect model.size > initial_capacity and added.all(position => settled.has(position))
}

test "with another start, it has just its narrow positions, and takes new wide ones" {
  (first, second) = (Position.of([41, 43]), Position.of(each([41, 47], [20, 21], [200, 201])))
  var memo = Memo.new(first), added = List<Position>()
  for coin in 2..100 {
    added.push(first.after(coin).after(coin + 1))
    memo.add(added[added.size - 1])
  }

  var moved = memo.with_start(second)
  narrow_count = added.count(position => position.is_narrow())
  expect moved.position_count == narrow_count and 0 < narrow_count < added.size
  expect added.filter(position => position.is_narrow()).all(position => moved.has(position))

  expect not moved.has(second)
  moved.add(second)
  expect moved.has(second) and moved.position_count == narrow_count + 1
}
