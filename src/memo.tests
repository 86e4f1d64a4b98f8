import random

test "it remembers what a Map does, as it grows" (seed: u8) {
  (first, second) = each((5, 7), (20, 21), (41, 43))
  start = Position.of([first, second])
  var memo = Memo.new(start), model = Map<List<u64>, Verdict>(), rng = random.new(seed)
  for _ in 0..1500 {
    var position = copy start
    for _ in 0..2 { position.mint(1 + rng.below(100)) }
    expect memo.get(position) == model.get(position.payable)

    // The largest unpayable amount needs every bit that a verdict has.
    verdicts: List<Verdict> = [:loses, :wins_by(2), :wins_by(first * second - first - second)]
    verdict = verdicts[rng.below(3)]
    memo.put(position, verdict)
    model[position.payable] = verdict
  }

  expect memo.position_count() == model.size
}

test "keys with one hash are kept apart by any limb, and wrap around the last slot" {
  var shard = Shard.new(4, 2)
  for slot in [[u32(0x11), 5], [u32(0x21), 5], [u32(0x11), 6], [u32(0x12), 5]] {
    shard.store(slot, u64.max_value(), 0xf)
  }

  expect shard.limbs == [0x21, 5, 0x11, 6, 0, 0, 0x12, 5]
}
