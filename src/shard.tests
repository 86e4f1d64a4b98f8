import random

test "it holds what a Set does, as it grows" (seed: u8) {
  tail_bytes = each(0, 1, 3, 8, 12)
  var shard = Shard.new(tail_bytes), model = Set<(u64, List<u8>)>(), rng = random.new(seed)
  for _ in 0..400 {
    fingerprint = u64(1 + rng.below(200)) *% 0x9e37_79b9_7f4a_7c15
    var tail = List.filled(tail_bytes, u8(1))
    if tail_bytes > 0 { tail[rng.below(tail_bytes)] = 255 }

    is_known = model.has((fingerprint, tail))
    expect shard.has(fingerprint, tail) == is_known
    if tail_bytes <= max_short_tail_bytes {
      expect shard.has_short(fingerprint, (tail + List.filled(8, u8(0))).load_le64(0)) == is_known
    }

    expect shard.add(fingerprint, tail) != is_known
    model.add((fingerprint, tail))
  }

  var listed = Set<(u64, List<u8>)>()
  for slot in 0..shard.slot_count() {
    if shard.fingerprint_in(slot) is some(fingerprint) {
      listed.add((fingerprint, copy shard.tail_in(slot)))
    }
  }

  expect listed == model and shard.size == model.size
}

test "keys with one fingerprint are kept apart by their tails, at either end of the table" {
  fingerprint = each(1, u64.max_value())
  var shard = Shard.new(1)
  for tail in 1..100 { expect shard.add(fingerprint, [u8(tail)]) }
  for tail in 1..200 {
    expect shard.has_short(fingerprint, u64(tail)) == (tail < 100)
  }
}
