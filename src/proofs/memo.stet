// Why no position is lost, or mistaken for another.
part of memo

spec fn is_narrow_set(words: [u64]) -> Bool {
  opaque

  every amount in narrow.width..words.size * amounts.word_bits { contains(words, amount) }
}

spec fn has_key_in(layout: Layout, words: [u64]) -> Bool {
  is_position(words) and (is_narrow_set(words) or follows(words, layout.start))
}

spec fn narrowed(words: [u64]) -> Narrow {
  Narrow {
    low: if words.size > 0 { words[0] } else { amounts.full_word },
    high: if words.size > 1 { words[1] } else { amounts.full_word },
  }
}

spec fn key_of(layout: Layout, words: [u64]) -> Key {
  opaque

  claim result.fingerprint == fingerprint.hash(words) and result.fingerprint != 0

  tail = if is_narrow_set(words) {
    shard.short_tail(~narrowed(words).high, tail_bytes_of(narrowed(words)))
  } else {
    layout.packed(words, packed_bytes(layout))
  }

  Key { fingerprint: fingerprint.hash(words), tail }
}

spec fn index_of(key: Key) -> Int {
  min(key.tail.size, min_packed_bytes) * shards_per_tail_size
    + Int((key.fingerprint >> 16) % shards_per_tail_size)
}

pub spec fn Memo.holds_key(self, key: Key) -> Bool { @shards[index_of(key)].holds(key) }

spec fn Memo.adds_key(self, earlier: Memo, added: Key) -> Bool {
  every key: Key { @holds_key(key) == (key == added or earlier.holds_key(key)) }
}

// Each shard is for the size of tail that its index says.
spec fn are_laid_out(shards: [Shard], layout: Layout) -> Bool {
  shards.size == (min_packed_bytes + 1) * shards_per_tail_size and every index, shard in shards {
    shard.slot_bytes - 8
      == if index / shards_per_tail_size < min_packed_bytes {
        index / shards_per_tail_size
      } else {
        packed_bytes(layout)
      }
  }
}

spec fn is_passed_by(shard: Shard, filter: Filter) -> Bool {
  every key: Key {
    if shard.holds(key) { filter.passes(key.fingerprint) }
  }
}

spec fn is_listed_in(shard: Shard, hashes: [u64]) -> Bool {
  every key: Key {
    if shard.holds(key) { hashes.has(key.fingerprint) }
  }
}

// The shard has its earlier keys, and those at this index in the first `count` memos.
spec fn is_merged(shard: Shard, earlier: Shard, others: [Memo], count: Int, index: Int) -> Bool {
  shard.slot_bytes == earlier.slot_bytes and every key: Key {
    shard.holds(key)
      == (earlier.holds(key) or any done in 0..min(count, others.size) {
        0 <= index < others[done].shards.size and others[done].shards[index].holds(key)
      })
  }
}

spec fn are_merged(shards: [Shard], earlier: [Shard], others: [Memo], count: Int) -> Bool {
  shards.size == earlier.size and every index, shard in shards {
    if index < count {
      is_merged(shard, earlier[index], others, others.size, index)
    } else {
      shard == earlier[index]
    }
  }
}

proof fn merged_shards_pass(
  shards: [Shard],
  earlier: [Shard],
  others: [Memo],
  hashes: [u64],
  filter: Filter,
) {
  require are_merged(shards, earlier, others, shards.size),
    every shard in earlier { is_passed_by(shard, filter) }
  require every other in others {
    every shard in other.shards { is_listed_in(shard, hashes) }
  }

  require every hash in hashes { filter.passes(hash) }
  claim every shard in shards { is_passed_by(shard, filter) }
}

proof fn narrow_key(layout: Layout, position: Narrow) {
  spec size = tail_bytes_of(position)
  claim is_narrow_set(position.words())
    and size <= max_short_tail_bytes
    and ~position.high & ~shard.mask_for(size) == 0
  claim key_of(layout, position.words()).tail == shard.short_tail(~position.high, size)
}

proof fn narrowing_keeps_amounts(words: [u64]) {
  require is_narrow_set(words)
  claim is_same_set(narrowed(words).words(), words)
}

proof fn same_set_is_narrow(a: [u64], b: [u64]) {
  require is_same_set(a, b), is_narrow_set(a)
  claim is_narrow_set(b) and narrowed(a) == narrowed(b)

  rules.same_set_has_same_word(a, b, 0)
}

proof fn position_key(layout: Layout, position: Position) {
  spec words = position.payable
  claim is_narrow_set(words) == position.is_narrow()
  claim if position.is_narrow() {
    key_of(layout, words) == key_of(layout, Narrow.of(words).words())
  } else {
    key_of(layout, words).tail == layout.packed(words, packed_bytes(layout))
  }

  unfold key_of(layout, words)
  if position.is_narrow() {
    fingerprint.same_set_has_same_hash(Narrow.of(words).words(), words)
  } else {
    // A position's last word is never full, so a wide one lacks an amount past a narrow one's end.
    prove position.largest_unpayable() is some(largest) and largest >= narrow.width
  }
}

// Two positions have the same key exactly if they have the same amounts.
pub proof fn key_loses_nothing(layout: Layout, a: [u64], b: [u64]) {
  require has_key_in(layout, a), has_key_in(layout, b)
  claim (key_of(layout, a) == key_of(layout, b)) == is_same_set(a, b)

  if is_same_set(a, b) {
    fingerprint.same_set_has_same_hash(a, b)
    if is_narrow_set(a) { same_set_is_narrow(a, b) }
  }

  if is_narrow_set(a) and is_narrow_set(b) {
    if key_of(layout, a) == key_of(layout, b) { narrow_key_loses_nothing(layout, a, b) }
  } else if not is_narrow_set(a) and not is_narrow_set(b) {
    packing.packing_loses_nothing(layout, a, b, packed_bytes(layout))
  }
}

proof fn narrow_key_loses_nothing(layout: Layout, a: [u64], b: [u64]) {
  require is_position(a),
    is_position(b),
    is_narrow_set(a),
    is_narrow_set(b),
    key_of(layout, a) == key_of(layout, b)
  claim is_same_set(a, b)

  (first, second) = (narrowed(a), narrowed(b))
  unfold key_of(layout, a)
  unfold key_of(layout, b)
  narrow_key(layout, first)
  narrow_key(layout, second)
  prove tail_bytes_of(first) == tail_bytes_of(second)
  shard.short_tail_loses_nothing(~first.high, ~second.high, tail_bytes_of(first))
  narrowing_keeps_amounts(a)
  narrowing_keeps_amounts(b)
  fingerprint.same_set_has_same_hash(first.words(), a)
  fingerprint.same_set_has_same_hash(second.words(), b)
  rules.has_zero(a)
  rules.has_zero(b)
  fingerprint.stands_for_first_word(first, second)
  rules.same_set_is_transitive(a, first.words(), b)
}

proof fn one_key_is_one_position(memo: Memo, earlier: Memo, added: [u64]) {
  require memo.layout == earlier.layout,
    memo.can_hold(added),
    memo.adds_key(earlier, key_of(memo.layout, added))
  claim memo.adds_just(earlier, added)

  prove every words: List<u64> {
    if memo.can_hold(words) {
      (key_of(memo.layout, words) == key_of(memo.layout, added)) == is_same_set(words, added)
    }
  } by {
    key_loses_nothing(memo.layout, words, added)
  }
}

proof fn lost_position_is_sound(memo: Memo, earlier: Memo, added: [u64]) {
  require memo.layout == earlier.layout,
    earlier.is_sound(),
    memo.adds_just(earlier, added),
    not is_won(added)
  claim memo.is_sound()

  prove every words: List<u64> {
    if is_same_set(words, added) { not is_won(words) }
  } by {
    rules.same_set_has_same_verdict(words, added)
  }
}

pub proof fn found_position_is_lost(memos: Memos, position: Narrow) {
  require memos.are_sound(), is_position(position.words()), memos.hold(position.words())
  claim not is_won(position.words())
}

pub proof fn found_wide_position_is_lost(memos: Memos, position: Position, earlier: [u64]) {
  require memos.cover(earlier), follows(position.payable, earlier), memos.hold(position.payable)
  claim not is_won(position.payable)

  rules.follows_is_transitive(position.payable, earlier, memos.settled.layout.start)
}
