// The slots as a list of keys, and why a probe finds just those that were added.
part of shard

spec fn key_at(slots: [u8], slot_bytes: Int, at: Int) -> Key {
  if slot_bytes < fingerprint_bytes or at < 0 or at + slot_bytes > slots.size {
    return Key { fingerprint: empty, tail: [] }
  }

  Key {
    fingerprint: u64(little_endian(slots[at..at + fingerprint_bytes])),
    tail: slots[at + fingerprint_bytes..at + slot_bytes],
  }
}

spec fn key_in(slots: [u8], slot_bytes: Int, slot: Int) -> Key {
  opaque

  key_at(slots, slot_bytes, slot * slot_bytes)
}

spec fn keys_in(slots: [u8], slot_bytes: Int) -> [Key] {
  opaque

  require slot_bytes >= 1
  claim result.size == slots.size / slot_bytes
    and every slot, key in result { key == key_in(slots, slot_bytes, slot) }

  range_list(0, slots.size / slot_bytes).map(slot => key_in(slots, slot_bytes, slot))
}

spec fn Shard.is_slot(self, at: Int) -> Bool { at >= 0 and at % @slot_bytes == 0 }

proof fn read_slot(slots: [u8], slot_bytes: Int, slot: Int) {
  require slot_bytes >= fingerprint_bytes, 0 <= slot < slots.size / slot_bytes

  spec at = slot * slot_bytes
  claim 0 <= at and at + slot_bytes <= slots.size
  claim keys_in(slots, slot_bytes)[slot].fingerprint == slots.load_le64(at)
  claim keys_in(slots, slot_bytes)[slot].tail == slots[at + fingerprint_bytes..at + slot_bytes]
}

proof fn next_slot(shard: Shard, at: Int) {
  require shard.is_slot(at), at < shard.slots.size

  spec slot = at / shard.slot_bytes
  claim shard.is_slot(at + shard.slot_bytes)
    and (at + shard.slot_bytes) / shard.slot_bytes == slot + 1
  claim 0 <= slot < shard.keys().size and at + shard.slot_bytes <= shard.slots.size
  claim shard.keys()[slot].fingerprint == shard.slots.load_le64(at)
  claim shard.keys()[slot].tail == shard.slots[at + fingerprint_bytes..at + shard.slot_bytes]

  read_slot(shard.slots, shard.slot_bytes, slot)
}

proof fn clear_slots_are_empty(slots: [u8], slot_bytes: Int, count: Int) {
  require slot_bytes >= fingerprint_bytes,
    slots.size == count * slot_bytes,
    every byte in slots { byte == 0 }
  claim slots.size % slot_bytes == 0
    and every key in keys_in(slots, slot_bytes) { key.fingerprint == empty }
}

spec fn is_padded_from(keys: [Key], shorter: [Key]) -> Bool {
  keys.size >= shorter.size and every slot, key in keys {
    if slot < shorter.size { key == shorter[slot] } else { key.fingerprint == empty }
  }
}

proof fn added_slots_are_empty(slots: [u8], before: [u8], slot_bytes: Int) {
  require slot_bytes >= fingerprint_bytes, before.size % slot_bytes == 0, before.size <= slots.size
  require every at, byte in slots {
    byte == if at < before.size { before[at] } else { 0 }
  }

  claim is_padded_from(keys_in(slots, slot_bytes), keys_in(before, slot_bytes))

  count = before.size / slot_bytes
  quotient_bound(slots.size, slot_bytes, count)
  prove every slot in 0..count {
    key_in(slots, slot_bytes, slot) == key_in(before, slot_bytes, slot)
  }
}

proof fn slot_is_stored(slots: [u8], before: [u8], slot_bytes: Int, stored: Int, key: Key) {
  spec start = stored * slot_bytes

  require slot_bytes >= fingerprint_bytes,
    slots.size == before.size,
    stored >= 0,
    0 <= start <= slots.size - slot_bytes
  require slots.load_le64(start) == key.fingerprint,
    slots[start + fingerprint_bytes..start + slot_bytes] == key.tail
  require every at, byte in slots { start <= at < start + slot_bytes or byte == before[at] }

  claim every slot, found in keys_in(slots, slot_bytes) {
    found == if slot == stored { key } else { keys_in(before, slot_bytes)[slot] }
  }
}

pub spec fn mask_for(tail_bytes: Int) -> u64 {
  if 0 <= tail_bytes < 8 { (u64(1) << (8 * tail_bytes)) - 1 } else { u64.max_value() }
}

pub spec fn short_tail(tail: u64, size: Int) -> [u8] { tail.le_bytes()[..max(0, min(size, 8))] }

pub proof fn short_tail_loses_nothing(a: u64, b: u64, size: Int) {
  require 0 <= size <= 8
  claim (short_tail(a, size) == short_tail(b, size)) == (a & mask_for(size) == b & mask_for(size))

  prove (a & mask_for(size) == b & mask_for(size)) == (every index in 0..8 {
    index >= size or u8.wrap(a >> (8 * index)) == u8.wrap(b >> (8 * index))
  }) by bits
}

proof fn short_tail_is_compared(slots: [u8], at: Int, tail: u64, size: Int) {
  require 0 <= size <= 8, 0 <= at <= slots.size - 8, tail & ~mask_for(size) == 0
  claim (slots.load_le64(at) & mask_for(size) == tail)
    == (slots[at..at + size] == short_tail(tail, size))

  word = slots.load_le64(at)
  short_tail_loses_nothing(word, tail, size)

  prove short_tail(word, size) == slots[at..at + size]
}

spec fn home_slot(fingerprint: u64, home_count: Int) -> Int {
  opaque

  require home_count >= 0
  claim result >= 0

  (u64.max_value() - fingerprint) * home_count / (1 << 64)
}

proof fn larger_is_at_home_sooner(a: u64, b: u64, home_count: Int) {
  require home_count >= 0, a >= b

  about home_slot(a, home_count), home_slot(b, home_count)
  claim home_slot(a, home_count) <= home_slot(b, home_count)
}

// The keys go from the largest fingerprint down, and no empty slot lies between one and its home.
spec fn is_ordered(keys: [Key], home_count: Size) -> Bool {
  every slot, key in keys {
    key.fingerprint == empty
      or home_slot(key.fingerprint, home_count) <= slot and every earlier in 0..slot {
        keys[earlier].fingerprint >= key.fingerprint
          or keys[earlier].fingerprint == empty and earlier < home_slot(key.fingerprint, home_count)
      }
  }
}

// A probe has passed only larger fingerprints, from its home up to the slot.
spec fn are_passed(keys: [Key], home_count: Size, fingerprint: u64, slot: Int) -> Bool {
  home_slot(fingerprint, home_count) <= slot
    and every earlier in home_slot(fingerprint, home_count)..slot {
      earlier < keys.size and keys[earlier].fingerprint > fingerprint
    }
}

spec fn is_place(keys: [Key], home_count: Size, fingerprint: u64, slot: Int) -> Bool {
  are_passed(keys, home_count, fingerprint, slot)
    and slot < keys.size
    and keys[slot].fingerprint <= fingerprint
}

spec fn Shard.is_absent_before(self, key: Key, at: Int) -> Bool {
  spec slot = at / @slot_bytes
  @is_slot(at)
    and home_slot(key.fingerprint, @home_count) <= slot <= @keys().size
    and (slot == @keys().size or @keys()[slot].fingerprint <= key.fingerprint)
    and every earlier in 0..slot { @keys()[earlier] != key }
}

// A probe finds the key in this slot, or goes on to the next, or has seen all that could have it.
proof fn probe(shard: Shard, key: Key, at: Int) {
  require 0 <= at <= shard.slots.size - fingerprint_bytes
  claim if key.fingerprint != empty and shard.is_absent_before(key, at) {
    at + shard.slot_bytes <= shard.slots.size
      and if shard.slots.load_le64(at) != key.fingerprint {
        not shard.holds(key)
      } else if shard.slots[at + fingerprint_bytes..at + shard.slot_bytes] == key.tail {
        shard.holds(key)
      } else {
        shard.is_absent_before(key, at + shard.slot_bytes)
      }
  }
}

proof fn insertion_keeps_order(
  keys: [Key],
  roomy: [Key],
  before: [Key],
  home_count: Size,
  added: Key,
  place: Int,
  free: Int,
) {
  require is_ordered(before, home_count), is_padded_from(roomy, before), added.fingerprint != empty
  require is_place(before, home_count, added.fingerprint, place),
    place <= free < before.size,
    before[free].fingerprint == empty
  require every slot in place..free { before[slot].fingerprint != empty }
  require keys.size == roomy.size,
    every slot, key in keys {
      key
        == if slot == place {
          added
        } else if place < slot <= free {
          roomy[slot - 1]
        } else {
          roomy[slot]
        }
    }

  claim is_ordered(keys, home_count)
  claim every key: Key {
    key.fingerprint == empty or keys.has(key) == (key == added or before.has(key))
  }
}

// Says whether the key is in one of the first `count` slots.
spec fn is_among(key: Key, keys: [Key], count: Int) -> Bool {
  key.fingerprint != empty and any slot in 0..min(count, keys.size) { keys[slot] == key }
}

// The first `count` slots of the source have been copied to those before `free`.
spec fn is_copied(keys: [Key], free: Int, source: [Key], count: Int) -> Bool {
  0 <= free <= keys.size
    and count >= 0
    and (every slot in free..keys.size { keys[slot].fingerprint == empty })
    and (every key: Key {
      is_among(key, keys, keys.size) == is_among(key, source, count)
    })
    and (free == 0
      or keys[free - 1].fingerprint != empty and every later in count..source.size {
        source[later].fingerprint <= keys[free - 1].fingerprint
      })
}

proof fn copying_keeps_order(
  keys: [Key],
  roomy: [Key],
  before: [Key],
  home_count: Size,
  free: Int,
  source: [Key],
  count: Int,
) {
  require 0 <= count < source.size, source[count].fingerprint != empty
  require every later in count..source.size {
    source[later].fingerprint <= source[count].fingerprint
  }

  spec place = max(free, home_slot(source[count].fingerprint, home_count))

  require is_ordered(before, home_count),
    is_copied(before, free, source, count),
    is_padded_from(roomy, before)
  require place < keys.size == roomy.size,
    every slot, key in keys {
      key == if slot == place { source[count] } else { roomy[slot] }
    }

  claim is_ordered(keys, home_count) and is_copied(keys, place + 1, source, count + 1)

  prove keys[place] == source[count]
}
