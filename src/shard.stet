// A hash set of keys that all have the same size. A key is a fingerprint, which is never 0, and a
// tail of bytes.
//
// It uses linear probing, and keeps its slots in order from the largest fingerprint down. So a
// lookup stops early even when the table is crowded, and growing is one pass from end to end.
part proofs/shard

const fingerprint_bytes = 8
const empty: u64 = 0

// A tail of up to this many bytes can be given as a number.
pub const max_short_tail_bytes = 8

pub spec data Key { fingerprint: u64, tail: [u8] }

pub type Shard {
  pub readonly slot_bytes: Int where fingerprint_bytes <= it <= 1 << 40,
  tail_mask: u64,  // This has the bits of a word that a short tail takes.

  // Probes start in the first `home_count` slots, and may run on past them. The last two slots are
  // always empty, so that a probe ends, and can read a whole word of any tail.
  slots: List<u8>,
  home_count: Size,
  pub readonly size: Size = 0,
}
  claim @slots.size % @slot_bytes == 0 and is_ordered(@keys(), @home_count)
  claim @tail_mask == mask_for(@slot_bytes - fingerprint_bytes)
  claim @size > 0 or every key in @keys() { key.fingerprint == empty }

// What's in each slot, including the empty ones.
pub spec fn Shard.keys(self) -> [Key] { keys_in(@slots, @slot_bytes) }

pub spec fn Shard.holds(self, key: Key) -> Bool { key.fingerprint != empty and @keys().has(key) }

pub fn Shard.new(tail_bytes: Size, home_count: Size = 0) -> Shard {
  claim result.slot_bytes == fingerprint_bytes + tail_bytes and result.home_count == home_count
  claim result.size == 0

  slot_bytes = fingerprint_bytes + tail_bytes
  tail_mask = if tail_bytes < 8 { (u64(1) << (8 * tail_bytes)) - 1 } else { u64.max_value() }
  slots = List.filled((home_count + 2) * slot_bytes, u8(0))
  proof clear_slots_are_empty(slots, slot_bytes, home_count + 2)
  Shard { slot_bytes, tail_mask, slots, home_count }
}

pub fn Shard.byte_count(self) -> Int { @slots.size }

// A probe often runs into the next cache line.
pub inline fn Shard.prefetch(self, fingerprint: u64) {
  home = @home(fingerprint)
  @slots.prefetch(home)
  @slots.prefetch(home + 56)
}

pub fn Shard.has(self, fingerprint: u64, tail: [u8]) -> Bool {
  spec key = Key { fingerprint, tail }
  claim if fingerprint != empty and fingerprint_bytes + tail.size == @slot_bytes {
    result == @holds(key)
  }

  var at = @place(fingerprint)
  while @slots.load_le64(at) == fingerprint {
    invariant fingerprint == empty
      or @is_absent_before(key, at)
      or fingerprint_bytes + tail.size != @slot_bytes

    proof probe(self, key, at)
    if @slots[at + fingerprint_bytes..at + fingerprint_bytes + tail.size] == tail { return true }
    at += @slot_bytes
  }

  false
}

// The tail is little-endian.
pub inline fn Shard.has_short(self, fingerprint: u64, tail: u64) -> Bool {
  spec tail_bytes = @slot_bytes - fingerprint_bytes
  spec key = Key { fingerprint, tail: short_tail(tail, tail_bytes) }
  spec is_valid = fingerprint != empty
    and tail_bytes <= max_short_tail_bytes
    and tail & ~mask_for(tail_bytes) == 0
  claim if is_valid { result == @holds(key) }

  var at = @place(fingerprint)
  while @slots.load_le64(at) == fingerprint {
    invariant not is_valid or @is_absent_before(key, at)

    proof probe(self, key, at)
    is_found = @slots.load_le64(at + fingerprint_bytes) & @tail_mask == tail
    proof if is_valid {
      short_tail_is_compared(@slots, at + fingerprint_bytes, tail, tail_bytes)
    }

    if is_found { return true }
    at += @slot_bytes
  }

  proof probe(self, key, at)
  false
}

// Returns false if it already has the key.
pub fn Shard.add(edit self, fingerprint: u64, tail: [u8]) -> Bool {
  require fingerprint != empty, fingerprint_bytes + tail.size == @slot_bytes
  spec added = Key { fingerprint, tail }
  claim result == not (old self).holds(added)
  claim every key: Key { @holds(key) == (key == added or (old self).holds(key)) }
  claim @slot_bytes == old @slot_bytes and @size == old @size + Int(result)

  if @has(fingerprint, tail) { return false }
  if 7 * @size >= 6 * @home_count { @grow() }

  at = @place(fingerprint)
  spec before = self
  var free = at
  while @slots.load_le64(free) != empty {
    proof next_slot(self, free)
    free += @slot_bytes
  }

  proof next_slot(self, free)
  make_room(edit @slots, @slot_bytes, free)
  spec roomy = keys_in(@slots, @slot_bytes)
  move_up(edit @slots, @slot_bytes, at, free)
  store(edit @slots, @slot_bytes, at, fingerprint, tail)
  @size += 1
  proof insertion_keeps_order(
    keys_in(@slots, @slot_bytes),
    roomy,
    before.keys(),
    @home_count,
    added,
    at / @slot_bytes,
    free / @slot_bytes,
  )
  true
}

pub fn Shard.add_all(edit self, other: Shard) {
  claim every key: Key { @holds(key) == (other.holds(key) or (old self).holds(key)) }
  claim @slot_bytes == old @slot_bytes

  if other.size == 0 { return }
  for slot in 0..other.slot_count() {
    if other.fingerprint_in(slot) is some(fingerprint) { @prefetch(fingerprint) }
  }

  for slot in 0..other.slot_count() {
    invariant every key: Key {
      @holds(key) == (is_among(key, other.keys(), slot) or (old self).holds(key))
    }

    if other.fingerprint_in(slot) is some(fingerprint) {
      _ = @add(fingerprint, other.tail_in(slot))
    }
  }
}

// Keeps its memory.
pub fn Shard.clear(edit self) {
  claim @size == 0 and @slot_bytes == old @slot_bytes

  if @size > 0 { @slots.fill(0) }
  @size = 0
}

pub inline fn Shard.slot_count(self) -> Size {
  claim result == @keys().size

  @slots.size / @slot_bytes
}

// Returns none if the slot is empty.
pub inline fn Shard.fingerprint_in(self, slot: Size) -> u64? {
  proved require slot < @keys().size
  claim (result else empty) == @keys()[slot].fingerprint and result != empty

  proof read_slot(@slots, @slot_bytes, slot)
  fingerprint = @slots.load_le64(slot * @slot_bytes)
  if fingerprint == empty { none } else { fingerprint }
}

inline fn Shard.tail_in(self, slot: Size) -> [u8] {
  proved require slot < @keys().size
  claim result == @keys()[slot].tail and fingerprint_bytes + result.size == @slot_bytes

  at = slot * @slot_bytes
  @slots[at + fingerprint_bytes..at + @slot_bytes]
}

inline fn Shard.home(self, fingerprint: u64) -> Int {
  claim @is_slot(result) and result / @slot_bytes == home_slot(fingerprint, @home_count)

  Int((~fingerprint).mul_high(u64(@home_count))) * @slot_bytes
}

// Returns where the first slot with this fingerprint starts, or else where one belongs.
inline fn Shard.place(self, fingerprint: u64) -> Int {
  claim @is_slot(result) and is_place(@keys(), @home_count, fingerprint, result / @slot_bytes)
  claim every slot in 0..result / @slot_bytes {
    fingerprint == empty or @keys()[slot].fingerprint != fingerprint
  }

  var at = @home(fingerprint)
  while @slots.load_le64(at) > fingerprint {
    invariant @is_slot(at) and are_passed(@keys(), @home_count, fingerprint, at / @slot_bytes)

    proof next_slot(self, at)
    at += @slot_bytes
  }

  at
}

// Keeps two empty slots after the one at `at`.
inline fn make_room(edit slots: List<u8>, slot_bytes: Int, at: Int) {
  proved require slot_bytes >= fingerprint_bytes,
    slots.size % slot_bytes == 0,
    at >= 0,
    at % slot_bytes == 0
  claim slots.size % slot_bytes == 0 and at / slot_bytes < keys_in(slots, slot_bytes).size
  claim is_padded_from(keys_in(slots, slot_bytes), keys_in(old slots, slot_bytes))

  slots.grow_to(at + 3 * slot_bytes, 0)
  proof {
    index_splits(at / slot_bytes + 3, 0, slot_bytes)
    added_slots_are_empty(slots, old slots, slot_bytes)
  }
}

// Moves the keys from `at` up to `free` along by one slot.
inline fn move_up(edit slots: List<u8>, slot_bytes: Int, at: Int, free: Int) {
  spec before = keys_in(old slots, slot_bytes)
  proved require slot_bytes >= fingerprint_bytes,
    0 <= at <= free,
    at % slot_bytes == 0,
    free % slot_bytes == 0
  claim slots.size == old slots.size
  claim every slot, key in keys_in(slots, slot_bytes) {
    key == if at / slot_bytes < slot <= free / slot_bytes { before[slot - 1] } else { before[slot] }
  }

  slots.copy_items(at, at + slot_bytes, free - at)
}

inline fn store(edit slots: List<u8>, slot_bytes: Int, at: Int, fingerprint: u64, tail: [u8]) {
  spec before = keys_in(old slots, slot_bytes)
  proved require slot_bytes == fingerprint_bytes + tail.size, at >= 0, at % slot_bytes == 0
  claim slots.size == old slots.size
  claim every slot, key in keys_in(slots, slot_bytes) {
    key == if slot == at / slot_bytes { Key { fingerprint, tail } } else { before[slot] }
  }

  slots.store_le64(at, fingerprint)
  slots[at + fingerprint_bytes..at + slot_bytes].copy_from(tail)
  proof slot_is_stored(slots, old slots, slot_bytes, at / slot_bytes, Key { fingerprint, tail })
}

// Growing by a quarter, rather than doubling, keeps two thirds of the slots in use.
fn Shard.grow(edit self) {
  claim every key: Key { @holds(key) == (old self).holds(key) }
  claim @slot_bytes == old @slot_bytes and @size == old @size

  var larger = Shard.new(@slot_bytes - fingerprint_bytes, @home_count + @home_count / 4 + 8)
  larger.size = @size
  var free = 0
  for slot in 0..@slot_count() {
    invariant larger.slot_bytes == @slot_bytes and larger.size == @size and larger.is_slot(free)
    invariant is_copied(larger.keys(), free / @slot_bytes, @keys(), slot)

    fingerprint = @fingerprint_in(slot) else continue
    at = max(free, larger.home(fingerprint))
    spec before = larger.keys()
    make_room(edit larger.slots, @slot_bytes, at)
    spec roomy = keys_in(larger.slots, @slot_bytes)
    store(edit larger.slots, @slot_bytes, at, fingerprint, @tail_in(slot))
    proof {
      index_splits(at / @slot_bytes + 1, 0, @slot_bytes)
      prove at / @slot_bytes == max(free / @slot_bytes, home_slot(fingerprint, larger.home_count))
      copying_keeps_order(
        keys_in(larger.slots, @slot_bytes),
        roomy,
        before,
        larger.home_count,
        free / @slot_bytes,
        @keys(),
        slot,
      )
    }

    free = at + @slot_bytes
  }

  self = larger
}
