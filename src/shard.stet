// A hash set of keys that all have the same size. A key is a fingerprint, which is never 0, and a
// tail of bytes.
//
// It uses linear probing, and keeps its slots in order from the largest fingerprint down. So a
// lookup stops early even when the table is crowded, and growing is one pass from end to end.

const fingerprint_bytes = 8
const empty: u64 = 0

// A tail of up to this many bytes can be given as a number.
pub const max_short_tail_bytes = 8

pub type Shard {
  slot_bytes: Int where fingerprint_bytes <= it <= 1 << 40,
  tail_mask: u64,  // This has the bits of a word that a short tail takes.

  // Probes start in the first `home_count` slots, and may run on past them. The last two slots are
  // always empty, so that a probe ends, and can read a whole word of any tail.
  slots: List<u8>,
  home_count: Size,
  pub readonly size: Size = 0,
}

pub fn Shard.new(tail_bytes: Size, home_count: Size = 0) -> Shard {
  slot_bytes = fingerprint_bytes + tail_bytes
  tail_mask = if tail_bytes < 8 { (u64(1) << (8 * tail_bytes)) - 1 } else { u64.max_value() }
  Shard {
    slot_bytes,
    tail_mask,
    slots: List.filled((home_count + 2) * slot_bytes, u8(0)),
    home_count,
  }
}

pub fn Shard.byte_count(self) -> Int { @slots.size }

// A probe often runs into the next cache line.
pub inline fn Shard.prefetch(self, fingerprint: u64) {
  home = @home(fingerprint)
  @slots.prefetch(home)
  @slots.prefetch(home + 56)
}

pub fn Shard.has(self, fingerprint: u64, tail: [u8]) -> Bool {
  @has_where(fingerprint, at => @slots[at..at + tail.size] == tail)
}

// The tail is little-endian.
pub inline fn Shard.has_short(self, fingerprint: u64, tail: u64) -> Bool {
  @has_where(fingerprint, at => @slots.load_le64(at) & @tail_mask == tail)
}

// Returns false if it already has the key.
pub fn Shard.add(edit self, fingerprint: u64, tail: [u8]) -> Bool {
  require fingerprint != empty, fingerprint_bytes + tail.size == @slot_bytes

  if @has(fingerprint, tail) { return false }
  if 7 * @size >= 6 * @home_count { @grow() }

  at = @place(fingerprint)
  var free = at
  while @slots.load_le64(free) != empty { free += @slot_bytes }
  @make_room(free)
  @slots.copy_items(at, at + @slot_bytes, free - at)
  @store(at, fingerprint, tail)
  true
}

pub fn Shard.add_all(edit self, other: Shard) {
  if other.size == 0 { return }
  other.each_key((fingerprint, _) => @prefetch(fingerprint))
  other.each_key((fingerprint, tail) => { _ = @add(fingerprint, tail) })
}

// Keeps its memory.
pub fn Shard.clear(edit self) {
  if @size > 0 { @slots.fill(0) }
  @size = 0
}

pub inline fn Shard.each_key(self, visit: fn(u64, [u8])) {
  for at in 0..@slots.size by @slot_bytes {
    fingerprint = @slots.load_le64(at)
    if fingerprint != empty {
      visit(fingerprint, @slots[at + fingerprint_bytes..at + @slot_bytes])
    }
  }
}

inline fn Shard.home(self, fingerprint: u64) -> Int {
  Int((~fingerprint).mul_high(u64(@home_count))) * @slot_bytes
}

// Returns where the first slot with this fingerprint starts, or else where one belongs.
inline fn Shard.place(self, fingerprint: u64) -> Int {
  var at = @home(fingerprint)
  while @slots.load_le64(at) > fingerprint { at += @slot_bytes }
  at
}

inline fn Shard.has_where(self, fingerprint: u64, is_tail_at: fn(Int) -> Bool) -> Bool {
  var at = @place(fingerprint)
  while @slots.load_le64(at) == fingerprint {
    if is_tail_at(at + fingerprint_bytes) { return true }
    at += @slot_bytes
  }

  false
}

// Keeps two empty slots after the one at `at`.
inline fn Shard.make_room(edit self, at: Int) { @slots.grow_to(at + 3 * @slot_bytes, 0) }

inline fn Shard.store(edit self, at: Int, fingerprint: u64, tail: [u8]) {
  @slots.store_le64(at, fingerprint)
  @slots[at + fingerprint_bytes..at + @slot_bytes].copy_from(tail)
  @size += 1
}

// Growing by a quarter, rather than doubling, keeps two thirds of the slots in use.
fn Shard.grow(edit self) {
  var larger = Shard.new(@slot_bytes - fingerprint_bytes, @home_count + @home_count / 4 + 8)
  var free = 0
  @each_key((fingerprint, tail) => {
    at = max(free, larger.home(fingerprint))
    larger.make_room(at)
    larger.store(at, fingerprint, tail)
    free = at + @slot_bytes
  })

  self = larger
}
