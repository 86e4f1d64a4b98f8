// Remembers the lost positions that follow a starting one. A won position needs no entry, since one
// of its moves leads to a lost one, and about ten are won for each that's lost.
//
// A position's key is its fingerprint and a tail, which between them lose nothing. A narrow
// position's tail is the unpayable bits of its second word, in as few bytes as they need. A wider
// one's is the whole position, packed.
//
// The keys are split among shards that grow one at a time, so that growing never needs room for a
// second copy of them all.
import ./filter { Filter }
import ./fingerprint
import ./narrow { Narrow }
import ./packing { Layout }
import ./position { Position }
import ./shard { Shard, max_short_tail_bytes }

const initial_capacity = 3000
const shards_per_tail_size = 4

// A packed tail is padded to this, so that its size tells it from any narrow position's.
const min_packed_bytes = max_short_tail_bytes + 1

pub type Memo {
  filter: Filter,  // This has the fingerprint of every position here.
  pub readonly position_count: Size = 0,
  layout: Layout,
  shards: List<Shard>,
}

// What one worker knows: the memo that all share, and what it has found since that was last added
// to.
pub data Memos { settled: read Memo, fresh: read Memo }

pub fn Memo.new(start: Position) -> Memo { Memo.with_layout(Layout.new(start)) }

// Returns a memo with the same start, and no positions.
pub fn Memo.empty_copy(self) -> Memo { Memo.with_layout(@layout) }

fn Memo.with_layout(take layout: Layout) -> Memo {
  shards = List.filled_by((min_packed_bytes + 1) * shards_per_tail_size, index => {
    tail_bytes = index / shards_per_tail_size
    Shard.new(if tail_bytes < min_packed_bytes { tail_bytes } else { packed_bytes(layout) })
  })

  Memo { filter: Filter.new(initial_capacity), layout, shards }
}

pub fn Memo.byte_count(self) -> Int {
  @filter.byte_count() + @shards.sum(shard => shard.byte_count())
}

inline fn Memo.has_narrow(self, position: Narrow, hash: u64) -> Bool {
  @shards[shard_index(hash, tail_bytes_of(position))].has_short(hash, ~position.high)
}

// Starts to fetch what `has_narrow` will read.
pub inline fn Memo.prefetch(self, position: Narrow, hash: u64) {
  @shards[shard_index(hash, tail_bytes_of(position))].prefetch(hash)
}

pub fn Memo.add(edit self, position: Position) {
  if position.is_narrow() { return @add_narrow(Narrow.of(position.payable)) }
  @add_key(fingerprint.of(position.payable), @packed(position))
}

pub fn Memo.add_narrow(edit self, position: Narrow) {
  tail = (~position.high).le_bytes()
  @add_key(fingerprint.of_narrow(position), tail[..tail_bytes_of(position)])
}

// Adds the positions of other memos that have the same start.
pub fn Memo.add_all(edit self, others: [Memo]) {
  // One worker's finds aren't worth waking the other cores for.
  if others is [only] {
    if only.position_count == 0 { return }
    for index, edit shard in @shards { shard.add_all(only.shards[index]) }
  } else {
    @shards.parallel_each((index, edit shard) => {
      for other in others { shard.add_all(other.shards[index]) }
    })
  }

  @position_count = @shards.sum(shard => shard.size)
  if @position_count > @filter.capacity() { return @grow_filter() }

  // Other cores have the filter in their caches. Writing it in a loop of its own overlaps the
  // waits.
  var hashes = List<u64>()
  for other in others { each_hash(other.shards, hash => hashes.push(hash)) }
  for hash in hashes { @filter.add(hash) }
}

pub fn Memo.clear(edit self) {
  if @position_count == 0 { return }
  for edit shard in @shards { shard.clear() }
  @filter.clear()
  @position_count = 0
}

pub inline fn Memos.may_have(self, hash: u64) -> Bool {
  @settled.filter.may_have(hash) | @fresh.filter.may_have(hash)
}

// Returns a bit for each hash.
pub inline fn Memos.may_have_each(self, hashes: [u64; 8]) -> u8 {
  @settled.filter.may_have_each(hashes) | @fresh.filter.may_have_each(hashes)
}

// The hash is the position's fingerprint. It's quicker to ask `may_have` first.
pub fn Memos.has(self, position: Position, hash: u64) -> Bool {
  if position.is_narrow() { return @has_narrow(Narrow.of(position.payable), hash) }

  index = shard_index(hash, min_packed_bytes)
  @settled.shards[index].prefetch(hash)
  tail = @settled.packed(position)
  (@fresh.filter.may_have(hash) and @fresh.shards[index].has(hash, tail))
    or @settled.shards[index].has(hash, tail)
}

pub inline fn Memos.has_narrow(self, position: Narrow, hash: u64) -> Bool {
  (@fresh.filter.may_have(hash) and @fresh.has_narrow(position, hash))
    or @settled.has_narrow(position, hash)
}

fn Memo.add_key(edit self, hash: u64, tail: [u8]) {
  if not @shards[shard_index(hash, tail.size)].add(hash, tail) { return }
  @position_count += 1
  @filter.add(hash)
  if @position_count > @filter.capacity() { @grow_filter() }
}

fn Memo.grow_filter(edit self) {
  @filter = Filter.new(@position_count)
  each_hash(@shards, hash => @filter.add(hash))
}

inline fn each_hash(shards: [Shard], visit: fn(u64)) {
  for shard in shards {
    if shard.size == 0 { continue }
    for slot in 0..shard.slot_count() {
      if shard.fingerprint_in(slot) is some(hash) { visit(hash) }
    }
  }
}

fn Memo.packed(self, position: Position) -> List<u8> {
  var tail = List.filled(packed_bytes(@layout), u8(0))
  @layout.pack(position, edit tail)
  tail
}

fn packed_bytes(layout: Layout) -> Size { max(layout.byte_count, min_packed_bytes) }

inline fn tail_bytes_of(position: Narrow) -> Size { ((~position.high).bit_width() + 7) / 8 }

// These bits of the hash aren't used by the filter, or to choose a slot.
inline fn shard_index(hash: u64, tail_bytes: Size) -> Int {
  min(tail_bytes, min_packed_bytes) * shards_per_tail_size
    + Int((hash >> 16) % shards_per_tail_size)
}
