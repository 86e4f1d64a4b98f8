// Remembers the lost positions that follow a starting one. A won position needs no entry, since one
// of its moves leads to a lost one, and about ten are won for each that's lost.
//
// A position's key is its fingerprint and a tail, which between them lose nothing. A narrow
// position's tail is the unpayable bits of its second word, in as few bytes as they need. A wider
// one's is the whole position, packed.
//
// The keys are split among shards that grow one at a time, so that growing never needs room for a
// second copy of them all.
part proofs/memo

import ./amounts { contains }
import ./filter { Filter }
import ./fingerprint
import ./lanes { Lanes, lane_count }
import ./narrow { Narrow }
import ./packing { Layout }
import ./position { Position }
import ./rules { follows, is_position, is_same_set, is_won }
import ./shard { Key, Shard, max_short_tail_bytes }

const initial_capacity = 3000
const shards_per_tail_size = 4

// A packed tail is padded to this, so that its size tells it from any narrow position's.
const min_packed_bytes = max_short_tail_bytes + 1

pub type Memo {
  filter: Filter,  // This has the fingerprint of every position here.
  pub readonly position_count: Size = 0,
  pub readonly layout: Layout,
  shards: List<Shard>,
}
  claim are_laid_out(@shards, @layout) and @position_count == @shards.sum(shard => shard.size)
  claim every shard in @shards { is_passed_by(shard, @filter) }

// Says whether the position has a key here. Any narrow one does.
pub spec fn Memo.can_hold(self, words: [u64]) -> Bool { has_key_in(@layout, words) }

// Says whether a lookup of the position finds it.
pub spec fn Memo.holds(self, words: [u64]) -> Bool { @holds_key(key_of(@layout, words)) }

// Says whether this has all of the earlier memo's positions, the one that's given, and no others.
spec fn Memo.adds_just(self, earlier: Memo, added: [u64]) -> Bool {
  every words: List<u64> {
    if @can_hold(words) {
      @holds(words) == (is_same_set(words, added) or earlier.holds(words))
    }
  }
}

// Says whether every position that it holds really is lost.
pub spec fn Memo.is_sound(self) -> Bool {
  opaque

  every words: List<u64> {
    if @can_hold(words) and @holds(words) { not is_won(words) }
  }
}

pub spec fn Memo.is_empty(self) -> Bool {
  every words: List<u64> { not @holds(words) }
}

// What one worker knows: the memo that all share, and what it has found since that was last added
// to.
pub data Memos { settled: read Memo, fresh: read Memo }

// This is for a lookup outside any round, when there's only one memo. It stands in both places,
// since asking it twice gives the same answers, and an empty memo would have to be built.
pub inline fn Memos.of(memo: Memo) -> Memos { Memos { settled: memo, fresh: memo } }

pub fn Memo.new(start: Position) -> Memo {
  claim result.is_empty() and result.is_sound() and result.layout.start == start.payable

  Memo.with_layout(Layout.new(start))
}

// Returns a memo with the same start, and no positions.
pub fn Memo.empty_copy(self) -> Memo {
  claim result.is_empty() and result.is_sound() and result.layout == @layout

  Memo.with_layout(@layout)
}

fn Memo.with_layout(take layout: Layout) -> Memo {
  claim result.is_empty() and result.is_sound() and result.layout == layout

  shards = List.filled_by((min_packed_bytes + 1) * shards_per_tail_size, index => {
    tail_bytes = index / shards_per_tail_size
    Shard.new(if tail_bytes < min_packed_bytes { tail_bytes } else { packed_bytes(layout) })
  })

  Memo { filter: Filter.new(initial_capacity), layout, shards }
}

// Returns a memo for any other start, with this one's narrow positions. Their keys are the same
// after every start, and a wider one's isn't.
pub fn Memo.with_start(take self, start: Position) -> Memo {
  claim result.layout.start == start.payable
  claim if @is_sound() { result.is_sound() }

  layout = Layout.new(start)
  var shards = take @shards
  for index in min_packed_bytes * shards_per_tail_size..shards.size {
    shards[index] = Shard.new(packed_bytes(layout))
  }

  position_count = shards.sum(shard => shard.size)
  Memo { filter: filter_for(shards, position_count), position_count, layout, shards }
}

pub fn Memo.byte_count(self) -> Int {
  @filter.byte_count() + @shards.sum(shard => shard.byte_count())
}

inline fn Memo.has_narrow(self, position: Narrow, hash: u64) -> Bool {
  claim if hash == fingerprint.hash(position.words()) { result == @holds(position.words()) }

  proof narrow_key(@layout, position)
  @shards[shard_index(hash, tail_bytes_of(position))].has_short(hash, ~position.high)
}

// Starts to fetch what `has_narrow` will read.
pub inline fn Memo.prefetch(self, position: Narrow, hash: u64) {
  @shards[shard_index(hash, tail_bytes_of(position))].prefetch(hash)
}

pub fn Memo.add(edit self, position: Position) {
  claim @layout == old @layout
  claim if @can_hold(position.payable) { @adds_just(old self, position.payable) }
  claim if (old self).is_sound() and @can_hold(position.payable) and not is_won(position.payable) {
    @is_sound()
  } by {
    lost_position_is_sound(self, old self, position.payable)
  }

  proof position_key(@layout, position)
  if position.is_narrow() {
    @add_narrow(Narrow.of(position.payable))
  } else {
    @add_key(fingerprint.of(position.payable), @packed(position))
  }

  proof if @can_hold(position.payable) { one_key_is_one_position(self, old self, position.payable) }
}

pub fn Memo.add_narrow(edit self, position: Narrow) {
  claim @layout == old @layout and @adds_key(old self, key_of(@layout, position.words()))
  claim if is_position(position.words()) { @adds_just(old self, position.words()) }
  claim if (old self).is_sound()
      and is_position(position.words())
      and not is_won(position.words()) {
    @is_sound()
  } by {
    lost_position_is_sound(self, old self, position.words())
  }

  tail = (~position.high).le_bytes()
  @add_key(fingerprint.of_narrow(position), tail[..tail_bytes_of(position)])
  proof if is_position(position.words()) {
    one_key_is_one_position(self, old self, position.words())
  }
}

// Adds the positions of other memos that have the same start.
pub fn Memo.add_all(edit self, others: [Memo]) {
  claim @layout == old @layout
  claim every key: Key {
    @holds_key(key) == ((old self).holds_key(key) or any other in others { other.holds_key(key) })
  }

  claim if (old self).is_sound()
      and every other in others { other.is_sound() and other.layout == @layout } {
    @is_sound()
  }

  // One worker's finds aren't worth waking the other cores for.
  if others is [only] {
    if only.position_count == 0 { return }
    for index, edit shard in @shards {
      invariant are_merged(@shards, old @shards, others, index)

      merge(edit shard, others, index)
    }
  } else {
    @shards.parallel_each((index, edit shard) => {
      invariant are_merged(@shards, old @shards, others, index)

      merge(edit shard, others, index)
    })
  }

  prove are_merged(@shards, old @shards, others, @shards.size)
  @position_count = @shards.sum(shard => shard.size)
  if @position_count > @filter.capacity() {
    @filter = filter_for(@shards, @position_count)
    return
  }

  // Other cores have the filter in their caches. Writing it in a loop of its own overlaps the
  // waits.
  var hashes = List<u64>()
  for index, other in others {
    invariant every done in 0..index {
      every shard in others[done].shards { is_listed_in(shard, hashes) }
    }

    list_hashes(other.shards, edit hashes)
  }

  for index, hash in hashes {
    invariant every done in 0..index { @filter.passes(hashes[done]) }
    invariant every earlier: u64 {
      if (old @filter).passes(earlier) { @filter.passes(earlier) }
    }

    @filter.add(hash)
  }

  proof merged_shards_pass(@shards, old @shards, others, hashes, @filter)
}

pub fn Memo.clear(edit self) {
  claim @is_empty() and @is_sound() and @layout == old @layout

  if @position_count == 0 { return }
  for edit shard in @shards { shard.clear() }
  @filter.clear()
  @position_count = 0
}

pub spec fn Memos.hold(self, words: [u64]) -> Bool { @settled.holds(words) or @fresh.holds(words) }

pub spec fn Memos.are_sound(self) -> Bool { @settled.is_sound() and @fresh.is_sound() }

// Says whether they can be trusted about this position, and all that follow it.
pub spec fn Memos.cover(self, words: [u64]) -> Bool {
  @are_sound() and @fresh.layout == @settled.layout and follows(words, @settled.layout.start)
}

pub inline fn Memos.may_have(self, hash: u64) -> Bool {
  claim every words: List<u64> {
    if @hold(words) and hash == fingerprint.hash(words) { result }
  }

  @settled.filter.may_have(hash) | @fresh.filter.may_have(hash)
}

// Returns a bit for each hash.
pub inline fn Memos.may_have_each(self, hashes: Lanes) -> u8 {
  claim every lane in 0..lane_count { has_bit(result, lane) == @may_have(hashes[lane]) }

  @settled.filter.may_have_each(hashes) | @fresh.filter.may_have_each(hashes)
}

// The hash is the position's fingerprint. It's quicker to ask `may_have` first.
pub fn Memos.has(self, position: Position, hash: u64) -> Bool {
  claim if hash == fingerprint.hash(position.payable) and @fresh.layout == @settled.layout {
    result == @hold(position.payable)
  }

  proof {
    position_key(@settled.layout, position)
    position_key(@fresh.layout, position)
  }

  if position.is_narrow() { return @has_narrow(Narrow.of(position.payable), hash) }

  index = shard_index(hash, min_packed_bytes)
  @settled.shards[index].prefetch(hash)
  tail = @settled.packed(position)
  (@fresh.filter.may_have(hash) and @fresh.shards[index].has(hash, tail))
    or @settled.shards[index].has(hash, tail)
}

pub inline fn Memos.has_narrow(self, position: Narrow, hash: u64) -> Bool {
  claim if hash == fingerprint.hash(position.words()) { result == @hold(position.words()) }

  (@fresh.filter.may_have(hash) and @fresh.has_narrow(position, hash))
    or @settled.has_narrow(position, hash)
}

fn Memo.add_key(edit self, hash: u64, tail: [u8]) {
  claim @layout == old @layout and @adds_key(old self, Key { fingerprint: hash, tail })

  if not @shards[shard_index(hash, tail.size)].add(hash, tail) { return }
  @position_count += 1
  @filter.add(hash)
  if @position_count > @filter.capacity() { @filter = filter_for(@shards, @position_count) }
}

// Adds what's in the shard at this index in each of the memos.
inline fn merge(edit shard: Shard, others: [Memo], index: Size) {
  claim is_merged(shard, old shard, others, others.size, index)

  for other in others { shard.add_all(other.shards[index]) }
}

fn filter_for(shards: [Shard], position_count: Size) -> Filter {
  claim every shard in shards { is_passed_by(shard, result) }

  var filter = Filter.new(position_count)
  for index, shard in shards {
    if shard.size == 0 { continue }
    for slot in 0..shard.slot_count() {
      invariant every done in 0..index { is_passed_by(shards[done], filter) }
      invariant every done in 0..slot {
        shard.keys()[done].fingerprint == 0 or filter.passes(shard.keys()[done].fingerprint)
      }

      if shard.fingerprint_in(slot) is some(hash) { filter.add(hash) }
    }
  }

  filter
}

inline fn list_hashes(shards: [Shard], edit hashes: List<u64>) {
  claim every hash in old hashes { hashes.has(hash) }
  claim every shard in shards { is_listed_in(shard, hashes) }

  for shard in shards {
    if shard.size == 0 { continue }
    for slot in 0..shard.slot_count() {
      invariant every done in 0..slot {
        shard.keys()[done].fingerprint == 0 or hashes.has(shard.keys()[done].fingerprint)
      }

      if shard.fingerprint_in(slot) is some(hash) { hashes.push(hash) }
    }
  }
}

fn Memo.packed(self, position: Position) -> List<u8> {
  claim result == @layout.packed(position.payable, packed_bytes(@layout))

  var tail = List.filled(packed_bytes(@layout), u8(0))
  @layout.pack(position, edit tail)
  tail
}

fn packed_bytes(layout: Layout) -> Size { max(layout.byte_count, min_packed_bytes) }

inline fn tail_bytes_of(position: Narrow) -> Size { ((~position.high).bit_width() + 7) / 8 }

// These bits of the hash aren't used by the filter, or to choose a slot.
inline fn shard_index(hash: u64, tail_bytes: Size) -> Int {
  min(tail_bytes, min_packed_bytes) * shards_per_tail_size
    + Int((hash >> 16) % shards_per_tail_size)
}
