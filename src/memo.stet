// Remembers the verdicts on positions that follow a starting one.
//
// It's a hash table with open addressing. A slot is a packed position, whole, with its verdict in
// the spare bits. The slots are split among shards that grow one at a time, so that growing never
// needs room for a second copy of them all.
import ./amounts { Coin }
import ./packing { Layout }
import ./position { Position }

// How a position ends for the player to move.
pub type Verdict = loses | wins_by(Coin)

const shard_count = 64
const initial_slots = 8

// A verdict is stored as the coin to mint, which for a lost position is 1.
const empty_code: u32 = 0
const losing_code: u32 = 1

type Shard { limbs: List<u32>, slot_count: Size, used: Size = 0 }

pub type Memo {
  layout: Layout,
  verdict_mask: u32,
  shards: List<Shard>,
  key: List<u32>,  // This is scratch space, to save allocating in each call.
}

pub fn Memo.new(start: Position) -> Memo {
  verdict_bits = u64(start.largest_unpayable() else 1).bit_width()
  layout = Layout.new(start, verdict_bits)
  Memo {
    verdict_mask: u32((1 << verdict_bits) - 1),
    shards: List.filled_by(shard_count, _ => Shard.new(initial_slots, layout.limb_count)),
    key: List.filled(layout.limb_count, u32(0)),
    layout,
  }
}

pub fn Memo.position_count(self) -> Int { @shards.sum(shard => shard.used) }

pub fn Memo.byte_count(self) -> Int { @shards.sum(shard => 4 * shard.limbs.size) }

pub fn Memo.get(edit self, position: Position) -> Verdict? {
  @layout.pack(position, edit @key)
  hash = hash_of(@key, @verdict_mask)
  shard = @shards[hash % shard_count]
  code = shard.limbs[shard.find(@key, hash, @verdict_mask)] & @verdict_mask
  if code == empty_code { none } else if code == losing_code { :loses } else { :wins_by(code) }
}

pub fn Memo.put(edit self, position: Position, verdict: Verdict) {
  require if verdict is :wins_by(coin) { 1 < coin <= @verdict_mask }

  @layout.pack(position, edit @key)
  @key[0] |= if verdict is :wins_by(coin) { u32(coin) } else { losing_code }
  hash = hash_of(@key, @verdict_mask)
  edit shard = @shards[hash % shard_count]
  shard.store(@key, hash, @verdict_mask)
  if 4 * shard.used > 3 * shard.slot_count { shard.grow(@key.size, @verdict_mask) }
}

// The factor is 2^64 over the golden ratio.
inline fn hash_of(slot: [u32], verdict_mask: u32) -> u64 {
  factor = u64(0x9e37_79b9_7f4a_7c15)
  var hash = u64(slot[0] & ~verdict_mask) *% factor
  for limb in slot[1..] { hash = (hash.rotate_left(32) ^ limb) *% factor }
  hash ^ (hash >> 32)
}

fn Shard.new(slot_count: Size, limb_count: Size) -> Shard {
  Shard { limbs: List.filled(slot_count * limb_count, empty_code), slot_count }
}

// Returns where the key's slot starts, or else the empty one where it belongs.
inline fn Shard.find(self, key: [u32], hash: u64, verdict_mask: u32) -> Int {
  var at = Int(hash.mul_high(u64(@slot_count))) * key.size
  while @limbs[at] != empty_code {
    var difference = (@limbs[at] ^ key[0]) & ~verdict_mask
    for i in 1..key.size { difference |= @limbs[at + i] ^ key[i] }
    if difference == 0 { break }

    at += key.size
    if at == @limbs.size { at = 0 }
  }

  at
}

inline fn Shard.store(edit self, slot: [u32], hash: u64, verdict_mask: u32) {
  at = @find(slot, hash, verdict_mask)
  if @limbs[at] == empty_code { @used += 1 }
  @limbs[at..at + slot.size].copy_from(slot)
}

// Growing by half, rather than doubling, keeps at least half of the slots in use.
fn Shard.grow(edit self, limb_count: Size, verdict_mask: u32) {
  var larger = Shard.new(@slot_count + @slot_count / 2, limb_count)
  for slot in @limbs.chunks(limb_count) {
    if slot[0] != empty_code {
      larger.store(slot, hash_of(slot, verdict_mask), verdict_mask)
    }
  }

  self = larger
}
