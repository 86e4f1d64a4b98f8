// A Bloom filter of fingerprints. It rules out nearly all that it wasn't given, and is small enough
// to stay in the processor's cache. Each fingerprint sets up to four bits, all in one word.
import ./lanes { Lanes, lane_count }

// With this many, about one stranger in 50 gets through.
const max_fingerprints_per_word = 6

pub type Filter { words: List<u64> } where words.size.is_power_of_two()

pub spec fn Filter.passes(self, fingerprint: u64) -> Bool {
  opaque

  pattern_of(fingerprint) & ~@words[@index_of(fingerprint)] == 0
}

pub fn Filter.new(capacity: Size) -> Filter {
  var size = 1
  while size * max_fingerprints_per_word < capacity { size *= 2 }
  Filter { words: List.filled(size, u64(0)) }
}

// It can take more than this, but then lets more strangers through.
pub fn Filter.capacity(self) -> Int { @words.size * max_fingerprints_per_word }

pub fn Filter.byte_count(self) -> Int { 8 * @words.size }

pub fn Filter.clear(edit self) { @words.fill(0) }

pub inline fn Filter.add(edit self, fingerprint: u64) {
  claim @passes(fingerprint)
  claim every other: u64 {
    if (old self).passes(other) { @passes(other) }
  }

  @words[@index_of(fingerprint)] |= pattern_of(fingerprint)
  prove every other: u64 {
    if (old self).passes(other) { @passes(other) }
  } by {
    more_bits_still_pass(pattern_of(other), (old @words)[@index_of(other)], pattern_of(fingerprint))
  }
}

pub inline fn Filter.may_have(self, fingerprint: u64) -> Bool {
  claim result == @passes(fingerprint)

  pattern_of(fingerprint) & ~@words[@index_of(fingerprint)] == 0
}

// Returns a bit for each fingerprint. In vector code, this is one gather.
pub inline fn Filter.may_have_each(self, fingerprints: Lanes) -> u8 {
  claim every lane in 0..lane_count { has_bit(result, lane) == @passes(fingerprints[lane]) }

  var words = [u64(0); lane_count], passed: u8 = 0
  for lane in 0..lane_count { words[lane] = @words[@index_of(fingerprints[lane])] }
  for lane in 0..lane_count {
    passed |= if pattern_of(fingerprints[lane]) & ~words[lane] == 0 { u8(1) << lane } else { 0 }
  }

  passed
}

inline fn Filter.index_of(self, fingerprint: u64) -> Int {
  Int(fingerprint >> 32) & (@words.size - 1)
}

inline fn pattern_of(fingerprint: u64) -> u64 {
  near_pair = u64(0x201).rotate_left(Int((fingerprint >> 20) % 64))
  far_pair = u64(0x80_0001).rotate_left(Int((fingerprint >> 26) % 64))
  near_pair | far_pair
}

proof fn more_bits_still_pass(pattern: u64, word: u64, added: u64) {
  claim if pattern & ~word == 0 { pattern & ~(word | added) == 0 }
}
