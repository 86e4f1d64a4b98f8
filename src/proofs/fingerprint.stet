part of fingerprint

spec fn weight_at(index: Int) -> u64 {
  if index <= 0 { 1 } else { weights[index % weight_count] }
}

pub proof fn same_words_have_same_sum(a: [u64], b: [u64], count: Int) {
  require count <= a.size, count <= b.size, every index in 0..count { a[index] == b[index] }
  decreases max(count, 0)
  claim sum_of(a, count) == sum_of(b, count)

  if count > 0 { same_words_have_same_sum(a, b, count - 1) }
}

proof fn full_words_add_nothing(words: [u64], count: Int) {
  require count >= words.size
  decreases count
  claim sum_of(words, count) == sum_of(words, words.size)

  if count > words.size { full_words_add_nothing(words, count - 1) }
}

proof fn same_set_has_same_sum(a: [u64], b: [u64], count: Int) {
  require is_same_set(a, b)
  decreases max(count, 0)
  claim sum_of(a, count) == sum_of(b, count)

  if count > 0 {
    same_set_has_same_sum(a, b, count - 1)
    rules.same_set_has_same_word(a, b, count - 1)
  }
}

// A fingerprint depends only on the amounts, and not on how many words hold them.
pub proof fn same_set_has_same_hash(a: [u64], b: [u64]) {
  require is_same_set(a, b)
  claim hash(a) == hash(b)

  full_words_add_nothing(a, a.size + b.size)
  same_set_has_same_sum(a, b, a.size + b.size)
}

const inverse_factor: u64 = 0xf1de_83e1_9937_733d

proof fn factor_is_undone(word: u64) {
  claim (word *% golden_factor) *% inverse_factor == word

  modulus = 1 << 64
  product = Int(word) * Int(golden_factor)
  prove (word *% golden_factor) *% inverse_factor
    == Int(word *% golden_factor) * Int(inverse_factor) % modulus

  // The two factors multiply to 1 more than a multiple of the modulus.
  wraps = Int(word) * (Int(golden_factor) * Int(inverse_factor) / modulus)
    - product / modulus * Int(inverse_factor)
  division_is_unique(Int(word *% golden_factor) * Int(inverse_factor), modulus, wraps, word)
}

proof fn scrambling_loses_nothing(a: u64, b: u64) {
  require a % 2 == b % 2, of_sum(a) == of_sum(b)
  claim a == b

  factor_is_undone((a ^ (a >> 32)) | 1)
  factor_is_undone((b ^ (b >> 32)) | 1)
  folding_loses_nothing(a, b)
}

proof fn folding_loses_nothing(a: u64, b: u64) {
  require a % 2 == b % 2, (a ^ (a >> 32)) | 1 == (b ^ (b >> 32)) | 1
  claim a == b

  prove ((a ^ (a >> 32)) | 1) >> 32 == a >> 32 and ((b ^ (b >> 32)) | 1) >> 32 == b >> 32

  mask_is_undone(a, b, a >> 32)
}

proof fn mask_is_undone(a: u64, b: u64, mask: u64) {
  require a % 2 == b % 2, (a ^ mask) | 1 == (b ^ mask) | 1
  claim a == b by bits
}
