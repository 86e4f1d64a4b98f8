part of fingerprint

spec fn weight_at(index: Int) -> u64 {
  if index <= 0 { 1 } else { weights[index % weight_count] }
}

pub proof fn same_words_have_same_sum(a: [u64], b: [u64], count: Int) {
  require count <= a.size, count <= b.size, every index in 0..count { a[index] == b[index] }
  decreases max(count, 0)
  claim sum_of(a, count) == sum_of(b, count)

  if count > 0 { same_words_have_same_sum(a, b, count - 1) }
}

proof fn full_words_add_nothing(words: [u64], count: Int) {
  require count >= words.size
  decreases count
  claim sum_of(words, count) == sum_of(words, words.size)

  if count > words.size { full_words_add_nothing(words, count - 1) }
}

proof fn same_set_has_same_sum(a: [u64], b: [u64], count: Int) {
  require is_same_set(a, b)
  decreases max(count, 0)
  claim sum_of(a, count) == sum_of(b, count)

  if count > 0 {
    same_set_has_same_sum(a, b, count - 1)
    rules.same_set_has_same_word(a, b, count - 1)
  }
}

// A fingerprint depends only on the amounts, and not on how many words hold them.
pub proof fn same_set_has_same_hash(a: [u64], b: [u64]) {
  require is_same_set(a, b)
  claim hash(a) == hash(b)

  full_words_add_nothing(a, a.size + b.size)
  full_words_add_nothing(b, a.size + b.size)
  same_set_has_same_sum(a, b, a.size + b.size)
}
