test "a fingerprint doesn't depend on how the position is held" (low: u64, high: u64) {
  expect of_narrow(Narrow { low, high }) == of([low, high])
  expect of_narrow(Narrow.of([low])) == of([low])
  expect of([low, high, u64.max_value()]) == of([low, high])
}

test "the first word can be recovered from the fingerprint and the rest" (
  first: u64,
  rest: List<u64>,
) {
  folded = of([first | 1] + rest) *% 0xf1de_83e1_9937_733d  // This is the factor's inverse.
  var sum = (folded ^ (folded >> 32)) & ~u64(1)
  for index, word in rest { sum = sum -% (~word *% weight(index + 1)) }
  expect ~sum == first | 1
}

test "a fingerprint is odd, and so never 0" (sum: u64) { expect of_sum(sum) % 2 == 1 }
