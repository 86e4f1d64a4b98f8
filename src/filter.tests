import random
import ./fingerprint

test "a full filter passes all that it was given, and few others" {
  var filter = Filter.new(3000), rng = random.new(1)
  count = filter.capacity()
  drawn = List.filled_by(2 * count, _ => fingerprint.of_sum(u64(rng.below(1 << 62))))
  for given in drawn[..count] { filter.add(given) }
  expect drawn[..count].all(given => filter.may_have(given))
  expect drawn[count..].count(stranger => filter.may_have(stranger)) < count / 30
}
