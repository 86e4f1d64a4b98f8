part of narrow

pub proof fn doubling(partial: Narrow, start: Narrow, coin: Int, distance: u64) {
  require is_partly_closed(partial.words(), start.words(), coin, distance)
  claim is_partly_closed(partial.or_shifted(distance).words(), start.words(), coin, 2 * distance)

  next = partial.or_shifted(distance)
  amounts.words_are_or_shifted(next.words(), partial.words(), distance)
}
