// How a search that has a time limit keeps to it.

// This much searching takes a few milliseconds.
pub const words_between_clock_checks = 200_000

pub fn has_passed(limit: Duration, since: MonotonicTime) -> Bool {
  Clock.monotonic() - since >= limit
}
