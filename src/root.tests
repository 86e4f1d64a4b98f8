test "a reply is refuted along with its move, unless it pays that move" {
  start = Position.of([5, 7])
  var root = Root.new(start)
  root.refute(3, 2, start.after(3).after(2))
  expect root.is_decided(2) and root.is_decided(3) and root.refutations.size == 1

  // 8 wins, and a line for 13 may find that out first.
  root.refute(13, 8, start.after(8))
  expect root.is_decided(13) and not root.is_decided(8) and root.refutations.size == 1
}
