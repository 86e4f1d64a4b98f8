test "a reply is refuted along with its move, unless it pays that move" {
  start = Position.of([5, 7])
  var root = Root.new(start)
  root.refute(3, 2, start.after(3).after(2))
  expect root.is_decided(2) and root.is_decided(3) and root.refutations.size == 1

  // 8 wins, and a line for 13 may find that out first.
  root.refute(13, 8, start.after(8))
  expect root.is_decided(13) and not root.is_decided(8) and root.refutations.size == 1
}

test "the refutations that still hold are kept for a later position, and none for an earlier" {
  start = Position.of([4, 6, 101])
  var root = Root.new(start)
  for (move, reply) in [(2, 3), (5, 7), (9, 11), (13, 15)] {
    root.refute(move, reply, start.after(move).after(reply))
  }

  // After 11, the 15 is payable, and 9 has lost its reply.
  (coin, kept_count) = each((99, 4), (11, 2), (7, 1))
  root.start_over(start.after(coin))
  expect root.refutations.map(refutation => Int(refutation.move)) == [2, 5, 9, 13][..kept_count]
  expect root.is_decided(3) and root.is_decided(9) == (coin == 99)

  root.start_over(start)
  expect root.refutations.is_empty() and root.lost_words.is_empty() and not root.is_decided(2)
}
