test "it finds a reply on either side of the move, but only one that's in the memo" {
  (move, reply) = each((301, 303), (303, 301), (319, 321), (321, 319), (7, 5))
  start = Position.of([4, 14, 1001])
  left = start.after(move)
  var memo = Memo.new(start), batch = WideBatch.new()
  memo.add(start.after(501).after(503))
  expect reply_to(move, left, memo, edit batch) is none

  memo.add(left.after(reply))
  expect reply_to(move, left, memo, edit batch) == reply
}
