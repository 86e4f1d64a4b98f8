test "a refutation counts while it's on the stack and its position pays what's minted" {
  var stack = RefutationStack.new()
  for move in 0..20 {
    stack.push(Narrow.pair(move, 64 + move), Narrow.only(55 + move).complement())
  }

  size = each(0, 7, 8, 9, 20)
  minted = each(55, 63, 64, 74)
  stack.truncate(size)
  refuted = stack.refuted_in(Narrow.only(minted))
  for move in 0..20 {
    holds = move < size and 55 + move != minted
    expect refuted.has(move) == holds and refuted.has(64 + move) == holds
  }
}
