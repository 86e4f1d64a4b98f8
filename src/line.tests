import ./plain_search

// Runs the line to its end. With `is_batched` false, it goes a step at a time, to mark each
// position as too wide for batches.
fn Line.finish(edit self, root: Root, edit memo: Memo, is_batched: Bool) -> Verdict {
  var work = Workspace.new()
  settled = memo.empty_copy()
  max_words = if is_batched { Int.max_value() } else { 1 }
  loop {
    if not is_batched { @frames[@depth].stage = :unbatched }
    verdict = @advance(root, settled, edit memo, edit work, max_words)
    if verdict is not :undecided { return verdict }
  }
}

test "a line gives the plain search's verdict, with batches or without" {
  coins: List<Coin> = each([4, 6, 163], [4, 10, 161], [6, 16, 141], [8, 10, 22, 141])
  is_batched = each(true, false)
  root = Root.new(Position.of(coins))
  largest = root.position.largest_unpayable() else panic("the game is over")
  var memo = Memo.new(root.position)
  for move in largest - 16..=largest {
    if root.position.can_pay(move) { continue }

    var line = Line.new(root, move)
    expect not line.position().is_narrow()
    winners = plain_search.winning_moves(line.position())
    verdict = line.finish(root, edit memo, is_batched)
    expect if verdict is :wins_by(reply) { winners.has(reply) } else { winners.is_empty() }
  }
}

test "a line finds the smallest winning reply in a position that's too wide for batches" {
  (coins, winner) = each(([15, 33], 4), ([12, 33], 5), ([33, 77, 88], 10))
  wide = coins.map(coin => Coin(coin)) + [600_001]
  root = Root.new(Position.of(wide))
  var line = Line.new(root, root.position.largest_unpayable() else panic("the game is over"))
  expect line.frames[0].stage is :unbatched

  var memo = Memo.new(root.position)
  expect line.finish(root, edit memo, true) == :wins_by(winner)
  expect plain_search.winning_moves(line.position().after(winner)) == []
}
