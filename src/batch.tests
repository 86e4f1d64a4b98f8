import ./memo { Memo }
import ./position { Position }

test "it finds just the pairs of moves that leave a position in the memo" (picks: [u8; 12]) {
  // The last of these openings has as many moves as a narrow position can.
  smallest = each(13, 40, 128)
  coin_count = if smallest == 128 { 128 } else { smallest / 2 }
  start = Position.of(List.filled_by(coin_count, i => amounts.Coin(smallest + i)))
  position = Narrow.of(start.payable)
  var moves = Moves.new(), settled = Memo.new(start), fresh = Memo.new(start), lost = List<Narrow>()
  moves.list(position, position)
  for pick in picks.chunks(2) {
    lost.push(moves.outcome(pick[0] % moves.size).closed_under(moves.coin(pick[1] % moves.size)))
  }

  for known in lost[..3] { settled.add_narrow(known) }
  for known in lost[3..] { fresh.add_narrow(known) }

  var expected = List<(Int, Int, Narrow)>(), found = List<(Int, Int, Narrow)>()
  for first in 0..moves.size {
    expect moves.outcome(first) == position.closed_under(moves.coin(first))
    for second in first + 1..moves.size {
      left = moves.outcome(first).closed_under(moves.coin(second))
      if lost.has(left) { expected.push((first, second, left)) }
    }
  }

  memos = Memos { settled, fresh }
  var batch = Batch.new()
  batch.each_suspect(position, moves, memos, (first, second, left, hash) => {
    if memos.has_narrow(left, hash) { found.push((first, second, left)) }
  })

  expect moves.size == start.unpayable_count() and found == expected
}
