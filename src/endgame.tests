import ./plain_search
import ./position { Position }

type ThirdCoin = Int where 10 <= it <= 100

test "it agrees with the plain search, however often it pauses" (third: ThirdCoin) {
  start = Position.of([9, 14, third])
  words = each(1, Int.max_value())
  var endgame = Endgame.new(), memo = Memo.new(start), verdict = Verdict.undecided
  while verdict is :undecided {
    var words_left = words
    held = memo.position_count
    verdict = endgame.solve(Narrow.of(start.payable), Memo.new(start), edit memo, edit words_left)
    expect verdict is not :undecided or memo.position_count > held
  }

  winners = plain_search.winning_moves(start)
  expect if verdict is :wins_by(move) { winners.has(move) } else { winners.is_empty() }
}
