// Looks in the memo for the reply to a move of the root, which can save starting a line for it.
//
// A line begins by going through all of the root's refutations. In a long, thin position such as
// 4 6 100001 there are tens of thousands, and each move's reply is a coin that's close to it.
import cpu/simd
import cpu/simd512
import ./amounts { Coin, closure }
import ./line
import ./memo { Memo, Memos }
import ./position { Position }
import ./rules { follows, is_winning_move }
import ./wide_batch { WideBatch }

// It looks at the replies from this far below the move, and goes up for as long as a batch does.
const max_distance_below = 64

// The position is the one that the move leaves. Returning none says nothing about it.
pub simd fn reply_to(move: Coin, left: Position, memo: Memo, edit batch: WideBatch) -> Coin? {
  proved require memo.is_sound(), follows(left.payable, memo.layout.start)
  claim if result is some(reply) { is_winning_move(left.payable, reply) }

  simd512.enable()
  simd.enable_gathers()
  memos = Memos.of(memo)
  var last: Coin = max(move - max_distance_below, 1)
  batch.find_move(left, left.payable, edit last, memos, (reply, hash) => {
    next = (copy left).after(reply)
    proof line.move_is_looked_up(memos, left.payable, left, reply, next)
    memos.has(next, hash)
  })
}
