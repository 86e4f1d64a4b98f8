// Judges a coin by the position that it leaves.
part proofs/judgement

import ./amounts { Coin, closure, contains }
import ./rules { is_position, is_same_set, is_winning_move }
import ./search { Search }
import ./thinking { Outlook, has_passed, think }

pub type Judgement =
  | loses_at_once
  | leaves(Outlook)  // This is the opponent's outlook, so the coin wins if it's losing.

// Says whether it's true of a coin that leaves these amounts payable.
pub spec fn Judgement.is_true(self, left: [u64]) -> Bool {
  match self {
    :loses_at_once => contains(left, 1)
    :leaves(outlook) => not contains(left, 1) and outlook.is_true(left)
  }
}

// Says whether more time would have made no difference.
pub spec fn Judgement.is_complete(self) -> Bool {
  match self {
    :loses_at_once => true
    :leaves(outlook) => outlook.is_complete()
  }
}

// Returns the move that the coin loses to.
pub fn Judgement.reply(self) -> Coin? {
  :leaves(outlook) = self else return none
  outlook.winning_move()
}

// The search has to be starting on the position that the coin leaves.
pub fn judge(edit search: Search, time_limit: Duration?) -> Judgement {
  proved require search.is_sound(), search.last_returned == 1
  claim result.is_true(old search.root.position.payable)
  claim search.is_sound() and search.memo.layout == old search.memo.layout

  // It settles for less only when its time is up, and never keeps quiet about a reply that it
  // found.
  claim result.is_complete() or time_limit is some(limit) and last has_passed(limit) returned true
  claim if result is :leaves(:unknown(_)) { not search.root.knows_a_win() }

  if search.root.position.can_pay(1) { return :loses_at_once }
  :leaves(think(edit search, time_limit, may_give_up: true))
}
