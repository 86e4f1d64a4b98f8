// Judges a coin by the position that it leaves.
part proofs/judgement

import ./amounts { Coin, closure, contains }
import ./rules { is_position, is_same_set, is_winning_move, is_won }
import ./search { Search }
import ./thinking_time { has_passed, words_between_clock_checks }

pub type Judgement =
  | wins
  | loses_at_once
  | loses_to(Coin)          // This is the opponent's smallest winning move.
  | loses_to_or_less(Coin)  // Time ran out with some smaller moves still open.
  | undecided

// Says whether it's true of a coin that leaves these amounts payable.
pub spec fn Judgement.is_true(self, left: [u64]) -> Bool {
  match self {
    :wins => not contains(left, 1) and not is_won(left)
    :loses_at_once => contains(left, 1)
    :loses_to(reply) => is_winning_move(left, reply)
      and every smaller in 0..reply { not is_winning_move(left, smaller) }
    :loses_to_or_less(reply) => is_winning_move(left, reply)
    :undecided => true
  }
}

// Says whether more time would have made no difference.
pub spec fn Judgement.is_complete(self) -> Bool { self is :wins | :loses_at_once | :loses_to(_) }

pub fn Judgement.reply(self) -> Coin? {
  match self {
    :loses_to(reply) | :loses_to_or_less(reply) => reply
    :wins | :loses_at_once | :undecided => none
  }
}

// The search has to be starting on the position that the coin leaves.
pub fn judge(edit search: Search, time_limit: Duration?) -> Judgement {
  proved require search.is_sound(), search.last_returned == 1
  claim result.is_true(old search.root.position.payable)
  claim search.is_sound() and search.memo.layout == old search.memo.layout

  // It settles for less only when its time is up, and never keeps quiet about a reply that it
  // found.
  claim result.is_complete() or time_limit is some(limit) and last has_passed(limit) returned true
  claim if result is :undecided { not search.root.knows_a_win() }

  if search.root.position.can_pay(1) { return :loses_at_once }
  started = Clock.monotonic()
  loop {
    invariant search.is_sound() and search.is_starting_on(old search.root.position)

    match search.advance(words_between_clock_checks) {
      :winning_move(reply) => return :loses_to(reply)
      :finished => return :wins
      :paused_at(_) => if time_limit is some(limit) and has_passed(limit, started) {
        reply = search.waiting_winner() else return :undecided
        return :loses_to_or_less(reply)
      }
    }
  }
}
