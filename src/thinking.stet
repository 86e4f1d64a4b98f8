// Searches a position against the clock, both for the computer's coin and to judge a coin.
import ./amounts { Coin }
import ./rules { is_move, is_winning_move, is_won }
import ./search { Search }

// This much searching takes a few milliseconds.
const words_between_clock_checks = 200_000

// How a position looks for the player to move.
pub type Outlook =
  | winning(Coin)           // This is the smallest winning move.
  | winning_in_haste(Coin)  // This move wins, but time ran out with some smaller ones still open.
  | losing
  | unknown(Coin)  // Time ran out with no win found. This is the smallest open move.

pub spec fn Outlook.is_true(self, words: [u64]) -> Bool {
  match self {
    :winning(move) => is_winning_move(words, move) and has_no_winner_below(words, move)
    :winning_in_haste(move) => is_winning_move(words, move)
    :losing => not is_won(words)
    :unknown(move) => is_move(words, move) and has_no_winner_below(words, move)
  }
}

pub spec fn has_no_winner_below(words: [u64], move: Int) -> Bool {
  every smaller in 0..move { not is_winning_move(words, smaller) }
}

// Says whether more time would have made no difference.
pub spec fn Outlook.is_complete(self) -> Bool { self is :winning(_) | :losing }

pub fn Outlook.winning_move(self) -> Coin? {
  match self {
    :winning(move) | :winning_in_haste(move) => move
    :losing | :unknown(_) => none
  }
}

// The search has to be starting on the position. Once the time is up, any winning move will do. If
// there's none yet, it gives up if it may, and otherwise goes on.
pub fn think(edit search: Search, time_limit: Duration?, may_give_up: Bool) -> Outlook {
  proved require search.is_sound(), search.last_returned == 1
  claim result.is_true(old search.root.position.payable)
  claim search.is_sound()
    and search.root.position == old search.root.position
    and search.memo.layout == old search.memo.layout

  // It settles for less only when its time is up, and never keeps quiet about a win that it found.
  claim result.is_complete() or time_limit is some(limit) and last has_passed(limit) returned true
  claim if result is :unknown(move) {
    may_give_up and not search.root.knows_a_win() and not search.root.has_decided(move)
  }

  started = Clock.monotonic()
  loop {
    invariant search.is_sound() and search.is_starting_on(old search.root.position)

    match search.advance(words_between_clock_checks) {
      :winning_move(move) => return :winning(move)
      :finished => return :losing
      :paused_at(move) => if time_limit is some(limit) and has_passed(limit, started) {
        // Waiting for the smaller moves could take hours.
        if search.waiting_winner() is some(winner) { return :winning_in_haste(winner) }
        if may_give_up { return :unknown(move) }
      }
    }
  }
}

pub fn has_passed(limit: Duration, since: MonotonicTime) -> Bool {
  Clock.monotonic() - since >= limit
}
