// The position that's being solved, and what's known about its moves. They may be decided in any
// order.
import ./amounts { Coin }
import ./position { Position }

// Two moves that each lose to the other, since together they leave a lost position, and neither
// pays the other. That position is lost_words[start..end], of the root or else of a line.
pub data Refutation { move: u32, reply: u32, start: Size, end: Size, is_from_root: Bool }

pub type Root {
  pub readonly position: Position,
  pub readonly refutations: List<Refutation> = [],
  pub readonly lost_words: List<u64> = [],
  decided: List<u64>,  // These amounts are payable, refuted or known to win.
}

pub fn Root.new(position: Position) -> Root { Root { position, decided: position.payable } }

pub fn Root.is_decided(self, move: Coin) -> Bool { amounts.has(@decided, move) }

pub fn Root.undecided_after(self, move: Coin) -> Coin? { amounts.first_missing(@decided, move + 1) }

// A winning move is also the reply to each move that it would make payable.
pub fn Root.record_win(edit self, lost: Position) {
  for index, edit word in @decided { word |= amounts.word_at(lost.payable, index) }
}

pub fn Root.record_loss(edit self, move: Coin) { amounts.add(edit @decided, move) }

// Records that the move loses to the reply, since the two leave a lost position.
pub fn Root.refute(edit self, move: Coin, reply: Coin, lost: Position) {
  @record_loss(move)

  // A reply that pays the move wins by itself, as its own line of play will find.
  if reply < move and @position.after(reply).can_pay(move) { return }

  @record_loss(reply)
  start = @lost_words.size
  @lost_words.extend(lost.payable)
  @refutations.push(Refutation {
    move: u32(move),
    reply: u32(reply),
    start,
    end: @lost_words.size,
    is_from_root: true,
  })
}
