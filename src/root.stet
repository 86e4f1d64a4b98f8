// The position that's being solved, and what's known about its moves. They may be decided in any
// order.
import ./amounts { Coin, closure, contains, word_bits }
import ./position { Position }
import ./refutation { Refutation }
import ./rules { follows, is_move, is_same_set, is_winning_move }

pub type Root {
  pub readonly position: Position,
  pub readonly refutations: List<Refutation> = [],
  pub readonly lost_words: List<u64> = [],
  decided: List<u64>,  // These amounts are payable, refuted or known to win.
}
  claim @decided.size == @position.payable.size and follows(@decided, @position.payable)
  claim every refutation in @refutations {
    refutation.keeper is :root
      and refutation.holds_in(@position.payable, @decided)
      and refutation.is_stored(@lost_words, [])
  }

pub spec fn Root.has_decided(self, move: Int) -> Bool { contains(@decided, move) }

pub spec fn Root.wins_by(self, move: Int) -> Bool { is_winning_move(@position.payable, move) }

// Says whether some move has been found to win, whatever is known of the smaller ones.
pub spec fn Root.knows_a_win(self) -> Bool {
  any move: Int { @has_decided(move) and @wins_by(move) }
}

// Says whether it knows all that the earlier root did.
pub spec fn Root.grows_from(self, earlier: Root) -> Bool {
  @position == earlier.position
    and earlier.lost_words.is_prefix_of(@lost_words)
    and follows(@decided, earlier.decided)
}

// Says whether it has decided the move since then, and no other that wins.
pub spec fn Root.decides(self, earlier: Root, move: Int) -> Bool {
  @grows_from(earlier) and @has_decided(move) and every other in 0..@decided.size * word_bits {
    if other != move and @has_decided(other) and @wins_by(other) { earlier.has_decided(other) }
  }
}

pub fn Root.new(position: Position) -> Root {
  claim result.position == position and result.decided == position.payable

  Root { position, decided: position.payable }
}

// Starts on another position. If that follows this one, it keeps the refutations that still hold,
// which in a long, thin game is nearly all of them.
pub fn Root.start_over(edit self, later: Position) {
  claim @position == later and not @knows_a_win()

  spec words = @position.payable
  var kept = List<Refutation>(), decided = copy later.payable
  if later.follows(@position) {
    for refutation in @refutations {
      invariant every earlier in kept {
        @refutations.has(earlier) and earlier.holds_in(later.payable, decided)
      }

      (move, reply) = (refutation.move, refutation.reply)
      if later.can_pay(move) or later.can_pay(reply) { continue }
      if not amounts.has_all(refutation.lost_payable(@lost_words, []), later.payable) { continue }

      proof {
        rules.refutation_carries_over(later.payable, words, move, reply, refutation.lost)
        rules.refuted_moves_lose(later.payable, move, reply, refutation.lost)
      }

      amounts.add(edit decided, move)
      amounts.add(edit decided, reply)
      kept.push(refutation)
    }
  }

  @lost_words.truncate(kept.map(refutation => refutation.words_needed()).max() else 0)
  @position = later
  @refutations = kept
  @decided = decided
}

pub fn Root.is_decided(self, move: Coin) -> Bool {
  claim result == @has_decided(move)

  amounts.has(@decided, move)
}

pub fn Root.undecided_after(self, move: Coin) -> Coin? {
  claim if result is some(next) { next > move and not @has_decided(next) }
  claim every other: Int {
    if other > move and not (result is some(next) and next <= other) { @has_decided(other) }
  }

  amounts.first_missing(@decided, move + 1)
}

// A winning move is also the reply to each move that it would make payable.
pub fn Root.record_win(edit self, winner: ProofOnly<Int>, lost: Position) {
  proved require @wins_by(winner), is_same_set(lost.payable, closure(@position.payable, winner))
  claim @decides(old self, winner)

  for index, edit word in @decided { word |= amounts.word_at(lost.payable, index) }
  proof {
    rules.next_position(lost.payable, @position.payable, winner)

    prove every move in 0..@decided.size * word_bits {
      if move != winner and contains(lost.payable, move) {
        not is_winning_move(@position.payable, move)
      }
    } by {
      rules.move_paid_by_winner_loses(@position.payable, winner, move)
    }
  }
}

pub fn Root.record_loss(edit self, move: Coin) {
  proved require not @wins_by(move)
  claim @decides(old self, move)
  claim @refutations == old @refutations and @lost_words == old @lost_words

  amounts.add(edit @decided, move)
}

// Records that the move loses to the reply, since the two leave a lost position.
pub fn Root.refute(edit self, move: Coin, reply: Coin, lost: Position) {
  spec words = old @position.payable
  proved require is_move(words, move), is_winning_move(closure(words, move), reply)
  proved require is_same_set(lost.payable, closure(closure(words, move), reply))
  claim @decides(old self, move)

  proof rules.closure_is_position(words, move)
  @record_loss(move)

  // A reply that pays the move wins by itself, as its own line of play will find.
  if reply < move and @position.after(reply).can_pay(move) { return }

  proof {
    // A larger reply can't pay the move.
    if reply > move { rules.coin_pays_nothing_smaller(words, reply, move) }
    rules.refutation_is_found(words, move, reply, lost.payable)
    rules.refuted_moves_lose(words, move, reply, lost.payable)
  }

  @record_loss(reply)
  @refutations.push(Refutation.store(move, reply, lost, :root, edit @lost_words))
}
