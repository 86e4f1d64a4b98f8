// The search of narrow positions, which is where most of the time goes. It skips refuted moves
// by the same rules as a Line does.
//
// It recurses, since at most 128 moves are left. To pause, it drops the line that it's on. The memo
// keeps what it has found, so getting back there is quick.
part proofs/endgame

import cpu/simd
import cpu/simd512
import ./amounts { Coin, closure, contains }
import ./batch { Batch }
import ./fingerprint
import ./lanes { lane_count }
import ./memo { Memo, Memos }
import ./moves { Moves }
import ./narrow { Amount, Narrow }
import ./refutation_stack { Entry, RefutationStack }
import ./rules { can_skip, follows, is_position, is_winning_move, is_won, refutes }

// How a position ends for the player to move.
pub type Verdict = loses | wins_by(Coin) | undecided

pub spec fn Verdict.is_right(self, words: [u64]) -> Bool {
  match self {
    :loses => not is_won(words)
    :wins_by(move) => is_winning_move(words, move)
    :undecided => true
  }
}

// Searching a position takes about as long as going through this many words of a wider one.
const words_per_position = 200

pub type Endgame {
  pub readonly tried_count: Int = 0,
  pub readonly unfinished: List<u64> = [],  // These are the fingerprints of the line it paused on.
  words_left: Int = 0,
  refutations: RefutationStack = RefutationStack.new(),
  moves: Moves = Moves.new(),
  batch: Box<Batch> = Batch.new(),
}

pub fn Endgame.new() -> Endgame {
  claim result.is_idle()

  Endgame {}
}

pub spec fn Endgame.is_idle(self) -> Bool { @refutations.size == 0 }

// Says whether all that it has been given is true of the position.
pub spec fn Endgame.suits(self, position: Narrow) -> Bool {
  are_true(@refutations.entries(), position)
}

// Tells the next `solve` that two of its position's moves leave a lost position, and that neither
// pays the other.
pub inline fn Endgame.give(edit self, move: Amount, reply: Amount, lost: Narrow) {
  claim every position: Narrow {
    if (old self).suits(position) and refutes(position.words(), move, reply, lost.words()) {
      @suits(position)
    }
  }

  @refutations.push(Narrow.pair(move, reply), lost)
}

// The verdict is undecided only if the words have run out, and then the fresh memo has grown.
pub simd fn Endgame.solve(
  edit self,
  position: Narrow,
  settled: Memo,
  edit fresh: Memo,
  edit words_left: Int,
) -> Verdict {
  proved require is_position(position.words()),
    @suits(position),
    settled.is_sound(),
    fresh.is_sound()
  claim result.is_right(position.words())
  claim @is_idle() and fresh.is_sound() and fresh.layout == old fresh.layout

  simd512.enable()
  simd.enable_gathers()
  @words_left = words_left
  @unfinished.clear()
  verdict = @decide(position, Narrow.only(1), settled, edit fresh)
  words_left = @words_left
  @refutations.truncate(0)
  verdict
}

// The moves in `scouted` are already known not to lead to a position in the memos.
inline fn Endgame.decide(
  edit self,
  position: Narrow,
  scouted: Narrow,
  settled: Memo,
  edit fresh: Memo,
) -> Verdict {
  proved require is_position(position.words()),
    @suits(position),
    settled.is_sound(),
    fresh.is_sound()
  claim result.is_right(position.words())
  claim @refutations.entries() == (old @refutations).entries()
  claim fresh.is_sound() and fresh.layout == old fresh.layout

  memos = Memos { settled, fresh }
  skipped = position.union(Narrow.only(1)).union(@refutations.refuted_in(position))
  proof refuted_moves_are_skipped(@refutations.entries(), position, skipped)
  if @scout(position, skipped.union(scouted), memos) is some(move) { return :wins_by(move) }

  hash = fingerprint.of_narrow(position)
  if memos.may_have(hash) and memos.has_narrow(position, hash) {
    proof memo.found_position_is_lost(memos, position)
    return :loses
  }

  size = @refutations.size
  verdict = @search(position, skipped, settled, edit fresh)
  @refutations.truncate(size)
  if verdict is :undecided { @unfinished.push(hash) }
  verdict
}

// The inherited amounts are payable or already refuted.
simd fn Endgame.search(
  edit self,
  position: Narrow,
  inherited: Narrow,
  settled: Memo,
  edit fresh: Memo,
) -> Verdict {
  proved require is_ready(@refutations.entries(), position, inherited),
    settled.is_sound(),
    fresh.is_sound()
  claim result.is_right(position.words())
  claim (old @refutations).entries().is_prefix_of(@refutations.entries())
  claim fresh.is_sound() and fresh.layout == old fresh.layout

  simd512.enable()
  simd.enable_gathers()
  @words_left -= words_per_position
  var skipped = inherited
  paired = inherited.complement()
  if @refute_pairs(position, edit skipped, Memos { settled, fresh }) is some(winner) {
    return :wins_by(winner)
  }

  held = fresh.position_count
  while skipped.first_missing() is some(move) {
    invariant is_ready(@refutations.entries(), position, skipped)

    has_grown = fresh.position_count > held
    if has_grown and @words_left <= 0 { return :undecided }

    next = position.closed_under(move)
    proof move_is_tried(@refutations.entries(), position, skipped, move, next)
    match @decide(next, if has_grown { Narrow.only(1) } else { paired }, settled, edit fresh) {
      :loses => return :wins_by(move)
      :undecided => return :undecided
      :wins_by(reply) => {
        lost = next.closed_under(reply)
        proof rules.smallest_move_is_refuted(position.words(), move, reply, lost.words())
        proof one_more_is_skipped(@refutations.entries(), position, skipped, move, reply, lost)
        @refute(edit skipped, Narrow.pair(move, reply), lost)
      }
    }
  }

  fresh.add_narrow(position)
  :loses
}

// Looks up every two open moves at once, which refutes most of them. If the smaller of two pays the
// larger, it leaves their lost position by itself, and is returned as a winner.
inline fn Endgame.refute_pairs(
  edit self,
  position: Narrow,
  edit skipped: Narrow,
  memos: Memos,
) -> Amount? {
  proved require is_ready(@refutations.entries(), position, skipped), memos.are_sound()
  claim (old @refutations).entries().is_prefix_of(@refutations.entries())
  claim match result {
    some(move) => is_winning_move(position.words(), move)
    none => is_ready(@refutations.entries(), position, skipped)
  }

  proof rules.has_zero(position.words())
  @moves.list(position, skipped)
  @tried_count += @moves.size
  var winner: Amount? = none
  @batch.each_suspect(position, @moves, memos, (first, second, left, hash) => {
    invariant (old @refutations).entries().is_prefix_of(@refutations.entries())
    invariant match winner {
      some(found) => is_winning_move(position.words(), found)
      none => is_ready(@refutations.entries(), position, skipped)
    }

    (move, reply) = (@moves.coin(first), @moves.coin(second))
    pair = Narrow.pair(move, reply)
    if pair.meets(skipped.complement()) and memos.has_narrow(left, hash) {
      proof {
        pair_is_lost(memos, position, move, reply, left)
        if winner is none and not @moves.outcome(first).has(reply) {
          one_more_is_skipped(@refutations.entries(), position, skipped, move, reply, left)
        }
      }

      if @moves.outcome(first).has(reply) { winner = move }
      @refutations.push(pair, left)
      skipped = skipped.union(pair)
    }
  })

  winner
}

// Returns a move that's known to win, of those that aren't skipped.
inline fn Endgame.scout(edit self, position: Narrow, skipped: Narrow, memos: Memos) -> Amount? {
  proved require is_position(position.words()),
    follows(skipped.words(), position.words()),
    contains(skipped.words(), 1),
    memos.are_sound()
  claim if result is some(move) { is_winning_move(position.words(), move) }
  claim @refutations == old @refutations

  @moves.list(position, skipped)
  for at in 0..@moves.size by lane_count {
    var hashes = [u64(0); lane_count]
    for lane in 0..lane_count {
      hashes[lane] = fingerprint.of_narrow(@moves.outcome(at + lane))
    }

    var passed = memos.may_have_each(hashes)
    while passed != 0 {
      index = at + passed.trailing_zeros()
      if index >= @moves.size { break }
      outcome = @moves.outcome(index)
      hash = fingerprint.of_narrow(outcome)
      memos.settled.prefetch(outcome, hash)
      if memos.has_narrow(outcome, hash) {
        proof {
          rules.closure_is_position(position.words(), @moves.coin(index))
          memo.found_position_is_lost(memos, outcome)
        }

        return @moves.coin(index)
      }

      passed &= passed - 1
    }
  }

  none
}

inline fn Endgame.refute(edit self, edit skipped: Narrow, pair: Narrow, lost: Narrow) {
  @refutations.push(pair, lost)
  skipped = skipped.union(pair)
}
