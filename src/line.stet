// Decides one move of the root by a depth-first search, trying the smallest coins first.
//
// Most moves are never tried, because they're already refuted. Say that a move x loses to the reply
// y, since the two leave a lost position L.
// - Then y loses to x, which leaves the same L. The coin x can still be minted after y, for if y
//   paid it, y would be a smaller move that wins outright, and x wouldn't have been tried.
// - After any other coins that L can pay, x and y still leave L, so each still loses to the same
//   reply. Those coins can't pay either one, since neither is a sum of smaller amounts of L.
//
// The memo has only lost positions, so before any move of a position is tried, all are scouted for
// one that leads to those.
//
// A line keeps its own stack, so it can pause, and a game of any length fits. It hands each narrow
// position to an Endgame.
part proofs/line

import cpu/simd
import cpu/simd512
import ./amounts { Coin, closure, contains }
import ./endgame { Endgame, Verdict }
import ./fingerprint
import ./memo { Memo, Memos }
import ./narrow { Narrow }
import ./position { Position }
import ./refutation { Refutation }
import ./root { Root }
import ./rules { can_skip, follows, is_move, is_same_set, is_winning_move, is_won, refutes }
import ./wide_batch { Suspect, WideBatch }

// Work is counted in words of bit vectors. Besides those, a step takes about as long as this many.
const words_per_scouting = 60
const words_per_paired_move = 20

// How far batches have gone through a position's moves. First all are scouted for one that's known
// to win. Then they're looked up in pairs, each just before it would be tried.
type Stage =
  | scouting(Coin)  // This is the last move that's been scouted.
  | pairing(Coin)   // This is the last move that's been paired.
  | unbatched       // The position is too wide for a batch, so its moves are just tried in turn.

// A position on the line of play that's being searched.
type Frame {
  position: Position,
  skipped: List<u64> = [],  // These amounts are payable or refuted.
  move: Coin = 1,           // This is the last one tried. Minting 1 loses, so it needs no trying.
  stage: Stage = :unbatched,
  refutations: List<Refutation> = [],
  first_lost_word: Size = 0,  // This is where the frame's part of the line's lost words begins.
}

pub type Line {
  pub readonly move: Coin,
  pub readonly pause_count: Int = 0,
  unfinished: List<u64> = [],  // These are the fingerprints of the positions that it paused in.

  // The frame after the current one has the position that its move leads to. Any beyond that are
  // kept only for their memory.
  frames: List<Frame>,
  depth: Size = 0,
  lost_words: List<u64> = [],

  // These are the root's position and lost words, as they were when the line began.
  origin: ProofOnly<List<u64>>,
  root_words: ProofOnly<List<u64>>,
}

// What a line needs while it runs, but not while it's paused.
pub type Workspace {
  pub readonly tried_count: Int = 0,
  pub readonly words_left: Int = 0,
  endgame: Endgame = Endgame.new(),
  batch: WideBatch = WideBatch.new(),
}
  claim @endgame.is_idle()

pub fn Workspace.new() -> Workspace { Workspace {} }

pub fn Line.new(root: Root, move: Coin) -> Line {
  proved require move >= 2, not root.has_decided(move)
  claim result.move == move and result.is_from(root) and result.can_go_on()

  // The frames get copies, since this has room for all of the root's words.
  position = root.position.after(move)
  var line = Line {
    move,
    frames: List.filled_by(2, _ => Frame { position }),
    origin: proof_only(root.position.payable),
    root_words: proof_only(root.lost_words),
  }

  line.frames[0].start(
    move,
    root.refutations,
    root.lost_words,
    [],
    proof_only(root.position.payable),
  )
  proof rules.next_position(position.payable, root.position.payable, move)
  line
}

// Says whether the line is about a move of this root, and has decided nothing wrongly so far.
pub spec fn Line.is_from(self, root: Root) -> Bool {
  @origin == root.position.payable and @root_words.is_prefix_of(root.lost_words) and @is_sound()
}

// Says whether its current position is still to be decided.
pub spec fn Line.can_go_on(self) -> Bool {
  @depth < @frames.size and not is_winning_move(@current(), @frames[@depth].move)
}

pub fn Line.position(self) -> read Position { @frames[0].position }

// Returns the verdict for the player who has to answer the root's move. It's undecided if the
// search pauses, which it does once it has gone through `max_words` of bit vectors.
pub fn Line.advance(
  edit self,
  root: Root,
  settled: Memo,
  edit fresh: Memo,
  edit work: Workspace,
  max_words: Int,
) -> Verdict {
  proved require @is_from(root), @can_go_on(), Memos { settled, fresh }.cover(@origin)
  claim result.is_right(closure(root.position.payable, @move))
  claim @is_from(root) and @move == old @move and (result is not :undecided or @can_go_on())
  claim fresh.is_sound() and fresh.layout == old fresh.layout

  work.words_left = max_words
  if @pause_count == 0 and @is_known_to_be_lost(Memos { settled, fresh }) { return :loses }
  while work.words_left > 0 {
    var verdict = @step(root, settled, edit fresh, edit work)
    while verdict is not :undecided {
      invariant @is_from(root) and @move == old @move and @has_verdict(verdict)

      if @depth == 0 {
        proof endgame.same_set_has_same_verdict(verdict, @current(), closure(@origin, @move))
        return verdict
      }

      verdict = @ascend(verdict)
    }
  }

  @pause_count += 1
  @unfinished = @frames[..=@depth].map(frame => fingerprint.of(frame.position.payable))
  if @frames[@depth].position.is_narrow() { @unfinished.extend(work.endgame.unfinished) }
  :undecided
}

// Says whether both lines paused inside the same position.
pub fn Line.overlaps(self, other: Line) -> Bool {
  @unfinished.any(hash => other.unfinished.has(hash))
}

// An earlier search may have been through the position that the line begins with.
fn Line.is_known_to_be_lost(self, memos: Memos) -> Bool {
  proved require @is_sound(), memos.cover(@origin)
  claim if result { not is_won(closure(@origin, @move)) }

  position = @position()
  hash = fingerprint.of(position.payable)
  proof {
    prove @path()[0].fits(@origin, @root_words, @lost_words)
    rules.same_set_has_same_verdict(position.payable, closure(@origin, @move))
    if memos.hold(position.payable) { memo.found_wide_position_is_lost(memos, position, @origin) }
  }

  memos.may_have(hash) and memos.has(position, hash)
}

// Does the next piece of work on the current position, and returns its verdict if that settles it.
inline fn Line.step(
  edit self,
  root: Root,
  settled: Memo,
  edit fresh: Memo,
  edit work: Workspace,
) -> Verdict {
  proved require @is_from(root), @can_go_on(), Memos { settled, fresh }.cover(@origin)
  claim @continues(old self) and @has_verdict(result)
  claim fresh.is_sound() and fresh.layout == old fresh.layout

  frame = @frames[@depth]
  proof current_frame_is_sound(self)
  work.words_left -= frame.skipped.size
  if frame.position.is_narrow() { return @solve_endgame(root, settled, edit fresh, edit work) }
  if frame.stage is :scouting(scouted) {
    return @scout(scouted, Memos { settled, fresh }, edit work)
  }

  move = amounts.first_missing(frame.skipped, frame.move + 1) else {
    proof {
      rules.no_winner_is_lost(@current())
      rules.follows_is_transitive(@current(), @origin, fresh.layout.start)
    }

    fresh.add(frame.position)
    return :loses
  }

  if frame.stage is :pairing(paired) and move > paired {
    return @refute_pairs(move, Memos { settled, fresh }, edit work)
  }

  if frame.stage is :unbatched { work.tried_count += 1 }
  @frames[@depth].move = move
  proof current_frame_is_replaced(self, old self)
  if @is_known_to_win(move, Memos { settled, fresh }) { return :wins_by(move) }
  work.words_left -= @frames[@depth].refutations.size / 2
  @descend(root)
  :undecided
}

// Leaves the position that the move leads to in the next frame.
inline fn Line.make_move(edit self, move: Coin) {
  claim @has_same_path(old self) and @depth + 1 < @frames.size
  claim is_same_set(@frames[@depth + 1].position.payable, closure(@current(), move))

  @frames.edit_two(@depth, @depth + 1, (frame, next) => {
    next.position.copy_from(frame.position)
    next.position.mint(move)
  })
}

fn Line.is_known_to_win(edit self, move: Coin, memos: Memos) -> Bool {
  proved require @is_sound(), memos.cover(@origin)
  claim @has_same_path(old self) and @depth + 1 < @frames.size
  claim is_same_set(@frames[@depth + 1].position.payable, closure(@current(), move))
  claim if result { not is_won(closure(@current(), move)) }

  @make_move(move)
  next = @frames[@depth + 1].position
  hash = fingerprint.of(next.payable)
  proof move_is_looked_up(memos, @origin, @frames[@depth].position, move, next)
  memos.may_have(hash) and memos.has(next, hash)
}

fn Line.solve_endgame(
  self,
  root: Root,
  settled: Memo,
  edit fresh: Memo,
  edit work: Workspace,
) -> Verdict {
  proved require @is_from(root),
    @frames[@depth].position.is_narrow(),
    settled.is_sound(),
    fresh.is_sound()
  claim result.is_right(@current())
  claim fresh.is_sound() and fresh.layout == old fresh.layout

  frame = @frames[@depth]
  spec position = Narrow.of(frame.position.payable)
  proof current_frame_is_sound(self)
  for refutation in frame.refutations {
    invariant work.endgame.suits(position)

    lost = Narrow.of(refutation.lost_payable(root.lost_words, @lost_words))
    proof narrow_position_is_refuted(frame.position, refutation, lost)
    work.endgame.give(refutation.move, refutation.reply, lost)
  }

  tried_before = work.endgame.tried_count
  verdict =
    work.endgame.solve(Narrow.of(frame.position.payable), settled, edit fresh, edit work.words_left)
  work.tried_count += work.endgame.tried_count - tried_before
  proof endgame.same_set_has_same_verdict(verdict, position.words(), frame.position.payable)
  verdict
}

// Looks through the next moves after `scouted` for one that's known to win.
simd fn Line.scout(edit self, scouted: Coin, memos: Memos, edit work: Workspace) -> Verdict {
  proved require @is_sound(), @can_go_on(), memos.cover(@origin)
  claim @continues(old self) and @has_verdict(result)

  simd512.enable()
  simd.enable_gathers()
  proof current_frame_is_sound(self)
  var last: Coin = scouted
  winner = @frames.edit_two(@depth, @depth + 1, (frame, next) => {
    work.batch.find_move(frame.position, frame.skipped, edit last, memos, (move, hash) => {
      next.position.copy_from(frame.position)
      next.position.mint(move)
      proof move_is_looked_up(memos, old @origin, frame.position, move, next.position)
      memos.has(next.position, hash)
    })
  })

  prove @has_same_path(old self)
  edit frame = @frames[@depth]
  work.words_left -= words_per_scouting + 4 * frame.skipped.size
  if winner is some(move) { return :wins_by(move) }
  is_finished = amounts.first_missing(frame.skipped, last + 1) is none
  frame.stage = if is_finished { :pairing(1) } else { :scouting(last) }
  proof current_frame_is_replaced(self, old self)
  :undecided
}

// Looks up every two of the next open moves at once, which refutes most of them.
simd fn Line.refute_pairs(edit self, first: Coin, memos: Memos, edit work: Workspace) -> Verdict {
  proved require @is_sound(), @can_go_on(), memos.cover(@origin)
  claim @continues(old self) and @has_verdict(result)

  simd512.enable()
  simd.enable_gathers()
  spec words = @current()
  proof current_frame_is_sound(self)
  edit frame = @frames[@depth]
  work.batch.list_pairs(frame.position, frame.skipped, first - 1, memos)
  frame.stage = :pairing(work.batch.moves[work.batch.moves.size - 1])
  work.tried_count += work.batch.moves.size
  work.words_left -= work.batch.moves.size * (words_per_paired_move + frame.skipped.size)
  proof current_frame_is_replaced(self, old self)

  for suspect in work.batch.suspects {
    invariant @continues(old self) and @can_go_on() and @current() == words

    Suspect { move, reply, hash } = suspect
    skipped = @frames[@depth].skipped
    if amounts.has(skipped, move) and amounts.has(skipped, reply) { continue }

    @make_move(move)
    edit left = @frames[@depth + 1].position
    needs_no_reply = left.can_pay(reply)
    spec after_move = left
    left.mint(reply)
    proof pair_is_looked_up(memos, old @origin, words, move, reply, after_move, left)
    if not memos.has(left, hash) { continue }
    if needs_no_reply { return :wins_by(move) }
    @refute(move, reply)
  }

  :undecided
}

// Starts on the position that the current move leads to.
fn Line.descend(edit self, root: Root) {
  proved require @is_from(root),
    @depth + 1 < @frames.size,
    @frames[@depth].leads_to(@frames[@depth + 1])
  claim @continues(old self) and @can_go_on()

  proof current_frame_is_sound(self)
  parent: ProofOnly<List<u64>> = proof_only(@current())
  @frames.edit_two(@depth, @depth + 1, (frame, next) => {
    next.start(frame.move, frame.refutations, root.lost_words, @lost_words, parent)
  })

  @depth += 1
  if @depth + 1 == @frames.size { @frames.push(Frame { position: @frames[@depth].position }) }
  proof frame_is_added(self, old self)
}

// Goes back from a position with this verdict, and returns the verdict on the one before it.
fn Line.ascend(edit self, verdict: Verdict) -> Verdict {
  proved require @is_sound(), @depth > 0, verdict is not :undecided, verdict.is_right(@current())
  claim @continues(old self) and @has_verdict(result)

  @lost_words.truncate(@frames[@depth].first_lost_word)
  @depth -= 1
  proof {
    frame_is_removed(self, old self)
    current_frame_is_sound(self)
    verdict_is_passed_back(@frames[@depth], @frames[@depth + 1], verdict)
  }

  :wins_by(reply) = verdict else return :wins_by(@frames[@depth].move)
  @frames[@depth + 1].position.mint(reply)
  @refute(@frames[@depth].move, reply)
  :undecided
}

// Records that two moves lose to each other. The next frame has the position that they leave.
fn Line.refute(edit self, move: Coin, reply: Coin) {
  proved require @is_sound(),
    @depth + 1 < @frames.size,
    refutes(@current(), move, reply, @frames[@depth + 1].position.payable)
  claim @continues(old self) and @current() == (old self).current()
  claim @frames[@depth].move == (old @frames)[old @depth].move
  claim not is_winning_move(@current(), move)

  spec lost = @frames[@depth + 1].position.payable
  proof {
    current_frame_is_sound(self)
    rules.refuted_moves_lose(@current(), move, reply, lost)
  }

  refutation = Refutation.store(move, reply, @frames[@depth + 1].position, :line, edit @lost_words)
  edit frame = @frames[@depth]
  frame.refutations.push(refutation)
  skip(edit frame.skipped, refutation)
  proof current_frame_is_replaced(self, old self)
}

// Gets ready to search a position that a coin led to, with the refutations that still hold there.
// The parent is the position before the coin.
fn Frame.start(
  edit self,
  minted: Coin,
  earlier: [Refutation],
  root_words: [u64],
  line_words: [u64],
  parent: ProofOnly<List<u64>>,
) {
  proved require is_same_set(@position.payable, closure(parent, minted))
  proved require every refutation in earlier {
    can_inherit(refutation, parent, minted) and refutation.is_stored(root_words, line_words)
  }

  claim @position == old @position and @move == 1 and @first_lost_word == line_words.size
  claim @is_sound() and every refutation in @refutations { earlier.has(refutation) }

  @move = 1
  @stage = if wide_batch.can_hold(@position) { :scouting(1) } else { :unbatched }
  @first_lost_word = line_words.size

  @refutations.clear()
  @refutations.reserve(earlier.size)
  @skipped.clear()
  @skipped.extend(@position.payable)
  edit skipped = @skipped[..]
  for refutation in earlier {
    if not refutation.lost_can_pay(minted, root_words, line_words) { continue }

    proof inherited_refutation_holds(refutation, @position.payable, parent, minted)
    @refutations.push(refutation)
    skip(edit skipped, refutation)
  }
}

inline fn skip(edit skipped: [u64], refutation: Refutation) {
  claim skipped.size == old skipped.size
  claim every amount: Int {
    contains(skipped, amount)
      == (amount == refutation.move or amount == refutation.reply or contains(old skipped, amount))
  }

  amounts.add(edit skipped, refutation.move)
  amounts.add(edit skipped, refutation.reply)
}
