// Decides one move of the root by a depth-first search, trying the smallest coins first.
//
// Most moves are never tried, because they're already refuted. Say that a move x loses to the reply
// y, since the two leave a lost position L.
// - Then y loses to x, which leaves the same L. The coin x can still be minted after y, for if y
//   paid it, y would be a smaller move that wins outright, and x wouldn't have been tried.
// - After any other coins that L can pay, x and y still leave L, so each still loses to the same
//   reply. Those coins can't pay either one, since neither is a sum of smaller amounts of L.
//
// The memo has only lost positions, so before any move of a position is tried, all are scouted for
// one that leads to those.
//
// A line keeps its own stack, so it can pause, and a game of any length fits. It hands each narrow
// position to an Endgame.
import cpu/simd
import cpu/simd512
import ./amounts { Coin }
import ./endgame { Endgame, Verdict }
import ./lookahead { Lookahead }
import ./memo { Memo, Memos }
import ./narrow { Narrow }
import ./position { Position }
import ./root { Refutation, Root }
import ./wide_batch { WideBatch }

// A position on the line of play that's being searched.
type Frame {
  position: Position,
  skipped: List<u64> = [],  // These amounts are payable or refuted.
  move: Coin = 1,           // This is the last one tried. Minting 1 loses, so it needs no trying.
  scouted: Coin? = none,    // This is the last move that's been scouted, until they all have.
  paired: Coin = 1,         // This is the last move that's been in a batch.

  // Where this frame's part of each of the line's stacks begins.
  first_refutation: Size = 0,
  first_lost_word: Size = 0,
}

pub type Line {
  pub readonly move: Coin,

  // The frame after the current one has the position that its move leads to. Any beyond that are
  // kept only for their memory.
  frames: List<Frame>,
  depth: Size = 0,
  refutations: List<Refutation> = [],
  lost_words: List<u64> = [],
}

// What a line needs while it runs, but not while it's paused.
pub type Workspace {
  pub readonly tried_count: Int = 0,
  pub readonly words_left: Int = 0,
  endgame: Endgame = Endgame.new(),
  batch: WideBatch = WideBatch.new(),
  suspects: List<(Coin, Coin)> = [],
  lookahead: Lookahead = Lookahead.new(),
}

pub fn Workspace.new() -> Workspace { Workspace {} }

pub fn Line.new(root: Root, move: Coin) -> Line {
  position = root.position.after(move)
  var line = Line { move, frames: [Frame { position }, Frame { position }] }
  line.frames[0].start(0, 0)
  for refutation in root.refutations { line.inherit(root, refutation, move) }
  line
}

pub fn Line.position(self) -> read Position { @frames[0].position }

// Returns the verdict for the player who has to answer the root's move. It's undecided if the
// search pauses, which it does once it has gone through `max_words` of bit vectors.
pub fn Line.advance(
  edit self,
  root: Root,
  settled: Memo,
  edit fresh: Memo,
  edit work: Workspace,
  max_words: Int,
) -> Verdict {
  work.words_left = max_words
  while work.words_left > 0 {
    var verdict = @step(root, settled, edit fresh, edit work)
    while verdict is not :undecided {
      if @depth == 0 { return verdict }
      verdict = @ascend(verdict)
    }
  }

  :undecided
}

// Does the next piece of work on the current position, and returns its verdict if that settles it.
inline fn Line.step(
  edit self,
  root: Root,
  settled: Memo,
  edit fresh: Memo,
  edit work: Workspace,
) -> Verdict {
  frame = @frames[@depth]
  work.words_left -= frame.skipped.size
  if frame.position.is_narrow() { return @solve_endgame(root, settled, edit fresh, edit work) }
  if frame.scouted is some(scouted) { return @scout(scouted, Memos { settled, fresh }, edit work) }

  move = amounts.first_missing(frame.skipped, frame.move + 1) else {
    fresh.add(frame.position)
    return :loses
  }

  if move > frame.paired {
    return @refute_pairs(move, Memos { settled, fresh }, edit work)
  }

  @frames[@depth].move = move
  if @is_known_to_win(move, Memos { settled, fresh }) { return :wins_by(move) }
  @descend(root)
  :undecided
}

// Leaves the position that the move leads to in the next frame.
inline fn Line.make_move(edit self, move: Coin) {
  @frames.edit_two(@depth, @depth + 1, (frame, next) => {
    next.position.copy_from(frame.position)
    next.position.mint(move)
  })
}

fn Line.is_known_to_win(edit self, move: Coin, memos: Memos) -> Bool {
  @make_move(move)
  memos.has(@frames[@depth + 1].position)
}

fn Line.solve_endgame(
  self,
  root: Root,
  settled: Memo,
  edit fresh: Memo,
  edit work: Workspace,
) -> Verdict {
  frame = @frames[@depth]
  for refutation in @refutations[frame.first_refutation..] {
    work.endgame.give(refutation.move, refutation.reply, Narrow.of(@lost(root, refutation)))
  }

  tried_before = work.endgame.tried_count
  verdict =
    work.endgame.solve(Narrow.of(frame.position.payable), settled, edit fresh, edit work.words_left)
  work.tried_count += work.endgame.tried_count - tried_before
  verdict
}

// Looks through the moves after `scouted` for one that's known to win, until the words run out.
simd fn Line.scout(edit self, scouted: Coin, memos: Memos, edit work: Workspace) -> Verdict {
  simd512.enable()
  work.lookahead.load(@frames[@depth].position)
  var last = scouted
  while amounts.first_missing(@frames[@depth].skipped, last + 1) is some(move) {
    if memos.may_have(work.lookahead.fingerprint_after(move)) and @is_known_to_win(move, memos) {
      return :wins_by(move)
    }

    last = move
    work.words_left -= @frames[@depth].skipped.size
    if work.words_left <= 0 {
      @frames[@depth].scouted = last
      return :undecided
    }
  }

  @frames[@depth].scouted = none
  :undecided
}

// Looks up every two of the next open moves at once, which refutes most of them.
simd fn Line.refute_pairs(edit self, first: Coin, memos: Memos, edit work: Workspace) -> Verdict {
  simd512.enable()
  simd.enable_gathers()
  edit frame = @frames[@depth]
  work.batch.list(frame.position, frame.skipped, first)
  frame.paired = work.batch.moves[work.batch.moves.size - 1]
  work.tried_count += work.batch.moves.size
  work.words_left -= work.batch.moves.size * frame.skipped.size

  work.suspects.clear()
  work.batch.each_suspect(frame.position, memos, (move, reply) => work.suspects.push((move, reply)))
  for (move, reply) in work.suspects {
    skipped = @frames[@depth].skipped
    if amounts.has(skipped, move) and amounts.has(skipped, reply) { continue }

    @make_move(move)
    edit left = @frames[@depth + 1].position
    needs_no_reply = left.can_pay(reply)
    left.mint(reply)
    if not memos.has(left) { continue }
    if needs_no_reply { return :wins_by(move) }
    @refute(move, reply)
  }

  :undecided
}

// Starts on the position that the current move leads to, with the refutations that still hold
// there.
fn Line.descend(edit self, root: Root) {
  move = @frames[@depth].move
  first_inherited = @frames[@depth].first_refutation
  @depth += 1
  if @depth + 1 == @frames.size { @frames.push(Frame { position: @frames[@depth].position }) }

  end = @refutations.size
  @frames[@depth].start(end, @lost_words.size)
  for index in first_inherited..end { @inherit(root, @refutations[index], move) }
}

inline fn Line.inherit(edit self, root: Root, refutation: Refutation, minted: Coin) {
  if amounts.has(@lost(root, refutation), minted) { @skip(refutation) }
}

// Goes back from a position with this verdict, and returns the verdict on the one before it.
fn Line.ascend(edit self, verdict: Verdict) -> Verdict {
  frame = @frames[@depth]
  @refutations.truncate(frame.first_refutation)
  @lost_words.truncate(frame.first_lost_word)
  @depth -= 1

  :wins_by(reply) = verdict else return :wins_by(@frames[@depth].move)
  @frames[@depth + 1].position.mint(reply)
  @refute(@frames[@depth].move, reply)
  :undecided
}

// Records that two moves lose to each other. The next frame has the position that they leave.
fn Line.refute(edit self, move: Coin, reply: Coin) {
  start = @lost_words.size
  @lost_words.extend(@frames[@depth + 1].position.payable)
  end = @lost_words.size
  @skip(Refutation { move: u32(move), reply: u32(reply), start, end, is_from_root: false })
}

inline fn Line.skip(edit self, refutation: Refutation) {
  edit skipped = @frames[@depth].skipped
  amounts.add(edit skipped, refutation.move)
  amounts.add(edit skipped, refutation.reply)
  @refutations.push(refutation)
}

inline fn Line.lost(self, root: Root, refutation: Refutation) -> [u64] {
  words = if refutation.is_from_root { root.lost_words[..] } else { @lost_words[..] }
  words[refutation.start..refutation.end]
}

fn Frame.start(edit self, first_refutation: Size, first_lost_word: Size) {
  @skipped.clear()
  @skipped.extend(@position.payable)
  @move = 1
  @scouted = 1
  @paired = 1
  @first_refutation = first_refutation
  @first_lost_word = first_lost_word
}
