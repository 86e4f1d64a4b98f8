// Decides one move of the root by a depth-first search, trying the smallest coins first.
//
// Most moves are never tried, because they're already refuted. Say that a move x loses to the reply
// y, since the two leave a lost position L.
// - Then y loses to x, which leaves the same L. The coin x can still be minted after y, for if y
//   paid it, y would be a smaller move that wins outright, and x wouldn't have been tried.
// - After any other coins that L can pay, x and y still leave L, so each still loses to the same
//   reply. Those coins can't pay either one, since neither is a sum of smaller amounts of L.
//
// The memo has only lost positions, so before any move of a position is tried, all are scouted for
// one that leads to those.
//
// A line keeps its own stack, so it can pause, and a game of any length fits. It hands each narrow
// position to an Endgame.
import cpu/simd
import cpu/simd512
import ./amounts { Coin, word_bits }
import ./endgame { Endgame, Verdict }
import ./fingerprint
import ./memo { Memo, Memos }
import ./narrow { Narrow }
import ./position { Position }
import ./root { Refutation, Root }
import ./rules
import ./wide_batch { Suspect, WideBatch }

// Work is counted in words of bit vectors. Besides those, a step takes about as long as this many.
const words_per_scouting = 60
const words_per_paired_move = 20

// A position on the line of play that's being searched.
type Frame {
  position: Position,
  skipped: List<u64> = [],  // These amounts are payable or refuted.
  move: Coin = 1,  // This is the last one tried. Minting 1 loses, so it needs no trying.
  scouted: Coin? = none,  // This is the last move that's been scouted, until they all have.
  paired: Coin? = none,  // This is the last that's been in a batch, unless it's too wide for one.
  refutations: List<Refutation> = [],
  first_lost_word: Size = 0,  // This is where the frame's part of the line's lost words begins.
}

pub type Line {
  pub readonly move: Coin,
  pub readonly pause_count: Int = 0,
  unfinished: List<u64> = [],  // These are the fingerprints of the positions that it paused in.

  // The frame after the current one has the position that its move leads to. Any beyond that are
  // kept only for their memory.
  frames: List<Frame>,
  depth: Size = 0,
  lost_words: List<u64> = [],
}

// What a line needs while it runs, but not while it's paused.
pub type Workspace {
  pub readonly tried_count: Int = 0,
  pub readonly words_left: Int = 0,
  endgame: Endgame = Endgame.new(),
  batch: WideBatch = WideBatch.new(),
}

pub fn Workspace.new() -> Workspace { Workspace {} }

pub fn Line.new(root: Root, move: Coin) -> Line {
  // The frames get copies, since this has room for all of the root's words.
  position = root.position.after(move)
  var line = Line { move, frames: List.filled_by(2, _ => Frame { position }) }
  line.frames[0].start(move, root.refutations, root.lost_words, [])
  line
}

pub fn Line.position(self) -> read Position { @frames[0].position }

// Returns the verdict for the player who has to answer the root's move. It's undecided if the
// search pauses, which it does once it has gone through `max_words` of bit vectors.
pub fn Line.advance(
  edit self,
  root: Root,
  settled: Memo,
  edit fresh: Memo,
  edit work: Workspace,
  max_words: Int,
) -> Verdict {
  work.words_left = max_words
  while work.words_left > 0 {
    var verdict = @step(root, settled, edit fresh, edit work)
    while verdict is not :undecided {
      if @depth == 0 { return verdict }
      verdict = @ascend(verdict)
    }
  }

  @pause_count += 1
  @unfinished = @frames[..=@depth].map(frame => fingerprint.of(frame.position.payable))
  if @frames[@depth].position.is_narrow() { @unfinished.extend(work.endgame.unfinished) }
  :undecided
}

// Says whether both lines paused inside the same position.
pub fn Line.overlaps(self, other: Line) -> Bool {
  @unfinished.any(hash => other.unfinished.has(hash))
}

// Does the next piece of work on the current position, and returns its verdict if that settles it.
inline fn Line.step(
  edit self,
  root: Root,
  settled: Memo,
  edit fresh: Memo,
  edit work: Workspace,
) -> Verdict {
  frame = @frames[@depth]
  work.words_left -= frame.skipped.size
  if frame.position.is_narrow() { return @solve_endgame(root, settled, edit fresh, edit work) }
  if frame.scouted is some(scouted) { return @scout(scouted, Memos { settled, fresh }, edit work) }

  move = amounts.first_missing(frame.skipped, frame.move + 1) else {
    fresh.add(frame.position)
    return :loses
  }

  if frame.paired is some(paired) and move > paired {
    return @refute_pairs(move, Memos { settled, fresh }, edit work)
  }

  if frame.paired is none { work.tried_count += 1 }
  @frames[@depth].move = move
  if @is_known_to_win(move, Memos { settled, fresh }) { return :wins_by(move) }
  work.words_left -= @frames[@depth].refutations.size / 2
  @descend(root)
  :undecided
}

// Leaves the position that the move leads to in the next frame.
inline fn Line.make_move(edit self, move: Coin) {
  @frames.edit_two(@depth, @depth + 1, (frame, next) => {
    next.position.copy_from(frame.position)
    next.position.mint(move)
  })
}

fn Line.is_known_to_win(edit self, move: Coin, memos: Memos) -> Bool {
  @make_move(move)
  next = @frames[@depth + 1].position
  hash = fingerprint.of(next.payable)
  memos.may_have(hash) and memos.has(next, hash)
}

fn Line.solve_endgame(
  self,
  root: Root,
  settled: Memo,
  edit fresh: Memo,
  edit work: Workspace,
) -> Verdict {
  proved require @depth < @frames.size and @frames[@depth].position.is_narrow()

  frame = @frames[@depth]
  for refutation in frame.refutations {
    words = if refutation.is_from_root { root.lost_words[..] } else { @lost_words[..] }
    lost = Narrow.of(words[refutation.start..refutation.end])
    work.endgame.give(refutation.move, refutation.reply, lost)
  }

  proof rules.same_set_is_position(
    frame.position.payable,
    Narrow.of(frame.position.payable).words(),
  )
  tried_before = work.endgame.tried_count
  verdict =
    work.endgame.solve(Narrow.of(frame.position.payable), settled, edit fresh, edit work.words_left)
  work.tried_count += work.endgame.tried_count - tried_before
  verdict
}

// Looks through the next moves after `scouted` for one that's known to win.
simd fn Line.scout(edit self, scouted: Coin, memos: Memos, edit work: Workspace) -> Verdict {
  simd512.enable()
  simd.enable_gathers()
  var last: Coin = scouted
  winner = @frames.edit_two(@depth, @depth + 1, (frame, next) => {
    work.batch.find_move(frame.position, frame.skipped, edit last, memos, (move, hash) => {
      next.position.copy_from(frame.position)
      next.position.mint(move)
      memos.has(next.position, hash)
    })
  })

  edit frame = @frames[@depth]
  work.words_left -= words_per_scouting + 4 * frame.skipped.size
  if winner is some(move) { return :wins_by(move) }
  frame.scouted = if amounts.first_missing(frame.skipped, last + 1) is none { none } else { last }
  :undecided
}

// Looks up every two of the next open moves at once, which refutes most of them.
simd fn Line.refute_pairs(edit self, first: Coin, memos: Memos, edit work: Workspace) -> Verdict {
  simd512.enable()
  simd.enable_gathers()
  edit frame = @frames[@depth]
  work.batch.list_pairs(frame.position, frame.skipped, first - 1, memos)
  frame.paired = work.batch.moves[work.batch.moves.size - 1]
  work.tried_count += work.batch.moves.size
  work.words_left -= work.batch.moves.size * (words_per_paired_move + frame.skipped.size)

  for suspect in work.batch.suspects {
    Suspect { move, reply, hash } = suspect
    skipped = @frames[@depth].skipped
    if amounts.has(skipped, move) and amounts.has(skipped, reply) { continue }

    @make_move(move)
    edit left = @frames[@depth + 1].position
    needs_no_reply = left.can_pay(reply)
    left.mint(reply)
    if not memos.has(left, hash) { continue }
    if needs_no_reply { return :wins_by(move) }
    @refute(move, reply)
  }

  :undecided
}

// Starts on the position that the current move leads to.
fn Line.descend(edit self, root: Root) {
  @frames.edit_two(@depth, @depth + 1, (frame, next) => {
    next.start(frame.move, frame.refutations, root.lost_words, @lost_words)
  })

  @depth += 1
  if @depth + 1 == @frames.size { @frames.push(Frame { position: @frames[@depth].position }) }
}

// Goes back from a position with this verdict, and returns the verdict on the one before it.
fn Line.ascend(edit self, verdict: Verdict) -> Verdict {
  @lost_words.truncate(@frames[@depth].first_lost_word)
  @depth -= 1

  :wins_by(reply) = verdict else return :wins_by(@frames[@depth].move)
  @frames[@depth + 1].position.mint(reply)
  @refute(@frames[@depth].move, reply)
  :undecided
}

// Records that two moves lose to each other. The next frame has the position that they leave.
fn Line.refute(edit self, move: Coin, reply: Coin) {
  start = @lost_words.size
  @lost_words.extend(@frames[@depth + 1].position.payable)
  end = @lost_words.size
  refutation = Refutation { move: u32(move), reply: u32(reply), start, end, is_from_root: false }
  edit frame = @frames[@depth]
  frame.refutations.push(refutation)
  skip(edit frame.skipped, refutation)
}

// Gets ready to search a position that a coin led to, with the refutations that still hold there.
// Which ones do is hard to predict, so choosing them takes no branch.
fn Frame.start(
  edit self,
  minted: Coin,
  earlier: [Refutation],
  root_words: [u64],
  line_words: [u64],
) {
  @move = 1
  (@scouted, @paired) = if @position.payable.size <= wide_batch.max_words {
    (1, 1)
  } else {
    (none, none)
  }

  @first_lost_word = line_words.size

  @refutations.extend(earlier[min(@refutations.size, earlier.size)..])  // This only makes room.
  edit kept = @refutations[..]
  var kept_count = 0
  for index, refutation in earlier {
    words = if refutation.is_from_root { root_words } else { line_words }
    at = refutation.start + minted / word_bits
    word = words[min(at, refutation.end - 1)]
    kept[kept_count] = earlier[index]
    kept_count += Int((at >= refutation.end) | ((word >> (minted % word_bits)) & 1 == 1))
  }

  @refutations.truncate(kept_count)
  @skipped.clear()
  @skipped.extend(@position.payable)
  edit skipped = @skipped[..]
  for refutation in @refutations { skip(edit skipped, refutation) }
}

inline fn skip(edit skipped: [u64], refutation: Refutation) {
  amounts.add(edit skipped, refutation.move)
  amounts.add(edit skipped, refutation.reply)
}
