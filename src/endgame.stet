// The search of narrow positions, which is where nearly all the time goes. It skips refuted moves
// by the same rules as a Line does.
//
// It recurses, since at most 128 moves are left. To pause, it drops the line that it's on. The memo
// keeps what it has found, so getting back there is quick.
import hint
import cpu/simd
import cpu/simd512
import ./amounts { Coin }
import ./batch { Batch }
import ./fingerprint
import ./memo { Memo, Memos }
import ./moves { Moves, lane_count }
import ./narrow { Amount, Narrow }

// How a position ends for the player to move.
pub type Verdict = loses | wins_by(Coin) | undecided

// Two moves that each lose to the other, and the lost position that they leave.
type Refutation { moves: Narrow, lost: Narrow }

// A position's refutations are the stack's from `start` up to `end`.
type Frame { position: Narrow, skipped: Narrow, start: Size, end: Size }

// Searching a position takes about as long as going through this many words of a wider one.
const words_per_position = 200

pub type Endgame {
  pub readonly tried_count: Int = 0,
  words_left: Int = 0,

  // This stack never shrinks. Its first `given_count` are from the wider search.
  refutations: List<Refutation> = [],
  given_count: Size = 0,
  moves: Moves = Moves.new(),
  batch: Box<Batch> = Batch.new(),
}

pub fn Endgame.new() -> Endgame { Endgame {} }

// Tells the next `solve` that two of its position's moves leave a lost position, and that neither
// pays the other.
pub inline fn Endgame.give(edit self, move: Amount, reply: Amount, lost: Narrow) {
  @make_room(@given_count + 1)
  @refutations[@given_count] = Refutation.new(move, reply, lost)
  @given_count += 1
}

// The verdict is undecided only if the words have run out, and then the memo has grown.
pub simd fn Endgame.solve(
  edit self,
  position: Narrow,
  settled: Memo,
  edit fresh: Memo,
  edit words_left: Int,
) -> Verdict {
  simd512.enable()
  simd.enable_gathers()
  given = Frame { position, skipped: position, start: 0, end: replace(edit @given_count, 0) }
  if @known_reply(given, 0, position, Narrow.only(1), Memos { settled, fresh }) is some(move) {
    return :wins_by(move)
  }

  @words_left = words_left
  verdict = @search(given, 0, position, settled, edit fresh)
  words_left = @words_left
  verdict
}

// Searches the position that a move of the parent leads to.
simd fn Endgame.search(
  edit self,
  parent: Frame,
  minted: Amount,
  position: Narrow,
  settled: Memo,
  edit fresh: Memo,
) -> Verdict {
  simd512.enable()
  simd.enable_gathers()
  @words_left -= words_per_position
  var frame = @inherit(parent, minted, position)
  var paired = frame.skipped.complement().union(Narrow.only(1))
  if @refute_pairs(edit frame, Memos { settled, fresh }) is some(winner) { return :wins_by(winner) }

  while frame.skipped.first_missing() is some(move) {
    next = position.closed_under(move)
    memos = Memos { settled, fresh }
    if @known_reply(frame, move, next, paired, memos) is some(reply) {
      @refute(edit frame, move, reply, next.closed_under(reply))
      continue
    }

    hash = fingerprint.of_narrow(next)
    if memos.may_have(hash) and memos.has_narrow(next, hash) { return :wins_by(move) }
    match @search(frame, move, next, settled, edit fresh) {
      :loses => return :wins_by(move)
      :wins_by(reply) => @refute(edit frame, move, reply, next.closed_under(reply))
      :undecided => return :undecided
    }

    if @words_left <= 0 { return :undecided }
    paired = Narrow.only(1)  // The memo has grown since the pairs were looked up.
  }

  fresh.add_narrow(position)
  :loses
}

// Returns a frame with the parent's refutations that still hold once the coin is minted.
inline fn Endgame.inherit(edit self, parent: Frame, minted: Amount, position: Narrow) -> Frame {
  count = parent.end - parent.start
  @make_room(parent.end + count)
  edit stack = @refutations[parent.start..parent.end + count]
  var skipped = position.union(Narrow.only(1)), end = count
  coin = Narrow.only(minted)
  for index in 0..count {
    refutation = stack[index]
    holds = refutation.lost.meets(coin)
    skipped = skipped.union_if(holds, refutation.moves)
    stack[end] = refutation
    end += Int(holds)
  }

  Frame { position, skipped, start: parent.end, end: parent.start + end }
}

// Looks up every two open moves at once, which refutes most of them. If the smaller of two pays the
// larger, it leaves their lost position by itself, and is returned as a winner.
inline fn Endgame.refute_pairs(edit self, edit frame: Frame, memos: Memos) -> Amount? {
  @moves.list(frame.position, frame.skipped)
  @tried_count += @moves.size
  @make_room(frame.end + @moves.size * @moves.size)
  var winner: Amount? = none
  position = frame.position
  @batch.each_suspect(position, @moves, memos, (first, second, left, hash) => {
    (move, reply) = (@moves.coin(first), @moves.coin(second))
    refutation = Refutation.new(move, reply, left)
    if refutation.moves.meets(frame.skipped.complement()) and memos.has_narrow(left, hash) {
      if @moves.outcome(first).has(reply) { winner = move }
      frame.push(edit @refutations, refutation)
    }
  })

  winner
}

// Returns a reply to the frame's move that's known to win, other than those that are ruled out.
inline fn Endgame.known_reply(
  edit self,
  frame: Frame,
  move: Amount,
  next: Narrow,
  ruled_out: Narrow,
  memos: Memos,
) -> Amount? {
  var skipped = next.union(ruled_out)
  coin = Narrow.only(move)
  for refutation in @refutations[frame.start..frame.end] {
    skipped = skipped.union_if(refutation.lost.meets(coin), refutation.moves)
  }

  @moves.list(next, skipped)
  for at in 0..@moves.size by lane_count {
    var hashes = [u64(0); lane_count]
    for lane in 0..lane_count {
      hashes[lane] = fingerprint.of_narrow(@moves.outcome(at + lane))
    }

    var passed = memos.may_have_each(hashes)
    while passed != 0 {
      index = at + passed.trailing_zeros()
      if index >= @moves.size { break }
      outcome = @moves.outcome(index)
      hash = fingerprint.of_narrow(outcome)
      memos.settled.prefetch(outcome, hash)
      if memos.has_narrow(outcome, hash) { return @moves.coin(index) }
      passed &= passed - 1
    }
  }

  none
}

inline fn Endgame.refute(edit self, edit frame: Frame, move: Amount, reply: Amount, lost: Narrow) {
  @make_room(frame.end + 1)
  frame.push(edit @refutations, Refutation.new(move, reply, lost))
}

inline fn Endgame.make_room(edit self, size: Int) {
  if size > @refutations.size {
    hint.cold_path()
    @refutations.grow_to(size, Refutation.new(0, 0, Narrow.only(0)))
  }
}

inline fn Refutation.new(move: Amount, reply: Amount, lost: Narrow) -> Refutation {
  Refutation { moves: Narrow.only(move).union(Narrow.only(reply)), lost }
}

inline fn Frame.push(edit self, edit stack: [Refutation], refutation: Refutation) {
  stack[@end] = refutation
  @end += 1
  @skipped = @skipped.union(refutation.moves)
}
