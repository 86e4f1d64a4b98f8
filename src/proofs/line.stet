// What's true of a line's frames between its steps.
part of line

// No move that it has passed or skipped wins, and each of its refutations is true.
spec fn Frame.is_sound(self) -> Bool {
  can_skip(@skipped, @position.payable)
    and (every move in 2..@move { not is_winning_move(@position.payable, move) })
    and every refutation in @refutations { refutation.holds_in(@position.payable, @skipped) }
}

spec fn Frame.leads_to(self, next: Frame) -> Bool {
  @move >= 2
    and not contains(@skipped, @move)
    and is_same_set(next.position.payable, closure(@position.payable, @move))
}

spec fn Frame.fits(self, origin: [u64], root_words: [u64], line_words: [u64]) -> Bool {
  opaque

  @is_sound()
    and follows(@position.payable, origin)
    and every refutation in @refutations { refutation.is_stored(root_words, line_words) }
}

// Going back from the deeper frame drops none of this one's lost words.
spec fn Frame.is_below(self, first_lost_word: Int) -> Bool {
  opaque

  every refutation in @refutations {
    refutation.keeper is :root or refutation.words_needed() <= first_lost_word
  }
}

spec fn is_path(frames: [Frame], origin: [u64], root_words: [u64], line_words: [u64]) -> Bool {
  opaque

  every level, frame in frames {
    frame.fits(origin, root_words, line_words)
      and (level == 0 or frames[level - 1].leads_to(frame))
      and every earlier in 0..level { frames[earlier].is_below(frame.first_lost_word) }
  }
}

spec fn Line.path(self) -> [Frame] { @frames[..min(@depth + 1, @frames.size)] }

spec fn Line.current(self) -> [u64] {
  if @depth < @frames.size { @frames[@depth].position.payable } else { [] }
}

pub spec fn Line.is_sound(self) -> Bool {
  @depth < @frames.size
    and is_path(@path(), @origin, @root_words, @lost_words)
    and is_move(@origin, @move)
    and is_same_set(@frames[0].position.payable, closure(@origin, @move))
}

spec fn Line.has_same_start(self, earlier: Line) -> Bool {
  @move == earlier.move and @origin == earlier.origin and @root_words == earlier.root_words
}

spec fn Line.continues(self, earlier: Line) -> Bool { @has_same_start(earlier) and @is_sound() }

spec fn Line.has_same_path(self, earlier: Line) -> Bool {
  @has_same_start(earlier)
    and @depth == earlier.depth
    and @lost_words == earlier.lost_words
    and @frames.size == earlier.frames.size
    and @path() == earlier.path()
}

spec fn Line.has_verdict(self, verdict: Verdict) -> Bool {
  if verdict is :undecided { @can_go_on() } else { verdict.is_right(@current()) }
}

proof fn current_frame_is_sound(line: Line) {
  require line.is_sound()

  spec frame = line.frames[line.depth]
  claim frame.is_sound() and follows(frame.position.payable, line.origin)
  claim every refutation in frame.refutations {
    refutation.is_stored(line.root_words, line.lost_words)
  }
}

proof fn frame_still_fits(
  frame: Frame,
  origin: [u64],
  root_words: [u64],
  line_words: [u64],
  before: [u64],
) {
  require frame.fits(origin, root_words, before)
  require before.is_prefix_of(line_words)
    or line_words.is_prefix_of(before) and frame.is_below(line_words.size)
  claim frame.fits(origin, root_words, line_words)
}

proof fn current_frame_is_replaced(line: Line, before: Line) {
  spec depth = before.depth

  require before.is_sound(),
    line.has_same_start(before),
    line.depth == depth,
    depth < line.frames.size
  require every level in 0..depth { line.frames[level] == before.frames[level] }
  require before.lost_words.is_prefix_of(line.lost_words)

  spec frame = line.frames[depth]

  require frame.position == before.frames[depth].position,
    frame.first_lost_word == before.frames[depth].first_lost_word
  require frame.is_sound(),
    every refutation in frame.refutations { refutation.is_stored(line.root_words, line.lost_words) }

  claim line.is_sound()

  prove every level in 0..depth {
    line.frames[level].fits(line.origin, line.root_words, line.lost_words)
  } by {
    frame_still_fits(
      before.path()[level],
      line.origin,
      line.root_words,
      line.lost_words,
      before.lost_words,
    )
  }
}

proof fn frame_is_added(line: Line, before: Line) {
  spec depth = before.depth

  require before.is_sound(),
    line.has_same_start(before),
    line.depth == depth + 1,
    depth + 1 < line.frames.size
  require every level in 0..=depth { line.frames[level] == before.frames[level] }

  spec frame = line.frames[depth + 1]

  require line.lost_words == before.lost_words, frame.first_lost_word == line.lost_words.size
  require frame.is_sound(), before.frames[depth].leads_to(frame)
  require every refutation in frame.refutations { before.frames[depth].refutations.has(refutation) }

  claim line.is_sound()

  current_frame_is_sound(before)
  rules.next_position(frame.position.payable, before.current(), before.frames[depth].move)
  rules.follows_is_transitive(frame.position.payable, before.current(), line.origin)
  unfold frame.fits(line.origin, line.root_words, line.lost_words)
  prove every level in 0..=depth { line.frames[level].is_below(line.lost_words.size) } by {
    prove before.path()[level].fits(line.origin, line.root_words, line.lost_words)
    unfold line.frames[level].fits(line.origin, line.root_words, line.lost_words)
    unfold line.frames[level].is_below(line.lost_words.size)
  }

  prove line.path() == before.path() + [frame]
}

proof fn frame_is_removed(line: Line, before: Line) {
  spec depth = line.depth

  require before.is_sound(),
    line.has_same_start(before),
    before.depth == depth + 1,
    line.frames == before.frames

  spec first_lost_word = before.frames[depth + 1].first_lost_word

  require line.lost_words == before.lost_words[..min(first_lost_word, before.lost_words.size)]

  claim line.is_sound() and line.frames[depth].leads_to(line.frames[depth + 1])

  prove every level in 0..=depth {
    line.frames[level].fits(line.origin, line.root_words, line.lost_words)
  } by {
    frame_still_fits(
      before.path()[level],
      line.origin,
      line.root_words,
      line.lost_words,
      before.lost_words,
    )
  }
}

spec fn can_inherit(refutation: Refutation, parent: [u64], minted: Int) -> Bool {
  refutes(parent, refutation.move, refutation.reply, refutation.lost)
    and minted != refutation.move
    and minted != refutation.reply
}

proof fn inherited_refutation_holds(kept: Refutation, words: [u64], parent: [u64], minted: Coin) {
  require is_same_set(words, closure(parent, minted))
  require can_inherit(kept, parent, minted), contains(kept.lost, minted)
  claim refutes(words, kept.move, kept.reply, kept.lost)
  claim not is_winning_move(words, kept.move) and not is_winning_move(words, kept.reply)

  rules.refutation_lasts(words, parent, minted, kept.move, kept.reply, kept.lost)
  rules.refuted_moves_lose(words, kept.move, kept.reply, kept.lost)
}

proof fn narrow_position_is_refuted(position: Position, refutation: Refutation, lost: Narrow) {
  require position.is_narrow(),
    refutes(position.payable, refutation.move, refutation.reply, refutation.lost)
  require lost == Narrow.of(refutation.lost)
  claim refutes(
    Narrow.of(position.payable).words(),
    refutation.move,
    refutation.reply,
    lost.words(),
  )

  rules.same_sets_are_refuted(
    position.payable,
    Narrow.of(position.payable).words(),
    refutation.move,
    refutation.reply,
    refutation.lost,
    lost.words(),
  )
}

pub proof fn move_is_looked_up(
  memos: Memos,
  origin: [u64],
  position: Position,
  move: Coin,
  next: Position,
) {
  spec after = closure(position.payable, move)

  require memos.cover(origin), follows(position.payable, origin), is_same_set(next.payable, after)

  claim fingerprint.hash(next.payable) == fingerprint.hash(after)
  claim if memos.hold(next.payable) { not is_won(after) }

  rules.next_position(next.payable, position.payable, move)
  fingerprint.same_set_has_same_hash(next.payable, after)
  if memos.hold(next.payable) { memo.found_wide_position_is_lost(memos, next, origin) }
}

proof fn two_moves_are_made(words: [u64], move: Int, reply: Int, after_move: [u64], left: [u64]) {
  require is_same_set(after_move, closure(words, move)),
    is_same_set(left, closure(after_move, reply))
  claim is_same_set(left, closure(closure(words, move), reply))

  rules.same_set_has_same_closure(after_move, closure(words, move), reply)
}

proof fn pair_is_looked_up(
  memos: Memos,
  origin: [u64],
  words: [u64],
  move: Coin,
  reply: Coin,
  after_move: Position,
  left: Position,
) {
  require memos.cover(origin),
    follows(words, origin),
    rules.is_position(words),
    is_move(words, move),
    is_move(words, reply),
    move < reply
  require is_same_set(after_move.payable, closure(words, move)),
    is_same_set(left.payable, closure(after_move.payable, reply))

  spec both = closure(closure(words, reply), move)
  claim fingerprint.hash(left.payable) == fingerprint.hash(both)
  claim if memos.hold(left.payable) {
    if contains(after_move.payable, reply) {
      is_winning_move(words, move)
    } else {
      refutes(words, move, reply, left.payable)
    }
  }

  two_moves_are_made(words, move, reply, after_move.payable, left.payable)
  rules.order_of_coins_is_ignored(words, move, reply)
  fingerprint.same_set_has_same_hash(left.payable, both)
  rules.next_position(after_move.payable, words, move)
  rules.next_position(left.payable, after_move.payable, reply)
  if memos.hold(left.payable) {
    memo.found_wide_position_is_lost(memos, left, origin)
    rules.lost_pair_wins_or_refutes(words, move, reply, left.payable)
  }
}

// If the next position is lost, the frame's move wins. Otherwise the reply refutes that move.
proof fn verdict_is_passed_back(frame: Frame, next: Frame, verdict: Verdict) {
  spec words = frame.position.payable

  require frame.is_sound(), frame.leads_to(next), verdict.is_right(next.position.payable)

  claim if verdict is :loses { is_winning_move(words, frame.move) }
  claim if verdict is :wins_by(reply) {
    every left: Position {
      if is_same_set(left.payable, closure(next.position.payable, reply)) {
        refutes(words, frame.move, reply, left.payable)
      }
    }
  }

  endgame.same_set_has_same_verdict(verdict, next.position.payable, closure(words, frame.move))
  if verdict is :wins_by(reply) {
    rules.closure_is_position(words, frame.move)
    prove reply != frame.move
    prove reply > frame.move or not is_winning_move(words, reply)
    prove every left: Position {
      if is_same_set(left.payable, closure(next.position.payable, reply)) {
        refutes(words, frame.move, reply, left.payable)
      }
    } by {
      two_moves_are_made(words, frame.move, reply, next.position.payable, left.payable)
      rules.smallest_move_is_refuted(words, frame.move, reply, left.payable)
    }
  }
}
