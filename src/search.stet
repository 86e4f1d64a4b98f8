// Finds winning moves by a depth-first search, trying the smallest coins first.
//
// Most moves are never tried, because they're already refuted. Say that a move x loses to the reply
// y, since the two leave a lost position L.
// - Then y loses to x, which leaves the same L. The coin x can still be minted after y, for if y
//   paid it, y would be a smaller move that wins outright, and x wouldn't have been tried.
// - After any other coins that L can pay, x and y still leave L, so each still loses to the same
//   reply. Those coins can't pay either one, since neither is a sum of smaller amounts of L.
//
// The memo has only lost positions, so before any move of a position is tried, all are scouted for
// one that leads to those.
//
// The search keeps its own stack, so it can pause, and a game of any length fits.
import cpu/simd512
import ./amounts { Coin }
import ./endgame { Endgame, Verdict }
import ./lookahead { Lookahead }
import ./memo { Memo }
import ./narrow { Narrow }
import ./position { Position }

pub type Progress =
  | winning_move(Coin)
  | paused_at(Coin)  // This move of the start isn't decided yet.
  | finished

// Two moves that each lose to the other. The position that they leave is lost_words[start..end].
type Refutation { move: u32, reply: u32, start: Size, end: Size }

// A position on the line of play that's being searched.
type Frame {
  position: Position,
  skipped: List<u64>,     // These amounts are payable or refuted.
  move: Coin = 1,         // This is the last one tried. Minting 1 loses, so it needs no trying.
  scouted: Coin? = none,  // This is the last move that's been scouted, until they all have.

  // Where this frame's part of each of the search's stacks begins.
  first_refutation: Size = 0,
  first_lost_word: Size = 0,
}

pub type Search {
  pub readonly memo: Memo,
  pub readonly tried_count: Int = 0,

  // The frame after the current one has the position that its move leads to. Any beyond that are
  // kept only for their memory.
  frames: List<Frame>,
  depth: Size = 0,
  refutations: List<Refutation> = [],
  lost_words: List<u64> = [],
  endgame: Endgame = Endgame.new(),
  lookahead: Lookahead = Lookahead.new(),
}

pub fn Search.new(start: Position) -> Search {
  Search { memo: Memo.new(start), frames: [Frame.new(start), Frame.new(start)] }
}

// Starts again from a position that follows the start, and keeps the verdicts that it knows.
pub fn Search.move_to(edit self, later: Position) {
  require later.follows(@frames[0].position)

  @frames = [Frame.new(later), Frame.new(later)]
  @depth = 0
  @refutations.clear()
  @lost_words.clear()
}

// Returns the winning moves that haven't been found yet, from the smallest.
pub fn Search.winning_moves(edit self) -> List<Coin> {
  var moves = List<Coin>()
  loop {
    match @advance(Int.max_value()) {
      :winning_move(coin) => moves.push(coin)
      :paused_at(_) => {}
      :finished => return moves
    }
  }
}

// Searches for the next winning move. It pauses once it has gone through `max_words` of bit
// vectors.
pub fn Search.advance(edit self, max_words: Int) -> Progress {
  var words_left = max_words
  loop {
    frame = @frames[@depth]
    next_move = amounts.first_missing(frame.skipped, frame.move + 1)
    if next_move is some(move) {
      if words_left <= 0 {
        return :paused_at(if @depth == 0 { move } else { @frames[0].move })
      }

      words_left -= frame.skipped.size
      if @depth > 0 and frame.position.is_narrow() {
        match @solve_endgame(edit words_left) {
          :undecided => continue
          :wins_by(winner) => @frames[@depth].move = winner
          :loses => @ascend()
        }
      } else if frame.scouted is some(scouted) {
        if not @scout(scouted, edit words_left) { continue }
      } else if not @try_move(move) {
        @descend()
        continue
      }
    } else {
      if @depth == 0 { return :finished }
      @memo.add(frame.position)
      @ascend()
    }

    // The current frame's move leads to a lost position.
    winner = @frames[@depth].move
    if @depth == 0 {
      @skip_moves_paid_by_winner()
      return :winning_move(winner)
    }

    @ascend()
    @refute(winner)
  }
}

fn Frame.new(position: Position) -> Frame { Frame { position, skipped: position.payable } }

// Makes the move, and says whether it's known to win.
fn Search.try_move(edit self, move: Coin) -> Bool {
  @tried_count += 1
  @frames[@depth].move = move
  @is_known_to_win(move)
}

// Leaves the position that the move leads to in the next frame.
fn Search.is_known_to_win(edit self, move: Coin) -> Bool {
  @frames.edit_two(@depth, @depth + 1, (frame, next) => {
    next.position.copy_from(frame.position)
    next.position.mint(move)
  })

  @memo.has(@frames[@depth + 1].position)
}

// Hands the current position and its refutations to the search of narrow positions.
fn Search.solve_endgame(edit self, edit words_left: Int) -> Verdict {
  frame = @frames[@depth]
  for refutation in @refutations[frame.first_refutation..] {
    lost = Narrow.of(@lost_words[refutation.start..refutation.end])
    @endgame.give(refutation.move, refutation.reply, lost)
  }

  tried_before = @endgame.tried_count
  verdict = @endgame.solve(Narrow.of(frame.position.payable), edit @memo, edit words_left)
  @tried_count += @endgame.tried_count - tried_before
  verdict
}

// Looks through the moves after `scouted` until the words run out. If one is known to win, makes it
// and returns true.
simd fn Search.scout(edit self, scouted: Coin, edit words_left: Int) -> Bool {
  simd512.enable()
  @lookahead.load(@frames[@depth].position)
  var last = scouted
  while amounts.first_missing(@frames[@depth].skipped, last + 1) is some(move) {
    if @memo.filter.may_have(@lookahead.fingerprint_after(move)) and @is_known_to_win(move) {
      @frames[@depth].move = move
      return true
    }

    last = move
    words_left -= @frames[@depth].skipped.size
    if words_left <= 0 {
      @frames[@depth].scouted = last
      return false
    }
  }

  @frames[@depth].scouted = none
  false
}

// Starts on the position that the current move leads to, with the refutations that still hold
// there.
fn Search.descend(edit self) {
  move = @frames[@depth].move
  first_inherited = @frames[@depth].first_refutation
  @depth += 1
  if @depth + 1 == @frames.size { @frames.push(Frame.new(@frames[@depth].position)) }

  edit frame = @frames[@depth]
  frame.skipped.clear()
  frame.skipped.extend(frame.position.payable)
  frame.move = 1
  frame.scouted = 1
  frame.first_refutation = @refutations.size
  frame.first_lost_word = @lost_words.size

  for index in first_inherited..frame.first_refutation {
    refutation = @refutations[index]
    if amounts.has(@lost_words[refutation.start..refutation.end], move) {
      frame.skip(refutation)
      @refutations.push(refutation)
    }
  }
}

// Goes back to the position before the current one.
fn Search.ascend(edit self) {
  frame = @frames[@depth]
  @refutations.truncate(frame.first_refutation)
  @lost_words.truncate(frame.first_lost_word)
  @depth -= 1
}

// Records that the current move loses to the reply.
fn Search.refute(edit self, reply: Coin) {
  edit lost = @frames[@depth + 1].position
  lost.mint(reply)
  start = @lost_words.size
  @lost_words.extend(lost.payable)

  edit frame = @frames[@depth]
  refutation = Refutation { move: u32(frame.move), reply: u32(reply), start, end: @lost_words.size }
  frame.skip(refutation)
  @refutations.push(refutation)
}

// A winning move is the reply to each move that it would make payable.
fn Search.skip_moves_paid_by_winner(edit self) {
  @frames.edit_two(0, 1, (first, won) => {
    for index, edit word in first.skipped { word |= amounts.word_at(won.position.payable, index) }
  })
}

inline fn Frame.skip(edit self, refutation: Refutation) {
  amounts.add(edit @skipped, refutation.move)
  amounts.add(edit @skipped, refutation.reply)
}
