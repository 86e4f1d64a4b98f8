// Finds a position's winning moves, by searching a line of play for each move that isn't yet
// decided.
import ./amounts { Coin }
import ./line { Line, Workspace }
import ./memo { Memo }
import ./position { Position }
import ./root { Root }

// A line runs for this many words at a time, which takes about a millisecond.
const words_per_turn = 60_000

pub type Progress =
  | winning_move(Coin)
  | paused_at(Coin)  // This move of the start isn't decided yet.
  | finished

pub type Search {
  pub readonly memo: Memo,
  root: Root,
  last_started: Coin = 1,  // Minting 1 loses, so it needs no line.
  started_count: Int = 0,
  line: Line? = none,
  workspace: Workspace = Workspace.new(),
}

pub fn Search.new(start: Position) -> Search {
  Search { memo: Memo.new(start), root: Root.new(start) }
}

pub fn Search.tried_count(self) -> Int { @started_count + @workspace.tried_count }

// Starts again from a position that follows the start, and keeps the verdicts that it knows.
pub fn Search.move_to(edit self, later: Position) {
  require later.follows(@root.position)

  @root = Root.new(later)
  @last_started = 1
  @line = none
}

// Returns the winning moves that haven't been found yet, from the smallest.
pub fn Search.winning_moves(edit self) -> List<Coin> {
  var moves = List<Coin>()
  loop {
    match @advance(Int.max_value()) {
      :winning_move(coin) => moves.push(coin)
      :paused_at(_) => {}
      :finished => return moves
    }
  }
}

// Searches for the next winning move. It pauses by the time that it has gone through about
// `max_words` of bit vectors.
pub fn Search.advance(edit self, max_words: Int) -> Progress {
  var words_left = max_words
  loop {
    move = @line?.move else @root.undecided_after(@last_started) else return :finished
    if words_left <= 0 { return :paused_at(move) }
    var line = @line.take() else @start_line(move)
    turn = min(words_left, words_per_turn)
    verdict = line.advance(@root, edit @memo, edit @workspace, turn)
    words_left -= turn - @workspace.words_left
    match verdict {
      // A move that leaves an ender loses. Its reply would refute other moves, but isn't worth a
      // long search.
      :undecided => if line.position().is_ender() { @root.record_loss(move) } else { @line = line }
      :wins_by(reply) => @root.refute(move, reply, line.position().after(reply))
      :loses => {
        @root.record_win(line.position())
        return :winning_move(move)
      }
    }
  }
}

fn Search.start_line(edit self, move: Coin) -> Line {
  @last_started = move
  @started_count += 1
  Line.new(@root, move)
}
