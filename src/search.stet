// Finds a position's winning moves, by searching a line of play for each move that isn't yet
// decided.
//
// The work goes in rounds. In each, a few lines run side by side, one on each core. They all read
// one memo, and what they find is added to it when the round ends. A round is measured in work and
// not in time, so a search always takes the same steps on the same number of cores.
import parallel
import ./amounts { Coin }
import ./endgame { Verdict }
import ./line { Line, Workspace }
import ./memo { Memo }
import ./position { Position }
import ./root { Root }

// A line runs for this many words at a time, which takes about a millisecond.
const words_per_round = 60_000

pub type Progress =
  | winning_move(Coin)
  | paused_at(Coin)  // This move of the start isn't decided yet.
  | finished

type Worker {
  line: Line? = none,
  verdict: Verdict = :undecided,  // This is what the line's last round came to.
  workspace: Workspace = Workspace.new(),
}

pub type Search {
  pub readonly memo: Memo,
  core_count: Int,
  root: Root,
  last_started: Coin = 1,  // Minting 1 loses, so it needs no line.
  started_count: Int = 0,
  winners: List<Coin> = [],  // These haven't been returned yet.
  workers: List<Worker> = [],
  fresh: List<Memo> = [],  // Each worker puts a round's finds in one of these.
}

pub fn Search.new(start: Position, core_count: Int) -> Search {
  require core_count >= 1

  Search { memo: Memo.new(start), core_count, root: Root.new(start) }
}

pub fn Search.tried_count(self) -> Int {
  @started_count + @workers.sum(worker => worker.workspace.tried_count)
}

// Starts again from a position that follows the start, and keeps the verdicts that it knows.
pub fn Search.move_to(edit self, later: Position) {
  require later.follows(@root.position)

  @root = Root.new(later)
  @last_started = 1
  @winners.clear()
  for edit worker in @workers { worker.line = none }
}

// Returns the winning moves that haven't been found yet, from the smallest.
pub fn Search.winning_moves(edit self) -> List<Coin> {
  var moves = List<Coin>()
  loop {
    match @advance(Int.max_value()) {
      :winning_move(coin) => moves.push(coin)
      :paused_at(_) => {}
      :finished => return moves
    }
  }
}

// Searches for the next winning move. It pauses once a core has gone through `max_words` of bit
// vectors.
pub fn Search.advance(edit self, max_words: Int) -> Progress {
  var words_left = max_words
  loop {
    undecided = @first_undecided()

    // A winning move waits until every smaller move is decided.
    if @winners.min() is some(winner) and not (undecided is some(move) and move < winner) {
      @winners.retain(other => other != winner)
      return :winning_move(winner)
    }

    first = undecided else return :finished
    if words_left <= 0 { return :paused_at(first) }
    @start_line()
    words_left -= @run_round(min(words_left, words_per_round))
  }
}

fn Search.first_undecided(self) -> Coin? {
  @workers.filter_map(worker => worker.line?.move).min() else @root.undecided_after(@last_started)
}

// Only one line starts in each round, since a move that's quickly decided may settle the next.
fn Search.start_line(edit self) {
  if @workers.count(worker => worker.line is not none) == @core_count { return }
  move = @root.undecided_after(@last_started) else return
  index = @workers.find_where(worker => worker.line is none) else @workers.size
  if index == @workers.size {
    @workers.push(Worker {})
    @fresh.push(@memo.empty_copy())
  }

  @workers[index].line = Line.new(@root, move)
  @last_started = move
  @started_count += 1
}

// Returns the most words that any line went through.
fn Search.run_round(edit self, max_words: Int) -> Int {
  run_workers(edit @workers, edit @fresh, @root, @memo, max_words)
  @memo.add_all(@fresh)

  var most_words = 0
  for index in 0..@workers.size {
    line = @workers[index].line.take() else continue
    most_words = max(most_words, max_words - @workers[index].workspace.words_left)
    @record(line, @workers[index].verdict)
    @workers[index].line = line
  }

  for edit worker in @workers {
    if worker.line is some(line) and @root.is_decided(line.move) { worker.line = none }
  }

  most_words
}

fn run_workers(
  edit workers: [Worker],
  edit fresh: [Memo],
  root: Root,
  settled: Memo,
  max_words: Int,
) {
  parallel.each_index(workers.size, index => {
    workers[index].run(root, settled, edit fresh[index], max_words)
  })
}

fn Worker.run(edit self, root: Root, settled: Memo, edit fresh: Memo, max_words: Int) {
  fresh.clear()
  if edit @line is some(line) {
    @verdict = line.advance(root, settled, edit fresh, edit @workspace, max_words)
  }
}

fn Search.record(edit self, line: Line, verdict: Verdict) {
  match verdict {
    // A move that leaves an ender loses. Its reply would refute other moves, but isn't worth more
    // than a round.
    :undecided => if line.position().is_ender() { @root.record_loss(line.move) }
    :wins_by(reply) => @root.refute(line.move, reply, line.position().after(reply))
    :loses => {
      @root.record_win(line.position())
      @winners.push(line.move)
    }
  }
}
