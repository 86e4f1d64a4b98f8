// Finds a position's winning moves, by searching a line of play for each move that isn't yet
// decided.
//
// The work goes in rounds. In each, a few lines run side by side, one on each core. They all read
// one memo, and what they find is added to it when the round ends. A round is measured in work and
// not in time, so a search always takes the same steps on the same number of cores.
import parallel
import ./amounts { Coin }
import ./endgame { Verdict }
import ./line { Line, Workspace }
import ./memo { Memo }
import ./position { Position }
import ./root { Root }
import ./wide_batch

// A line runs for this many words at a time, which takes about two milliseconds.
const words_per_round = 120_000

pub type Progress =
  | winning_move(Coin)
  | paused_at(Coin)  // This move of the start isn't decided yet.
  | finished

// Some lines wait for others, so more are kept than can run.
const max_lines_per_core = 4

type Worker {
  line: Line? = none,
  verdict: Verdict = :undecided,  // This is what the line's last round came to.
  workspace: Workspace = Workspace.new(),
}

pub type Search {
  pub readonly memo: Memo,
  core_count: Int,
  root: Root,
  last_started: Coin = 1,  // Minting 1 loses, so it needs no line.
  started_count: Int = 0,
  lines: List<Line> = [],    // These are in order of their moves.
  winners: List<Coin> = [],  // These haven't been returned yet.
  workers: List<Worker> = [],
  fresh: List<Memo> = [],  // Each worker puts a round's finds in one of these.
}

pub fn Search.new(start: Position, core_count: Int) -> Search {
  require core_count >= 1

  Search { memo: Memo.new(start), core_count, root: Root.new(start) }
}

pub fn Search.tried_count(self) -> Int {
  @started_count + @workers.sum(worker => worker.workspace.tried_count)
}

// Starts again from a position that follows the start, and keeps the verdicts that it knows.
pub fn Search.move_to(edit self, later: Position) {
  require later.follows(@root.position)

  @root = Root.new(later)
  @last_started = 1
  @winners.clear()
  @lines.clear()
}

// Returns the winning moves that haven't been found yet, from the smallest.
pub fn Search.winning_moves(edit self) -> List<Coin> {
  var moves = List<Coin>()
  loop {
    match @advance(Int.max_value()) {
      :winning_move(coin) => moves.push(coin)
      :paused_at(_) => {}
      :finished => return moves
    }
  }
}

// Searches for the next winning move. It pauses once a core has gone through `max_words` of bit
// vectors.
pub fn Search.advance(edit self, max_words: Int) -> Progress {
  var words_left = max_words
  loop {
    undecided = @lines.first()?.move else @root.undecided_after(@last_started)

    // A winning move waits until every smaller move is decided.
    if @winners.min() is some(winner) and not (undecided is some(move) and move < winner) {
      @winners.retain(other => other != winner)
      return :winning_move(winner)
    }

    first = undecided else return :finished
    if words_left <= 0 { return :paused_at(first) }
    words_left -= @run_round(min(words_left, words_per_round))
  }
}

// Returns the most words that any line went through.
fn Search.run_round(edit self, max_words: Int) -> Int {
  count = @assign_lines()
  run_workers(edit @workers[..count], edit @fresh[..count], @root, @memo, max_words)
  @memo.add_all(@fresh[..count])

  var most_words: Int = @root.position.payable.size  // Starting a line takes this many.
  for index in 0..count {
    line = @workers[index].line.take() else panic("a worker that ran has no line")
    most_words = max(most_words, max_words - @workers[index].workspace.words_left)
    @record(line, @workers[index].verdict)
    @lines.push(line)
  }

  @lines.retain(line => not @root.is_decided(line.move))
  @lines.sort_by(line => line.move)
  most_words
}

// Gives a line to as many workers as it can, and returns how many. A line waits while an earlier
// one is inside the same position, since it would only repeat that work.
fn Search.assign_lines(edit self) -> Size {
  wanted = @wanted_cores()
  var ready = List<Int>()
  for index, line in @lines {
    if ready.size == wanted { break }
    if not @lines[..index].any(earlier => earlier.overlaps(line)) { ready.push(index) }
  }

  while ready.size < wanted and @lines.size < wanted * max_lines_per_core {
    @last_started = @root.undecided_after(@last_started) else break
    @started_count += 1
    ready.push(@lines.size)
    @lines.push(Line.new(@root, @last_started))
  }

  while @workers.size < ready.size {
    @workers.push(Worker {})
    @fresh.push(@memo.empty_copy())
  }

  for taken, index in ready { @workers[taken].line = @lines.remove(index - taken) }
  ready.size
}

// A line gains from the refutations of those before it, so more cores join only as the first proves
// to be long. The widest positions get just one, since each line has its own copies of them.
fn Search.wanted_cores(self) -> Int {
  if @root.position.payable.size > wide_batch.max_words { return 1 }
  min(@core_count, 1 + (@lines.first()?.pause_count else 0))
}

fn run_workers(
  edit workers: [Worker],
  edit fresh: [Memo],
  root: Root,
  settled: Memo,
  max_words: Int,
) {
  parallel.each_index(workers.size, index => {
    workers[index].run(root, settled, edit fresh[index], max_words)
  })
}

fn Worker.run(edit self, root: Root, settled: Memo, edit fresh: Memo, max_words: Int) {
  fresh.clear()
  if edit @line is some(line) {
    @verdict = line.advance(root, settled, edit fresh, edit @workspace, max_words)
  }
}

fn Search.record(edit self, line: Line, verdict: Verdict) {
  match verdict {
    :undecided => if can_give_up(line) { @root.record_loss(line.move) }
    :wins_by(reply) => @root.refute(line.move, reply, line.position().after(reply))
    :loses => {
      @root.record_win(proof_only(line.move), line.position())
      @winners.push(line.move)
    }
  }
}

// A move that leaves an ender loses, so its reply isn't needed. But without one, each later line
// may have to look up every move again. So the search for it goes on until it has cost as much as
// that.
fn can_give_up(line: Line) -> Bool {
  position = line.position()
  position.is_ender()
    and (line.pause_count * words_per_round).isqrt() >= 2 * position.unpayable_count()
}
