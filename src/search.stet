// Finds a position's winning moves, by searching a line of play for each move that isn't yet
// decided.
//
// The work goes in rounds. In each, a few lines run side by side, one on each core. They all read
// one memo, and what they find is added to it when the round ends. A round is measured in work and
// not in time, so a search always takes the same steps on the same number of cores.
part proofs/search

import parallel
import ./amounts { Coin, closure }
import ./endgame { Verdict }
import ./line { Line, Workspace }
import ./memo { Memo, Memos }
import ./position { Position }
import ./recall
import ./root { Root }
import ./rules { follows, is_move, is_winning_move }
import ./wide_batch { WideBatch }

// A line runs for this many words at a time, which takes about two milliseconds.
const words_per_round = 120_000

pub type Progress =
  | winning_move(Coin)
  | paused_at(Coin)  // This move of the start isn't decided yet.
  | finished

// Some lines wait for others, so more are kept than can run.
const max_lines_per_core = 4

// While the root has fewer refutations than this, it's as quick to start a line as to recall a
// reply.
const min_refutations_to_recall = 64

type Worker {
  line: Line? = none,
  verdict: Verdict = :undecided,  // This is what the line's last round came to.
  workspace: Workspace = Workspace.new(),
}

pub type Search {
  pub readonly memo: Memo,
  core_count: Int,
  pub readonly root: Root,
  pub readonly last_returned: ProofOnly<Int> = proof_only(1),  // It's 1 until a winner has been.
  last_started: Coin = 1,  // Minting 1 loses, so it needs no line.
  started_count: Int = 0,
  lines: List<Line> = [],    // These are in order of their moves.
  winners: List<Coin> = [],  // These haven't been returned yet.
  workers: List<Worker> = [],
  fresh: List<Memo> = [],              // Each worker puts a round's finds in one of these.
  batch: WideBatch = WideBatch.new(),  // This is for recalling replies.
}

pub spec fn Search.is_starting_on(self, position: Position) -> Bool {
  @root.position == position and @last_returned == 1
}

pub fn Search.new(start: Position, core_count: Int) -> Search {
  require core_count >= 1
  claim result.is_sound() and result.is_starting_on(start)
  claim result.memo.layout.start == start.payable

  Search { memo: Memo.new(start), core_count, root: Root.new(start) }
}

pub fn Search.tried_count(self) -> Int {
  @started_count + @workers.sum(worker => worker.workspace.tried_count)
}

// Starts on another position, and keeps the whole memo. The memo has keys only for positions that
// follow the one that it was made for, so this has to be one of them.
pub fn Search.restart_keeping_all(edit self, later: Position) {
  proved require @is_sound(), follows(later.payable, @memo.layout.start)
  claim @is_sound() and @is_starting_on(later) and @memo.layout == old @memo.layout

  @root.start_over(later)
  @last_returned = proof_only(1)
  @last_started = 1
  @winners.clear()
  @lines.clear()
}

// Starts on any position at all, and keeps just the memo's narrow positions, whose keys are the
// same after every start.
pub fn Search.restart_keeping_narrow(take self, start: Position) -> Search {
  proved require @is_sound()
  claim result.is_sound() and result.is_starting_on(start)
  claim result.memo.layout.start == start.payable

  Search { memo: @memo.with_start(start), core_count: @core_count, root: Root.new(start) }
}

// Returns the winning moves that haven't been found yet, from the smallest.
pub fn Search.winning_moves(edit self) -> List<Coin> {
  proved require @is_sound()

  // Each move that's called winning really wins, and none is left out or repeated.
  claim every move: Coin {
    result.has(move) == (move > old @last_returned and (old @root).wins_by(move))
  }

  claim every index in 1..result.size { result[index - 1] < result[index] }
  claim @is_sound() and @memo.layout == old @memo.layout

  var moves = List<Coin>()
  loop {
    invariant @is_sound()
      and @root.position == old @root.position
      and @memo.layout == old @memo.layout
      and @last_returned >= old @last_returned
    invariant every move: Coin {
      moves.has(move) == (old @last_returned < move <= @last_returned and @root.wins_by(move))
    }

    match @advance(Int.max_value()) {
      :winning_move(coin) => moves.push(coin)
      :paused_at(_) => {}
      :finished => return moves
    }
  }
}

// Says whether no move between the two wins.
pub spec fn Search.has_no_winner(self, after: Int, before: Int) -> Bool {
  every move: Int {
    if after < move < before { not @root.wins_by(move) }
  }
}

// Searches for the next winning move. It pauses once a core has gone through `max_words` of bit
// vectors.
pub fn Search.advance(edit self, max_words: Int) -> Progress {
  proved require @is_sound()
  claim @is_sound() and @root.position == old @root.position and @memo.layout == old @memo.layout
  claim @last_returned == if result is :winning_move(winner) { winner } else { old @last_returned }
  claim match result {
    :winning_move(winner) => winner > old @last_returned
      and @root.wins_by(winner)
      and @has_no_winner(old @last_returned, winner)
    :paused_at(move) => is_move(@root.position.payable, move)
      and not @root.has_decided(move)
      and @has_no_winner(old @last_returned, move)
    :finished => @has_no_winner(old @last_returned, Int.max_value() + 1)
  }

  var words_left = max_words
  loop {
    invariant @is_sound() and @is_about(old self)

    undecided = @lines.first()?.move else @root.undecided_after(@last_started)

    // A winning move waits until every smaller move is decided.
    if @winners.min() is some(winner) and not (undecided is some(move) and move < winner) {
      @winners.retain(other => other != winner)
      @last_returned = proof_only(winner)
      return :winning_move(winner)
    }

    first = undecided else return :finished
    if words_left <= 0 { return :paused_at(first) }
    words_left -= if @refute_from_memo(first) {
      @root.position.payable.size
    } else {
      @run_round(min(words_left, words_per_round))
    }
  }
}

// Returns the smallest move that's been found to win, of those that `advance` is holding back until
// the smaller moves are decided.
pub fn Search.waiting_winner(self) -> Coin? {
  proved require @is_sound()
  claim if result is some(winner) { @root.wins_by(winner) }
  claim if result is none and @last_returned == 1 { not @root.knows_a_win() }

  @winners.min()
}

// Tries to decide the move without a line, and says whether it did.
fn Search.refute_from_memo(edit self, move: Coin) -> Bool {
  proved require @is_sound(), is_move(@root.position.payable, move)
  claim @is_sound() and @is_about(old self)

  if not @lines.is_empty() or @root.refutations.size < min_refutations_to_recall { return false }
  if not wide_batch.can_hold(@root.position) { return false }

  left = (copy @root.position).after(move)
  spec words = left.payable
  proof rules.follows_is_transitive(words, @root.position.payable, @memo.layout.start)
  reply = recall.reply_to(move, left, @memo, edit @batch) else return false
  proof {
    endgame.same_set_has_same_verdict(:wins_by(reply), words, closure(@root.position.payable, move))
    rules.same_set_has_same_closure(words, closure(@root.position.payable, move), reply)
    rules.closure_is_position(@root.position.payable, move)
    rules.winning_move_wins(closure(@root.position.payable, move), reply)
  }

  @root.refute(move, reply, left.after(reply))
  true
}

// Returns the most words that any line went through.
fn Search.run_round(edit self, max_words: Int) -> Int {
  proved require @is_sound()
  claim @is_sound() and @is_about(old self)

  count = @assign_lines()
  run_workers(edit @workers[..count], edit @fresh[..count], @root, @memo, max_words)
  @memo.add_all(@fresh[..count])

  var most_words: Int = @root.position.payable.size  // Starting a line takes this many.
  for index in 0..count {
    invariant @is_about(old self) and @is_recording(index, count)

    spec before = self
    line = @workers[index].line.take() else panic("a worker that ran has no line")
    most_words = max(most_words, max_words - @workers[index].workspace.words_left)
    @record(line, @workers[index].verdict)
    @lines.push(line)
    proof one_more_is_recorded(self, before, index, count)
  }

  @lines.retain(line => not @root.is_decided(line.move))
  @lines.sort_by(line => line.move)
  most_words
}

// Gives a line to as many workers as it can, and returns how many. A line waits while an earlier
// one is inside the same position, since it would only repeat that work.
fn Search.assign_lines(edit self) -> Size {
  proved require @is_sound()
  claim @is_about(old self) and @is_shared_out(result)

  wanted = @wanted_cores()
  var ready = List<Int>()
  for index, line in @lines {
    if ready.size == wanted { break }
    if not @lines[..index].any(earlier => earlier.overlaps(line)) { ready.push(index) }
  }

  while ready.size < wanted and @lines.size < wanted * max_lines_per_core {
    @last_started = @root.undecided_after(@last_started) else break
    @started_count += 1
    ready.push(@lines.size)
    @lines.push(Line.new(@root, @last_started))
  }

  while @workers.size < ready.size {
    invariant @is_shared_out(0)

    @workers.push(Worker {})
    @fresh.push(@memo.empty_copy())
  }

  for taken, index in ready {
    spec before = self
    @workers[taken].line = @lines.remove(index - taken)
    proof one_more_is_shared_out(self, before, taken, index - taken)
  }

  ready.size
}

// A line gains from the refutations of those before it, so more cores join only as the first proves
// to be long. A position that's too wide for a batch gets just one, since each line has its own
// copies of it.
fn Search.wanted_cores(self) -> Int {
  if not wide_batch.can_hold(@root.position) { return 1 }
  min(@core_count, 1 + (@lines.first()?.pause_count else 0))
}

fn run_workers(
  edit workers: [Worker],
  edit fresh: [Memo],
  root: Root,
  settled: Memo,
  max_words: Int,
) {
  proved require fresh.size == workers.size,
    every index, worker in workers { worker.can_run(root, settled, fresh[index]) }
  claim workers.size == old workers.size and fresh.size == old fresh.size
  claim every index, worker in workers {
    worker.has_run((old workers)[index], root, settled, fresh[index])
  }

  parallel.each_index(workers.size, index => {
    invariant every done in 0..index {
      workers[done].has_run((old workers)[done], root, settled, fresh[done])
    }

    workers[index].run(root, settled, edit fresh[index], max_words)
  })
}

fn Worker.run(edit self, root: Root, settled: Memo, edit fresh: Memo, max_words: Int) {
  proved require @can_run(root, settled, fresh)
  claim @has_run(old self, root, settled, fresh)

  fresh.clear()
  if edit @line is some(line) {
    @verdict = line.advance(root, settled, edit fresh, edit @workspace, max_words)
  }
}

fn Search.record(edit self, line: Line, verdict: Verdict) {
  proved require @knows_winners(), line.is_from(@root), line.move > @last_returned
  proved require verdict.is_right(closure(@root.position.payable, line.move))
  claim @knows_winners()
    and @root.grows_from(old @root)
    and (verdict is :undecided or @root.has_decided(line.move))
  claim identical(self, Search { ..old self, root: @root, winners: @winners })

  proof line_is_after_its_move(line, @root, verdict)
  match verdict {
    :undecided => if can_give_up(line) { @root.record_loss(line.move) }
    :wins_by(reply) => @root.refute(line.move, reply, line.position().after(reply))
    :loses => {
      @root.record_win(proof_only(line.move), line.position())
      @winners.push(line.move)
    }
  }
}

// A move that leaves an ender loses, so its reply isn't needed. But without one, each later line
// may have to look up every move again. So the search for it goes on until it has cost as much as
// that.
fn can_give_up(line: Line) -> Bool {
  claim if result { rules.is_won(line.position().payable) }

  position = line.position()
  position.is_ender()
    and (line.pause_count * words_per_round).isqrt() >= 2 * position.unpayable_count()
}
