// What's true of a search between its rounds, and partway through one.
part of search

// Between rounds, each move up to the last started is decided or has a line, and the first line has
// the smallest.
pub spec fn Search.is_sound(self) -> Bool {
  @is_shared_out(0) and every line in @lines { @lines[0].move <= line.move }
}

spec fn Search.is_about(self, earlier: Search) -> Bool {
  @root.position == earlier.root.position
    and @last_returned == earlier.last_returned
    and @memo.layout == earlier.memo.layout
}

spec fn Search.has_sound_memos(self) -> Bool {
  @memo.is_sound()
    and follows(@root.position.payable, @memo.layout.start)
    and every fresh in @fresh { fresh.layout == @memo.layout }
}

// The waiting winners are just the decided moves that win, and haven't been returned.
spec fn Search.knows_winners(self) -> Bool {
  @last_returned >= 1
    and (every move in 2..=@last_returned { @root.has_decided(move) })
    and (every move in @winners {
      move > @last_returned and @root.has_decided(move) and @root.wins_by(move)
    })
    and every move: Int {
      if move > @last_returned and @root.has_decided(move) and @root.wins_by(move) {
        @winners.has(move)
      }
    }
}

spec fn Search.is_live(self, line: Line) -> Bool {
  line.is_from(@root)
    and line.can_go_on()
    and line.move <= @last_started
    and not @root.has_decided(line.move)
}

spec fn Worker.has_move(self, move: Int) -> Bool { @line is some(line) and line.move == move }

// No undecided move has lost its line. It's waiting, or with a worker in `first..end`.
spec fn Search.tracks_moves(self, first: Int, end: Int) -> Bool {
  0 <= first <= end <= @workers.size and every move in 2..=@last_started {
    @root.has_decided(move)
      or (any line in @lines { line.move == move })
      or any index in first..end { @workers[index].has_move(move) }
  }
}

// The first `count` workers have been given lines.
spec fn Search.is_shared_out(self, count: Int) -> Bool {
  @has_sound_memos()
    and @knows_winners()
    and @tracks_moves(0, count)
    and (every line in @lines { @is_live(line) })
    and every index in 0..count { @workers[index].line is some(line) and @is_live(line) }
}

spec fn Worker.can_run(self, root: Root, settled: Memo, fresh: Memo) -> Bool {
  @line is some(line)
    and line.is_from(root)
    and line.can_go_on()
    and settled.is_sound()
    and fresh.layout == settled.layout
    and follows(root.position.payable, settled.layout.start)
}

spec fn Worker.is_right(self, root: Root) -> Bool {
  @line is some(line)
    and line.is_from(root)
    and @verdict.is_right(closure(root.position.payable, line.move))
    and (@verdict is not :undecided or line.can_go_on())
}

spec fn Worker.has_run(self, before: Worker, root: Root, settled: Memo, fresh: Memo) -> Bool {
  @is_right(root)
    and @line is some(line)
    and before.has_move(line.move)
    and fresh.is_sound()
    and fresh.layout == settled.layout
}

// The first `count` workers have run, and those before `done` have had their verdicts recorded.
spec fn Search.is_recording(self, done: Int, count: Int) -> Bool {
  @has_sound_memos()
    and @knows_winners()
    and @tracks_moves(done, count)
    and (every line in @lines { @root.has_decided(line.move) or @is_live(line) })
    and every index in done..count {
      @workers[index].is_right(@root)
        and @workers[index].line is some(line)
        and @last_returned < line.move <= @last_started
    }
}

proof fn one_more_is_shared_out(search: Search, before: Search, count: Int, index: Int) {
  require before.is_shared_out(count), count < before.workers.size, 0 <= index < before.lines.size
  require identical(search, Search { ..before, lines: search.lines, workers: search.workers })
  require search.lines == before.lines.without(index), search.workers.size == before.workers.size
  require every earlier in 0..count { search.workers[earlier] == before.workers[earlier] }
  require search.workers[count].line == before.lines[index]
  claim search.is_shared_out(count + 1)
}

proof fn one_more_is_recorded(search: Search, before: Search, done: Int, count: Int) {
  require before.is_recording(done, count),
    done < count,
    search.knows_winners(),
    search.root.grows_from(before.root)
  require identical(search, Search {
    ..before,
    root: search.root,
    winners: search.winners,
    lines: search.lines,
    workers: search.workers,
  })

  require search.workers.size == before.workers.size,
    every later in done + 1..count { search.workers[later] == before.workers[later] }
  require before.workers[done].line is some(line)
    and search.lines == before.lines + [line]
    and (before.workers[done].verdict is :undecided or search.root.has_decided(line.move))
  claim search.is_recording(done + 1, count)

  prove before.workers[done].has_move(search.lines[before.lines.size].move)
}

proof fn line_is_after_its_move(line: Line, root: Root, verdict: Verdict) {
  spec after = closure(root.position.payable, line.move)

  require line.is_from(root)

  claim rules.is_won(line.position().payable) == rules.is_won(after)
  claim if verdict is :wins_by(reply) {
    every left: Position {
      if rules.is_same_set(left.payable, closure(line.position().payable, reply)) {
        rules.is_same_set(left.payable, closure(after, reply))
      }
    }
  }

  rules.same_set_has_same_verdict(line.position().payable, after)
  if verdict is :wins_by(reply) {
    rules.same_set_has_same_closure(line.position().payable, after, reply)
  }
}
