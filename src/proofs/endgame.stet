// Why the search of a narrow position gives the right verdict.
part of endgame

spec fn is_true(entry: Entry, position: Narrow) -> Bool {
  opaque

  any move in 0..narrow.width {
    any reply in 0..narrow.width {
      refutes(position.words(), move, reply, entry.lost.words())
        and is_just(entry.pair, move, reply)
    }
  }
}

spec fn is_just(pair: Narrow, move: Int, reply: Int) -> Bool {
  opaque

  every amount in 0..narrow.width {
    contains(pair.words(), amount) == (amount == move or amount == reply)
  }
}

// Each entry whose lost position can pay all that this one can is a refutation here.
spec fn are_true(entries: [Entry], position: Narrow) -> Bool {
  every entry in entries {
    if entry.holds_in(position) { is_true(entry, position) }
  }
}

// The moves of those entries are skipped, and so are 1 and all that's payable, but no winning move.
spec fn is_ready(entries: [Entry], position: Narrow, skipped: Narrow) -> Bool {
  is_position(position.words())
    and are_true(entries, position)
    and can_skip(skipped.words(), position.words())
    and contains(skipped.words(), 1)
    and every entry in entries {
      if entry.holds_in(position) { follows(skipped.words(), entry.pair.words()) }
    }
}

proof fn one_more_is_true(
  entries: [Entry],
  position: Narrow,
  move: Amount,
  reply: Amount,
  lost: Narrow,
) {
  require are_true(entries, position), refutes(position.words(), move, reply, lost.words())

  spec entry = Entry { pair: Narrow.pair(move, reply), lost }
  claim are_true(entries + [entry], position)

  unfold is_just(entry.pair, move, reply)
}

proof fn one_more_is_skipped(
  entries: [Entry],
  position: Narrow,
  skipped: Narrow,
  move: Amount,
  reply: Amount,
  lost: Narrow,
) {
  require is_ready(entries, position, skipped), refutes(position.words(), move, reply, lost.words())

  spec pair = Narrow.pair(move, reply)
  claim is_ready(entries + [Entry { pair, lost }], position, skipped.union(pair))

  one_more_is_true(entries, position, move, reply, lost)
  rules.refuted_moves_lose(position.words(), move, reply, lost.words())
}

proof fn entry_has_no_winner(entry: Entry, position: Narrow, amount: Int) {
  require is_true(entry, position), 0 <= amount < narrow.width, contains(entry.pair.words(), amount)
  claim not is_winning_move(position.words(), amount)

  prove every move in 0..narrow.width {
    every reply in 0..narrow.width {
      if refutes(position.words(), move, reply, entry.lost.words())
          and is_just(entry.pair, move, reply) {
        not is_winning_move(position.words(), amount)
      }
    }
  } by {
    rules.refuted_moves_lose(position.words(), move, reply, entry.lost.words())
  }
}

proof fn refuted_moves_are_skipped(entries: [Entry], position: Narrow, skipped: Narrow) {
  require is_position(position.words()), are_true(entries, position)
  require every amount in 0..narrow.width {
    contains(skipped.words(), amount)
      == (amount == 1 or contains(position.words(), amount) or any entry in entries {
        entry.holds_in(position) and contains(entry.pair.words(), amount)
      })
  }

  claim is_ready(entries, position, skipped)

  prove every entry in entries {
    every amount in 0..narrow.width {
      if entry.holds_in(position) and contains(entry.pair.words(), amount) {
        not is_winning_move(position.words(), amount)
      }
    }
  } by {
    entry_has_no_winner(entry, position, amount)
  }
}

proof fn entry_stays_true(entry: Entry, position: Narrow, coin: Amount, next: Narrow) {
  require is_true(entry, position), not contains(entry.pair.words(), coin), coin >= 1
  require next.words() == closure(position.words(), coin), contains(entry.lost.words(), coin)
  claim is_true(entry, next)

  prove every move in 0..narrow.width {
    every reply in 0..narrow.width {
      if refutes(position.words(), move, reply, entry.lost.words())
          and is_just(entry.pair, move, reply) {
        refutes(next.words(), move, reply, entry.lost.words())
      }
    }
  } by {
    rules.refutation_lasts(next.words(), position.words(), coin, move, reply, entry.lost.words())
  }
}

proof fn move_is_tried(
  entries: [Entry],
  position: Narrow,
  skipped: Narrow,
  move: Amount,
  next: Narrow,
) {
  require is_ready(entries, position, skipped), not contains(skipped.words(), move)
  require next.words() == closure(position.words(), move)
  claim rules.is_move(position.words(), move)
    and is_position(next.words())
    and are_true(entries, next)

  rules.closure_is_position(position.words(), move)
  prove every entry in entries {
    if entry.holds_in(next) { is_true(entry, next) }
  } by {
    rules.follows_is_transitive(entry.lost.words(), next.words(), position.words())
    entry_stays_true(entry, position, move, next)
  }
}

proof fn pair_is_lost(memos: Memos, position: Narrow, move: Amount, reply: Amount, left: Narrow) {
  spec words = position.words()

  require memos.are_sound(),
    memos.hold(left.words()),
    is_position(words),
    left.words() == closure(closure(words, reply), move)
  require rules.is_move(words, move), rules.is_move(words, reply), move < reply

  claim if contains(closure(words, move), reply) {
    is_winning_move(words, move)
  } else {
    refutes(words, move, reply, left.words())
  }

  rules.closure_is_position(words, reply)
  memo.found_position_is_lost(memos, left)
  rules.lost_pair_wins_or_refutes(words, move, reply, left.words())
}

pub proof fn same_set_has_same_verdict(verdict: Verdict, a: [u64], b: [u64]) {
  require rules.is_same_set(a, b)
  claim verdict.is_right(a) == verdict.is_right(b)

  rules.same_set_has_same_verdict(a, b)
}
