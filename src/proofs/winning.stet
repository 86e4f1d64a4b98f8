// What follows from the definition of a won position.
part of rules

proof fn closure_has_fewer_gaps(words: [u64], coin: Int, end: Int) {
  require contains(words, 0), is_move(words, coin)
  decreases max(end, 0)
  claim gap_count(closure(words, coin), 0, end) + Int(coin < end) <= gap_count(words, 0, end)

  if end > 0 { closure_has_fewer_gaps(words, coin, end - 1) }
}

proof fn every_move_fills_a_gap(words: [u64]) {
  require contains(words, 0)

  spec end = words.size * word_bits
  claim every coin in 2..end {
    if is_move(words, coin) {
      gap_count(closure(words, coin), 0, end) < gap_count(words, 0, end)
    }
  } by {
    closure_has_fewer_gaps(words, coin, end)
  }
}

pub proof fn winning_move_wins(words: [u64], coin: Int) {
  require is_position(words), is_winning_move(words, coin)
  claim is_won(words)
}

pub spec fn some_winning_move(words: [u64]) -> Int {
  opaque

  claim is_won(words) == (contains(words, 0) and is_winning_move(words, result))

  proof unfold is_won(words)

  winning_move_below(words, words.size * word_bits)
}

spec fn winning_move_below(words: [u64], end: Int) -> Int {
  decreases max(end, 0)
  claim is_winning_move(words, result) or every coin in 0..end { not is_winning_move(words, coin) }

  if end <= 0 or is_winning_move(words, end - 1) {
    end - 1
  } else {
    winning_move_below(words, end - 1)
  }
}

pub proof fn same_set_has_same_closure(a: [u64], b: [u64], coin: Int) {
  require is_same_set(a, b)
  claim is_same_set(closure(a, coin), closure(b, coin))

  prove every amount in 0..max(a.size, b.size) * word_bits {
    contains(closure(a, coin), amount) == contains(closure(b, coin), amount)
  } by {
    closure_has(a, coin, amount)
    closure_has(b, coin, amount)
  }
}

// A verdict depends only on the amounts, and not on how many words hold them.
pub proof fn same_set_has_same_verdict(a: [u64], b: [u64]) {
  require is_same_set(a, b)
  decreases gap_count(a, 0, a.size * word_bits)
  claim is_won(a) == is_won(b)

  coin = if is_won(a) { some_winning_move(a) } else { some_winning_move(b) }
  if contains(a, 0) and is_move(a, coin) {
    closure_has_fewer_gaps(a, coin, a.size * word_bits)
    same_set_has_same_closure(a, b, coin)
    same_set_has_same_verdict(closure(a, coin), closure(b, coin))
  }
}

pub proof fn no_winner_is_lost(words: [u64]) {
  require every coin in 2..words.size * word_bits { not is_winning_move(words, coin) }
  claim not is_won(words)
}

// Minting a coin that's payable changes nothing.
pub proof fn payable_coin_adds_nothing(words: [u64], coin: Int) {
  require is_position(words), contains(words, coin), coin >= 1
  claim closure(words, coin) == words

  closure_is_least(words, words, coin)
  amounts.same_amounts(closure(words, coin), words)
}

proof fn either_order_pays(words: [u64], first: Int, second: Int) {
  require is_position(words), first >= 1, second >= 1
  claim follows(closure(closure(words, first), second), closure(closure(words, second), first))

  both = closure(closure(words, first), second)
  closure_is_position(closure(words, first), second)
  closure_is_least(both, words, second)
}

pub proof fn order_of_coins_is_ignored(words: [u64], first: Int, second: Int) {
  require is_position(words), first >= 1, second >= 1
  claim closure(closure(words, first), second) == closure(closure(words, second), first)

  either_order_pays(words, first, second)
  either_order_pays(words, second, first)
  amounts.same_amounts(
    closure(closure(words, first), second),
    closure(closure(words, second), first),
  )
}

// If a reply pays the move before it, it leaves the same position by itself.
pub proof fn reply_pays_move(words: [u64], move: Int, reply: Int) {
  require is_position(words), move >= 1, reply >= 1, contains(closure(words, reply), move)
  claim closure(closure(words, move), reply) == closure(words, reply)

  order_of_coins_is_ignored(words, move, reply)
  closure_is_position(words, reply)
  payable_coin_adds_nothing(closure(words, reply), move)
}

// A winning move is also the reply to each other move that it pays.
pub proof fn move_paid_by_winner_loses(words: [u64], winner: Int, move: Int) {
  require is_position(words), is_winning_move(words, winner)
  require move != winner, contains(closure(words, winner), move)
  claim not is_winning_move(words, move)

  if is_move(words, move) {
    reply_pays_move(words, move, winner)
    closure_has(words, winner, move)
    closure_has(words, move, winner)
  }
}

// If every move pays the same other move, the player to move wins: either that move wins, or the
// reply that beats it does.
pub proof fn ender_is_won(words: [u64], last: Int) {
  require is_position(words), is_move(words, last)
  require every move in 2..words.size * word_bits {
    if is_move(words, move) { contains(closure(words, move), last) }
  }

  claim is_won(words)

  if is_won(closure(words, last)) {
    reply = some_winning_move(closure(words, last))
    reply_pays_move(words, last, reply)

    // The reply pays the last amount, so it leaves the same lost position if it's minted now.
    winning_move_wins(words, reply)
  }
}
