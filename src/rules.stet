// The game in the spec's words, for claims to use. None of this is compiled.
part proofs/rules, proofs/winning, proofs/refuting

import ./amounts { Coin, closure, contains, reaches, word_bits }

// Says whether some combination of the coins makes the amount.
pub spec fn pays(coins: [Int], amount: Int) -> Bool {
  decreases max(amount, 0)

  amount == 0 or any coin in coins { 1 <= coin <= amount and pays(coins, amount - coin) }
}

// Says whether the set has just the amounts that the coins pay.
pub spec fn is_paid_by(words: [u64], coins: [Int]) -> Bool {
  every amount: Int { contains(words, amount) == pays(coins, amount) }
}

// A position has 0, and the sum of any two of its amounts.
pub spec fn is_position(words: [u64]) -> Bool {
  opaque

  contains(words, 0) and every total in 0..words.size * word_bits {
    every amount in 0..total {
      if contains(words, amount) and contains(words, total - amount) { contains(words, total) }
    }
  }
}

// Says whether the later set has all of the earlier one's amounts.
pub spec fn follows(later: [u64], earlier: [u64]) -> Bool {
  every amount in 0..later.size * word_bits {
    if contains(earlier, amount) { contains(later, amount) }
  }
}

// Two sets may differ in how many full words they end with.
pub spec fn is_same_set(a: [u64], b: [u64]) -> Bool { follows(a, b) and follows(b, a) }

// Minting 1 loses on the spot, so it doesn't count as a move.
pub spec fn is_move(words: [u64], coin: Int) -> Bool { coin >= 2 and not contains(words, coin) }

// The player to move wins if some move leaves a position that the other player doesn't.
pub spec fn is_won(words: [u64]) -> Bool {
  opaque

  decreases gap_count(words, 0, words.size * word_bits)

  if not contains(words, 0) { return false }
  proof every_move_fills_a_gap(words)
  any coin in 2..words.size * word_bits {
    is_move(words, coin) and not is_won(closure(words, coin))
  }
}

pub spec fn is_winning_move(words: [u64], coin: Int) -> Bool {
  is_move(words, coin) and not is_won(closure(words, coin))
}

// Two moves that each lose to the other. Together they leave the lost position, in which neither is
// a sum of smaller amounts.
pub spec fn refutes(words: [u64], move: Int, reply: Int, lost: [u64]) -> Bool {
  opaque

  is_position(words)
    and is_move(words, move)
    and is_move(words, reply)
    and move != reply
    and is_same_set(lost, closure(closure(words, move), reply))
    and not is_won(lost)
    and is_no_sum(lost, move)
    and is_no_sum(lost, reply)
}

spec fn is_no_sum(words: [u64], total: Int) -> Bool {
  every amount in 1..total {
    not (contains(words, amount) and contains(words, total - amount))
  }
}

// Says whether the skipped amounts include all that are payable, and no winning move.
pub spec fn can_skip(skipped: [u64], words: [u64]) -> Bool {
  skipped.size == words.size
    and follows(skipped, words)
    and every amount in 0..words.size * word_bits {
      if contains(skipped, amount) { not is_winning_move(words, amount) }
    }
}

// Counts the amounts in `start..end` that the set lacks.
pub spec fn gap_count(words: [u64], start: Int, end: Int) -> Int {
  decreases max(end - start, 0)
  claim result >= 0

  if end <= start {
    0
  } else {
    gap_count(words, start, end - 1) + Int(not contains(words, end - 1))
  }
}
