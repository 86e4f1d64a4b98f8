// Why a move that's refuted stays refuted.
part of rules

pub proof fn coin_pays_nothing_smaller(words: [u64], coin: Int, amount: Int) {
  require amount < coin
  claim contains(closure(words, coin), amount) == contains(words, amount)
}

proof fn new_coin_is_no_sum(after: [u64], words: [u64], coin: Int) {
  require is_position(words), is_move(words, coin), is_same_set(after, closure(words, coin))
  claim is_no_sum(after, coin)

  prove every amount in 1..coin {
    not (contains(after, amount) and contains(after, coin - amount))
  }
}

// A move and its winning reply refute each other, unless the reply pays the move.
pub proof fn refutation_is_found(words: [u64], move: Int, reply: Int, lost: [u64]) {
  require is_position(words), is_move(words, move), is_winning_move(closure(words, move), reply)
  require not contains(closure(words, reply), move),
    is_same_set(lost, closure(closure(words, move), reply))
  claim refutes(words, move, reply, lost)

  closure_is_position(words, move)
  order_of_coins_is_ignored(words, move, reply)
  same_set_has_same_verdict(lost, closure(closure(words, move), reply))
  new_coin_is_no_sum(lost, closure(words, reply), move)
}

// If the reply did pay the move, it would be a smaller move that wins outright.
pub proof fn smallest_move_is_refuted(words: [u64], move: Int, reply: Int, lost: [u64]) {
  require is_position(words), is_move(words, move), is_winning_move(closure(words, move), reply)
  require reply > move or not is_winning_move(words, reply),
    is_same_set(lost, closure(closure(words, move), reply))
  claim refutes(words, move, reply, lost)

  if contains(closure(words, reply), move) { reply_pays_move(words, move, reply) }
  refutation_is_found(words, move, reply, lost)
}

// Two moves that leave a lost position refute each other, unless the smaller leaves it by itself.
pub proof fn lost_pair_wins_or_refutes(words: [u64], move: Int, reply: Int, lost: [u64]) {
  require is_position(words), is_move(words, move), is_move(words, reply), move < reply
  require is_same_set(lost, closure(closure(words, reply), move)), not is_won(lost)
  claim if contains(closure(words, move), reply) {
    is_winning_move(words, move)
  } else {
    refutes(words, move, reply, lost)
  }

  order_of_coins_is_ignored(words, move, reply)
  same_set_has_same_verdict(lost, closure(closure(words, move), reply))
  if contains(closure(words, move), reply) {
    reply_pays_move(words, reply, move)
  } else {
    smallest_move_is_refuted(words, move, reply, lost)
  }
}

// No coin of the lost position pays an amount that's no sum there, unless it is that amount.
proof fn coin_does_not_pay(words: [u64], lost: [u64], coin: Int, amount: Int) {
  require is_position(lost), follows(lost, words), contains(lost, coin), coin >= 1
  require is_no_sum(lost, amount), is_move(words, amount), coin != amount
  claim is_move(closure(words, coin), amount)

  if reaches(words, coin, amount - coin) {
    reached_amount_is_needed(lost, words, coin, amount - coin)
  }
}

proof fn lost_position_has_both(words: [u64], move: Int, reply: Int, lost: [u64]) {
  require is_position(words),
    move >= 1,
    reply >= 1,
    is_same_set(lost, closure(closure(words, move), reply))
  claim is_position(lost)
    and follows(lost, words)
    and contains(lost, move)
    and contains(lost, reply)

  closure_is_position(closure(words, move), reply)
}

pub proof fn refuted_moves_lose(words: [u64], move: Int, reply: Int, lost: [u64]) {
  require refutes(words, move, reply, lost)
  claim not is_winning_move(words, move) and not is_winning_move(words, reply)
  claim is_move(words, move) and is_move(words, reply) and follows(lost, words)

  unfold refutes(words, move, reply, lost)
  lost_position_has_both(words, move, reply, lost)
  closure_is_position(words, move)
  coin_does_not_pay(words, lost, move, reply)
  order_of_coins_is_ignored(words, move, reply)
  same_set_has_same_verdict(lost, closure(closure(words, move), reply))
}

proof fn two_coins_are_least(later: [u64], words: [u64], move: Int, reply: Int) {
  require is_position(later), follows(later, words), contains(later, move), contains(later, reply)
  claim follows(later, closure(closure(words, move), reply))

  closure_is_least(later, words, move)
}

// A refutation holds in any position between its own and the lost one that still has both moves.
pub proof fn refutation_carries_over(
  next: [u64],
  words: [u64],
  move: Int,
  reply: Int,
  lost: [u64],
) {
  require refutes(words, move, reply, lost),
    is_position(next),
    follows(next, words),
    follows(lost, next)
  require is_move(next, move), is_move(next, reply)
  claim refutes(next, move, reply, lost)

  both = closure(closure(next, move), reply)
  unfold refutes(words, move, reply, lost)
  lost_position_has_both(next, move, reply, both)
  two_coins_are_least(both, words, move, reply)
}

// After any other coin that the lost position can pay, each move still loses to the same reply.
pub proof fn refutation_lasts(
  next: [u64],
  words: [u64],
  coin: Int,
  move: Int,
  reply: Int,
  lost: [u64],
) {
  require refutes(words, move, reply, lost), is_same_set(next, closure(words, coin))
  require contains(lost, coin), coin >= 1, coin != move, coin != reply
  claim refutes(next, move, reply, lost)

  lost_position_has_both(words, move, reply, lost)
  next_position(next, words, coin)
  closure_is_least(lost, words, coin)
  follows_is_transitive(lost, closure(words, coin), next)
  coin_does_not_pay(words, lost, coin, reply)
  refutation_carries_over(next, words, move, reply, lost)
}

pub proof fn next_position(next: [u64], words: [u64], coin: Int) {
  require is_position(words), coin >= 1, is_same_set(next, closure(words, coin))
  claim is_position(next) and follows(next, words) and contains(next, coin)
  claim is_won(next) == is_won(closure(words, coin))

  closure_is_position(words, coin)
  same_set_has_same_verdict(next, closure(words, coin))
}

pub proof fn same_sets_are_refuted(
  words: [u64],
  same_words: [u64],
  move: Int,
  reply: Int,
  lost: [u64],
  same_lost: [u64],
) {
  require refutes(words, move, reply, lost),
    is_same_set(same_words, words),
    is_same_set(same_lost, lost)
  claim refutes(same_words, move, reply, same_lost)

  refutation_carries_over(same_words, words, move, reply, lost)
  same_set_has_same_verdict(same_lost, lost)
}
