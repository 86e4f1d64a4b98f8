// A judgement goes by the position that a coin leaves. This is what that says of the coin itself.
part of judgement

pub proof fn is_true_of_the_coin(judged: Judgement, words: [u64], coin: Coin, left: [u64]) {
  require is_position(words), not contains(words, coin), is_same_set(left, closure(words, coin))
  require judged.is_true(left)
  claim judged.is_true(closure(words, coin))
  claim judged is :leaves(:unknown(_))
    or (judged is :leaves(:losing)) == is_winning_move(words, coin)

  // Only minting 1 makes 1 payable.
  if contains(words, 1) { rules.one_pays_everything(words, coin) }
  if coin > 1 { rules.coin_pays_nothing_smaller(words, coin, 1) }

  // The two sets differ only in how many words hold them.
  after = closure(words, coin)
  prove every move: Int { is_winning_move(left, move) == is_winning_move(after, move) } by {
    rules.same_set_has_same_closure(left, after, move)
    rules.same_set_has_same_verdict(closure(left, move), closure(after, move))
  }
}

pub proof fn winning_coin_is_judged_to_win(words: [u64], coin: Coin, left: [u64]) {
  require is_position(words), is_winning_move(words, coin), is_same_set(left, closure(words, coin))
  claim Judgement.leaves(:losing).is_true(left)

  rules.next_position(left, words, coin)
  if contains(words, 1) { rules.one_pays_everything(words, coin) }
}
