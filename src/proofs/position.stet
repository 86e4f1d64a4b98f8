part of position

// Says whether the words are the longer ones, without some full words at their end.
spec fn is_trimmed_from(words: [u64], longer: [u64]) -> Bool {
  words.size <= longer.size and every index in 0..longer.size {
    longer[index] == if index < words.size { words[index] } else { full_word }
  }
}

proof fn trimming_keeps_amounts(words: [u64], longer: [u64]) {
  require is_trimmed_from(words, longer)
  claim is_same_set(words, longer)

  prove every amount in 0..longer.size * word_bits {
    contains(words, amount) == contains(longer, amount)
  }
}

proof fn only_zero_is_position(words: [u64], coins: [Int]) {
  require words.size > 0, words[0] == 1, every index in 1..words.size { words[index] == 0 }
  claim is_position(words) and is_paid_below(words, coins, words.size * word_bits)

  prove every amount in 0..words.size * word_bits { contains(words, amount) == (amount == 0) }

  unfold is_position(words)
}

proof fn closing_run_is_enough(words: [u64], coins: [Coin], limit: Int) {
  require is_position(words), is_paid_below(words, coins, limit), coins.size > 0
  require every coin in coins { contains(words, coin) }
  require every amount in limit - coins[0]..limit { contains(words, amount) }
  claim is_paid_by(words, coins)

  prove every amount in limit..Int.max_value() + 1 { rules.pays(coins, amount) } by {
    rules.run_pays_the_rest(coins, coins[0], limit, amount)
  }

  rules.paid_set_is_exact(words, coins)
}

proof fn order_is_ignored(a: [Coin], b: [Coin]) {
  require is_permutation(a, b)
  claim every amount: Int { rules.pays(a, amount) == rules.pays(b, amount) } by {
    if rules.pays(a, amount) { rules.more_coins_pay(b, a, amount) }
    if rules.pays(b, amount) { rules.more_coins_pay(a, b, amount) }
  }
}
