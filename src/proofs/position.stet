part of position

// Says whether the words are the longer ones, without some full words at their end.
spec fn is_trimmed_from(words: [u64], longer: [u64]) -> Bool {
  words.size <= longer.size and every index in 0..longer.size {
    longer[index] == if index < words.size { words[index] } else { full_word }
  }
}

proof fn trimming_keeps_amounts(words: [u64], longer: [u64]) {
  require is_trimmed_from(words, longer)
  claim is_same_set(words, longer)

  prove every amount in 0..longer.size * word_bits {
    contains(words, amount) == contains(longer, amount)
  }
}

proof fn only_zero_is_position(words: [u64], coins: [Int]) {
  require words.size > 0, words[0] == 1, every index in 1..words.size { words[index] == 0 }
  claim is_position(words) and is_paid_below(words, coins, words.size * word_bits)

  prove every amount in 0..words.size * word_bits { contains(words, amount) == (amount == 0) }

  unfold is_position(words)
}

proof fn closing_run_is_enough(words: [u64], coins: [Coin], limit: Int) {
  require is_position(words), is_paid_below(words, coins, limit), coins.size > 0
  require every coin in coins { contains(words, coin) }
  require every amount in limit - coins[0]..limit { contains(words, amount) }
  claim is_paid_by(words, coins)
  claim every amount: Int {
    if amount + coins[0] >= limit { pays(coins, amount) }
  }

  prove every amount in limit..Int.max_value() + 1 { pays(coins, amount) } by {
    rules.run_pays_the_rest(coins, coins[0], limit, amount)
  }

  rules.paid_set_is_exact(words, coins)
}

proof fn order_is_ignored(a: [Coin], b: [Coin]) {
  require is_permutation(a, b)
  claim every amount: Int { pays(a, amount) == pays(b, amount) } by {
    if pays(a, amount) { rules.more_coins_pay(b, a, amount) }
    if pays(b, amount) { rules.more_coins_pay(a, b, amount) }
  }
}

proof fn short_run_does_not_fit(words: [u64], coins: [Coin], limit: Int, gap: Int) {
  require is_position(words), coins.size > 0, not contains(words, gap), 0 <= gap <= Int.max_value()
  require every coin in coins { contains(words, coin) and gap + coin >= limit }
  claim not fits(coins, limit)

  if pays(coins, gap) { rules.has_what_coins_pay(words, coins, gap) }
}

// Whatever one list's coin does to fit, the other has a coin that's no larger.
proof fn same_amounts_fit_alike(a: [Coin], b: [Coin], limit: Int) {
  require every amount: Int { pays(a, amount) == pays(b, amount) }
  claim if fits(a, limit) { fits(b, limit) }

  prove every coin in a {
    any other in b { other <= coin }
  } by {
    rules.pays_one_more(a, 0, coin)
    unfold pays(b, coin)
  }
}

proof fn pays_only_multiples(coins: [Coin], factor: Int, amount: Int) {
  require divides_all(factor, coins), pays(coins, amount)
  decreases max(amount, 0)
  claim amount % factor == 0

  if amount != 0
      and coins.first_where(coin => coin <= amount and pays(coins, amount - coin)) is some(coin) {
    pays_only_multiples(coins, factor, amount - coin)
  }
}

proof fn shared_factor_never_fits(coins: [Coin], factor: Int) {
  require factor > 1, divides_all(factor, coins)
  claim not fits(coins, max_amounts)

  if pays(coins, max_amounts) { pays_only_multiples(coins, factor, max_amounts) }
  if pays(coins, max_amounts + 1) { pays_only_multiples(coins, factor, max_amounts + 1) }
}

proof fn last_word_has_a_gap(a: Position, b: Position) {
  require is_same_set(a.payable, b.payable)
  claim a.payable.size <= b.payable.size

  if a.largest_unpayable() is some(largest) { prove not contains(b.payable, largest) }
}

// Positions with the same amounts have the same words.
pub proof fn position_is_its_amounts(a: Position, b: Position) {
  require every amount: Int { contains(a.payable, amount) == contains(b.payable, amount) }
  claim a == b

  last_word_has_a_gap(a, b)
  last_word_has_a_gap(b, a)
  amounts.same_amounts(a.payable, b.payable)
}
