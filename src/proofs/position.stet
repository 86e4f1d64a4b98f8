part of position

// Says whether the words are the longer ones, without some full words at their end.
spec fn is_trimmed_from(words: [u64], longer: [u64]) -> Bool {
  words.size <= longer.size and every index in 0..longer.size {
    longer[index] == if index < words.size { words[index] } else { full_word }
  }
}

proof fn trimming_keeps_amounts(words: [u64], longer: [u64]) {
  require is_trimmed_from(words, longer)
  claim is_same_set(words, longer)
}

proof fn closing_run_is_enough(words: [u64], coins: [Coin], limit: Int) {
  require is_position(words), is_paid_below(words, coins, limit), coins.size > 0
  require every coin in coins { contains(words, coin) }
  require every amount in limit - coins[0]..limit { contains(words, amount) }
  claim is_paid_by(words, coins)
  claim every amount: Int {
    if amount + coins[0] >= limit { pays(coins, amount) }
  }

  prove every amount in limit..Int.max_value() + 1 { pays(coins, amount) } by {
    rules.run_pays_the_rest(coins, coins[0], limit, amount)
  }

  rules.paid_set_is_exact(words, coins)
}

proof fn order_is_ignored(a: [Coin], b: [Coin]) {
  require is_permutation(a, b)
  claim every amount: Int { pays(a, amount) == pays(b, amount) } by {
    if pays(a, amount) { rules.more_coins_pay(b, a, amount) }
  }
}

proof fn short_run_does_not_fit(words: [u64], coins: [Coin], limit: Int, gap: Int) {
  require is_position(words), coins.size > 0, not contains(words, gap), 0 <= gap <= Int.max_value()
  require every coin in coins { contains(words, coin) and gap + coin >= limit }
  claim not fits(coins, limit)

  if pays(coins, gap) { rules.has_what_coins_pay(words, coins, gap) }
}

proof fn pays_only_multiples(coins: [Coin], factor: Int, amount: Int) {
  require divides_all(factor, coins), pays(coins, amount)
  decreases max(amount, 0)
  claim amount % factor == 0

  if amount != 0
      and coins.first_where(coin => coin <= amount and pays(coins, amount - coin)) is some(coin) {
    pays_only_multiples(coins, factor, amount - coin)
  }
}

proof fn shared_factor_never_fits(coins: [Coin], factor: Int) {
  require factor > 1, divides_all(factor, coins)
  claim not fits(coins, max_amounts)

  if pays(coins, max_amounts) { pays_only_multiples(coins, factor, max_amounts) }
  if pays(coins, max_amounts + 1) { pays_only_multiples(coins, factor, max_amounts + 1) }
}

// Positions with the same amounts have the same words.
pub proof fn position_is_its_amounts(a: Position, b: Position) {
  require every amount: Int { contains(a.payable, amount) == contains(b.payable, amount) }
  claim a == b

  amounts.same_amounts(a.payable, b.payable)
}

// The word's clear bits from `bit` up.
spec fn clear_from(word: u64, bit: Int) -> u64 {
  if 0 <= bit < word_bits { ~word >> bit } else { 0 }
}

proof fn lowest_bit_is_counted(word: u64) {
  claim word.count_ones() == (word >> 1).count_ones() + Int(word & 1)
}

proof fn word_has_its_gaps(words: [u64], index: Int, bit: Int) {
  require 0 <= index < words.size, 0 <= bit <= word_bits
  decreases bit
  claim gap_count(words, 0, index * word_bits + bit) + clear_from(words[index], bit).count_ones()
    == gap_count(words, 0, index * word_bits) + (~words[index]).count_ones()

  if bit > 0 {
    word_has_its_gaps(words, index, bit - 1)
    lowest_bit_is_counted(clear_from(words[index], bit - 1))
    prove clear_from(words[index], bit - 1) >> 1 == clear_from(words[index], bit) by bits
    prove Int(clear_from(words[index], bit - 1) & 1)
      == Int(not has_bit(words[index], bit - 1)) by bits
    prove contains(words, index * word_bits + bit - 1) == has_bit(words[index], bit - 1)
  }
}

proof fn clear_bits_are_gaps(words: [u64], count: Int) {
  require 0 <= count <= words.size
  decreases count
  claim words[..count].sum(word => (~word).count_ones()) == gap_count(words, 0, count * word_bits)

  if count > 0 {
    clear_bits_are_gaps(words, count - 1)
    word_has_its_gaps(words, count - 1, word_bits)
  }
}

// Of two amounts that add up to a gap, at least one is a gap. This counts them from both ends, and
// finds one more if the move and its partner both are.
proof fn gaps_come_in_pairs(words: [u64], gap: Int, start: Int, move: Int) {
  require is_position(words), not contains(words, gap), 0 <= 2 * start <= gap
  require not contains(words, move), not contains(words, gap - move), 2 * move != gap
  decreases gap - start
  claim gap_count(words, start, gap - start + 1)
    >= gap / 2 + 1 - start + Int(start <= move <= gap - start)

  if 2 * (start + 1) <= gap { gaps_come_in_pairs(words, gap, start + 1, move) }
}

proof fn no_gaps_follow(words: [u64], largest: Int, end: Int) {
  require 0 <= largest < end, every amount in largest + 1..end { contains(words, amount) }
  decreases end
  claim gap_count(words, 0, end) == gap_count(words, 0, largest + 1)

  if end > largest + 1 { no_gaps_follow(words, largest, end - 1) }
}

proof fn fewest_gaps_are_won(words: [u64], largest: Int) {
  spec end = words.size * word_bits

  require is_position(words),
    rules.is_move(words, largest),
    gap_count(words, 0, end) == largest / 2 + 1
  require every amount in largest + 1..end { contains(words, amount) }

  claim is_won(words)

  no_gaps_follow(words, largest, end)
  prove every move in 2..end {
    if rules.is_move(words, move) { contains(closure(words, move), largest) }
  } by {
    rules.closure_is_position(words, move)
    if not contains(words, largest - move) and 2 * move != largest {
      gaps_come_in_pairs(words, largest, 0, move)
    }

    rules.has_sum(closure(words, move), move, largest - move)
  }

  rules.ender_is_won(words, largest)
}
