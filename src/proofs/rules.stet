// How a position's amounts follow from its coins.
part of rules

pub proof fn has_zero(words: [u64]) {
  require is_position(words)
  claim contains(words, 0)
}

pub proof fn has_sum(words: [u64], a: Int, b: Int) {
  require is_position(words), contains(words, a), contains(words, b)
  claim contains(words, a + b)
}

pub proof fn one_pays_everything(words: [u64], amount: Int) {
  require is_position(words), contains(words, 1), amount >= 1
  decreases amount
  claim contains(words, amount)

  if amount > 1 { one_pays_everything(words, amount - 1) }
}

pub proof fn closure_has(words: [u64], coin: Int, amount: Int) {
  claim contains(closure(words, coin), amount) == reaches(words, coin, amount)
}

proof fn reaches_sum(words: [u64], coin: Int, a: Int, b: Int) {
  require is_position(words), reaches(words, coin, a), reaches(words, coin, b)
  decreases a + b
  claim reaches(words, coin, a + b)

  if not contains(words, a) {
    reaches_sum(words, coin, a - coin, b)
  } else if not contains(words, b) {
    reaches_sum(words, coin, a, b - coin)
  }
}

// Minting a coin leaves a position that has the coin, and all that it had before.
pub proof fn closure_is_position(words: [u64], coin: Int) {
  require is_position(words), coin >= 1

  spec after = closure(words, coin)
  claim is_position(after) and follows(after, words) and contains(after, coin)

  closure_has(words, coin, coin)
  prove every total in 0..after.size * word_bits {
    every amount in 0..total {
      if contains(after, amount) and contains(after, total - amount) { contains(after, total) }
    }
  } by {
    reaches_sum(words, coin, amount, total - amount)
  }
}

proof fn reached_amount_is_needed(later: [u64], words: [u64], coin: Int, amount: Int) {
  require is_position(later),
    follows(later, words),
    contains(later, coin),
    reaches(words, coin, amount)
  decreases amount
  claim contains(later, amount)

  if not contains(words, amount) { reached_amount_is_needed(later, words, coin, amount - coin) }
}

// It adds no more than it has to.
pub proof fn closure_is_least(later: [u64], words: [u64], coin: Int) {
  require is_position(later), follows(later, words), contains(later, coin)
  claim follows(later, closure(words, coin))

  prove every amount in 0..later.size * word_bits {
    if contains(closure(words, coin), amount) { contains(later, amount) }
  } by {
    reached_amount_is_needed(later, words, coin, amount)
  }
}

pub proof fn follows_is_transitive(last: [u64], middle: [u64], first: [u64]) {
  require follows(last, middle), follows(middle, first)
  claim follows(last, first)
}

pub proof fn same_set_is_transitive(a: [u64], b: [u64], c: [u64]) {
  require is_same_set(a, b), is_same_set(b, c)
  claim is_same_set(a, c)
}

pub proof fn same_set_has_same_word(a: [u64], b: [u64], index: Int) {
  require is_same_set(a, b), index >= 0

  spec first = if index < a.size { a[index] } else { amounts.full_word }
  spec second = if index < b.size { b[index] } else { amounts.full_word }
  claim first == second
}

pub proof fn same_set_is_position(a: [u64], b: [u64]) {
  require is_same_set(a, b), is_position(a)
  claim is_position(b)
}

pub proof fn pays_one_more(coins: [Int], amount: Int, coin: Int) {
  require pays(coins, amount), coins.has(coin), coin >= 1
  claim pays(coins, amount + coin)
}

pub proof fn more_coins_pay(more: [Int], coins: [Int], amount: Int) {
  require pays(coins, amount), every coin in coins { more.has(coin) }
  decreases max(amount, 0)
  claim pays(more, amount)

  if amount != 0
      and coins.first_where(coin => 1 <= coin <= amount and pays(coins, amount - coin))
        is some(coin) {
    more_coins_pay(more, coins, amount - coin)
  }
}

pub proof fn pays_sum(coins: [Int], a: Int, b: Int) {
  require pays(coins, a), pays(coins, b)
  decreases max(b, 0)
  claim pays(coins, a + b)

  if b != 0 and coins.first_where(coin => 1 <= coin <= b and pays(coins, b - coin)) is some(coin) {
    pays_sum(coins, a, b - coin)
  }
}

pub proof fn paid_coins_add_nothing(coins: [Int], others: [Int], amount: Int) {
  require pays(others, amount), every other in others { pays(coins, other) }
  decreases max(amount, 0)
  claim pays(coins, amount)

  if amount != 0
      and others.first_where(coin => 1 <= coin <= amount and pays(others, amount - coin))
        is some(coin) {
    paid_coins_add_nothing(coins, others, amount - coin)
    pays_sum(coins, amount - coin, coin)
  }
}

// A position that has the coins has all that they pay.
pub proof fn has_what_coins_pay(words: [u64], coins: [Int], amount: Int) {
  require is_position(words), pays(coins, amount), every coin in coins { contains(words, coin) }
  decreases max(amount, 0)
  claim contains(words, amount)

  if amount != 0
      and coins.first_where(coin => 1 <= coin <= amount and pays(coins, amount - coin))
        is some(coin) {
    has_what_coins_pay(words, coins, amount - coin)
  }
}

// Says whether the coins pay all of the set's amounts below the limit.
pub spec fn is_paid_below(words: [u64], coins: [Int], limit: Int) -> Bool {
  every amount in 0..limit {
    if contains(words, amount) { pays(coins, amount) }
  }
}

proof fn reached_amount_is_paid(words: [u64], coins: [Int], coin: Int, amount: Int, limit: Int) {
  require is_paid_below(words, coins, limit),
    coins.has(coin),
    reaches(words, coin, amount),
    amount < limit
  decreases amount
  claim pays(coins, amount)

  if not contains(words, amount) {
    reached_amount_is_paid(words, coins, coin, amount - coin, limit)
  }
}

pub proof fn closure_is_paid(after: [u64], words: [u64], coins: [Int], coin: Int, limit: Int) {
  require is_paid_below(words, coins, limit),
    coins.has(coin),
    is_same_set(after, closure(words, coin))
  claim is_paid_below(after, coins, limit)

  prove every amount in 0..limit {
    if contains(after, amount) { pays(coins, amount) }
  } by {
    reached_amount_is_paid(words, coins, coin, amount, limit)
  }
}

// After a run of payable amounts as long as a coin, every amount is payable.
pub proof fn run_pays_the_rest(coins: [Int], coin: Int, end: Int, amount: Int) {
  require coins.has(coin), coin >= 1, amount >= end - coin
  require every earlier in end - coin..end { pays(coins, earlier) }
  decreases amount - (end - coin)
  claim pays(coins, amount)

  if amount >= end { run_pays_the_rest(coins, coin, end, amount - coin) }
}

pub proof fn paid_set_is_exact(words: [u64], coins: [Int]) {
  require is_position(words), is_paid_below(words, coins, Int.max_value() + 1)
  require every coin in coins { contains(words, coin) }
  claim is_paid_by(words, coins)

  prove every amount: Int {
    if pays(coins, amount) { contains(words, amount) }
  } by {
    has_what_coins_pay(words, coins, amount)
  }
}

pub proof fn closure_is_paid_by(after: [u64], words: [u64], coins: [Coin], coin: Coin) {
  require is_position(words), is_paid_by(words, coins), is_same_set(after, closure(words, coin))
  claim is_paid_by(after, coins + [coin])

  more = coins + [coin]
  limit = Int.max_value() + 1
  prove every amount in 0..limit {
    if contains(words, amount) { pays(more, amount) }
  } by {
    more_coins_pay(more, coins, amount)
  }

  closure_is_paid(after, words, more, coin, limit)
  closure_is_position(words, coin)

  paid_set_is_exact(after, more)
}
