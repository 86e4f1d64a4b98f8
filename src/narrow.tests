test "a narrow set acts as its two words do" (low: u64, high: u64, amount: Amount) {
  var words = [low, high]
  set = Narrow.of(words)
  expect set.has(amount) == amounts.has(words, amount)
  expect set.first_missing() == amounts.first_missing(words, 0)

  coin = max(amount, 1)
  amounts.close_under(edit words, coin)
  expect set.closed_under(coin) == Narrow.of(words)
}

test "every coin closes a narrow set as it does any other" {
  for coin in 1..width {
    var words = [u64(1), 0]
    closed = Narrow.of(words).closed_under(coin)
    amounts.close_under(edit words, coin)
    expect closed == Narrow.of(words)
  }
}

expect Narrow.of([]).first_missing() is none
expect Narrow.only(127).complement().first_missing() == 127
