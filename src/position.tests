import ./model

// These reach past three words, so that shifts of none, part of a word and whole words all come up.
type CoinAcrossWords = Int where 1 <= it <= 200

fn expect_leaves(position: Position, unpayable: [Int]) {
  expect position.unpayable_count() == unpayable.size
  expect unpayable.all(amount => not position.can_pay(amount))
  expect position.largest_unpayable() == unpayable.last()
}

test "5 and 7 leave twelve amounts, and 1 leaves none" {
  expect_leaves(Position.of([5, 7]), [1, 2, 3, 4, 6, 8, 9, 11, 13, 16, 18, 23])
  expect_leaves(Position.of([1]), [])
}

test "an opening leaves what the model says, or is refused" (
  first: CoinAcrossWords,
  others: List<CoinAcrossWords>,
) {
  var coins: List<Coin> = [first]
  for coin in others { coins.push(coin) }
  factor = model.shared_factor(coins)
  if factor > 1 {
    expect Position.of(coins) fails :shared_factor(named) and named == factor
  } else {
    expect_leaves(Position.of(coins), model.unpayable(coins))
  }
}

test "a coin at or beside the edge of a word is minted like any other" {
  coin = each(1, 2, 31, 32, 33, 63, 64, 65, 127, 128, 129, 192, 4619)
  var position = Position.of([67, 71])
  position.mint(coin)
  payable = model.payable_up_to(67 * 71, [67, 71, coin])
  for amount in 1..payable.size { expect position.can_pay(amount) == payable[amount] }
  expect position == Position.of([coin, 67, 71])
}

test "every two coins may share a factor, if all of them don't" {
  expect Position.of([6, 10, 15]).largest_unpayable() == 29
}

test "coin lists that leave the same amounts make the same position" {
  expect Position.of([5, 4, 9, 4]) == Position.of([4, 5])
  expect Position.of([Int.max_value(), 4, 5]) == Position.of([4, 5])
}

test "an opening is too large only if its amounts and a closing run don't fit" {
  expect close_opening([2, 127], 2)?.largest_unpayable() == 125
  expect close_opening([2, 129], 2) is none
  expect close_opening([Int.max_value() - 1, Int.max_value()], 2) is none
}
