// Its time is up at its first look at the clock. It's given a search, so that the number of cores
// doesn't depend on the machine.
fn hurried(coins: List<Coin>) -> Review {
  position = Position.of(coins)
  Review { time_limit: 0s, coins, position, search: Search.new(position, 4) }
}

test "a reply that may not be the smallest counts like any other" {
  // After 2007, both 4 and 5 win, and 5 is found first.
  var review = hurried([14, 18, 2001])
  remark = review.mint(2007)
  expect wording.remark("Player 2", 2007, remark)
    == "Player 2: 2007 loses to 5, and perhaps to less."

  (coin, expected) = each(
    (5, Remark.judged(:leaves(:losing), none)),
    (2, Remark.judged(:leaves(:winning(3)), 5)),
    (1, Remark.judged(:loses_at_once, 5)),
  )
  expect review.mint(coin) == expected
}

test "a coin that perhaps loses to less is still a mistake" {
  var review = Review { ..hurried([14, 18, 2001]), known_win: 5 }
  expect review.mint(2007) == :judged(:leaves(:winning_in_haste(5)), 5)
}

test "the reply that was just named wins, though there's no time to search it" {
  var unaware = hurried([16, 19]), told = Review { ..hurried([16, 19]), known_win: 53 }
  expect unaware.mint(53) is :judged(:leaves(:unknown(_)), none)
  expect told.mint(19) fails Payment(_)
  expect told.mint(53) == :judged(:leaves(:losing), none)
}

test "an undecided coin is no mistake, and nor is the coin after it" {
  var review = Review { ..hurried([16, 19]), known_win: 53 }
  expect review.mint(269) is :judged(:leaves(:unknown(_)), none)
  expect review.mint(2) == :judged(:leaves(:winning(3)), none)
}
