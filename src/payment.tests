import ./model

type SmallCoin = Int where 1 <= it <= 60

fn paid(amount: Coin, coins: [Coin]) -> Text? { find(amount, coins).map(payment => "{payment}") }

test "a payment lists each coin once, from the smallest" {
  expect paid(12, [7, 5]) == "12 = 5 + 7"
  expect paid(31, [7, 5]) == "31 = 2×5 + 3×7"
  expect paid(7, [5, 7]) == "7 = 7"
  expect paid(23, [5, 7]) is none
  expect paid(3, []) is none
}

test "coins that share a factor pay only its multiples" {
  expect paid(10, [4, 6]) == "10 = 4 + 6"
  expect paid(1_000_001, [4, 6]) is none
}

test "the largest amounts and coins don't overflow" {
  top = Int.max_value()
  expect paid(top, [4, 5]) == "9223372036854775807 = 2305843009213693948×4 + 3×5"
  expect paid(top, [top - 2, 2]) == "9223372036854775807 = 2 + 9223372036854775805"
  expect paid(top, [top - 1, top - 2]) is none
}

test "there's a payment for just the amounts that the model can pay" (drawn: List<SmallCoin>) {
  coins = drawn.map(coin => Coin(coin))
  payable = model.payable_up_to(150, coins)
  for amount in 1..payable.size { expect (find(amount, coins) is not none) == payable[amount] }
}
