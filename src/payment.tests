import ./model
import ./position { Position }

// Returns the model's bit vector of what the coins pay, which is right for the amounts below 192.
fn model_bits(coins: [Coin]) -> List<u64> {
  var words = List.filled(3, u64(0))
  for amount, is_payable in model.payable_up_to(191, coins) {
    if is_payable { amounts.add(edit words, amount) }
  }

  words
}

fn shown(payment: Payment?) -> Text? { payment.map(paid => "{paid}") }

// Finds a payment for a small amount in both ways, and expects them to agree.
fn paid(amount: Coin, coins: [Coin]) -> Text? {
  searched = shown(find_by_search(amount, coins))
  expect shown(find_by_bits(amount, coins, model_bits(coins))) == searched
  searched
}

test "a payment lists each coin once, from the smallest" {
  expect paid(12, [7, 5]) == "12 = 5 + 7"
  expect paid(31, [7, 5]) == "31 = 2×5 + 3×7"
  expect paid(7, [5, 7]) == "7 = 7"
  expect paid(23, [5, 7]) is none
  expect paid(3, []) is none
}

test "a payment has as many of the smallest coin as it can" {
  expect paid(35, [7, 5]) == "35 = 7×5"
  expect paid(31, [10, 6, 15]) == "31 = 6 + 10 + 15"
  expect paid(42, [15, 10, 6]) == "42 = 7×6"
}

test "coins that share a factor pay only its multiples" {
  expect paid(10, [4, 6]) == "10 = 4 + 6"
  expect paid(101, [4, 6]) is none
  expect find_by_search(1_000_001, [4, 6]) is none
}

test "the largest amounts and coins don't overflow" {
  top = Int.max_value()
  payment = "9223372036854775807 = 2305843009213693948×4 + 3×5"
  expect shown(find_by_bits(top, [4, 5], Position.of([4, 5]).payable)) == payment
  expect shown(find_by_search(top, [4, 5])) == payment
  expect shown(find_by_search(top, [top - 2, 2])) == "9223372036854775807 = 2 + 9223372036854775805"
  expect find_by_search(top, [top - 1, top - 2]) is none
}

// Most of the amounts that are tried need several of these.
type PayingCoin = Int where 1 <= it <= 60

test "either way, there's a payment for just the amounts that the model can pay" (
  drawn: List<PayingCoin>,
) {
  coins = drawn.map(coin => Coin(coin))
  payable = model.payable_up_to(150, coins)
  words = model_bits(coins)
  for amount in 1..payable.size {
    expect (find_by_search(amount, coins) is not none) == payable[amount]
    expect (find_by_bits(amount, coins, words) is not none) == payable[amount]
  }
}
