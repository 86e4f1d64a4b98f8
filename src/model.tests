// The game in the spec's words, slow and obvious. It calls nothing of the program's.

// Says for each amount up to the limit whether some combination of the coins makes it.
pub fn payable_up_to(limit: Int, coins: [Int]) -> List<Bool> {
  var payable: List<Bool> = [true]
  for amount in 1..=limit {
    payable.push(coins.any(coin => coin <= amount and payable[amount - coin]))
  }

  payable
}

// The coins mustn't share a factor. By Schur's bound, they then pay everything from the product of
// the smallest and the largest.
pub fn unpayable(coins: [Int]) -> List<Int> {
  sorted = coins.sorted()
  var left = List<Int>()
  for amount, is_payable in payable_up_to(sorted[0] * sorted[sorted.size - 1], coins) {
    if not is_payable { left.push(amount) }
  }

  left
}

// Returns the largest number that divides every coin.
pub fn shared_factor(coins: [Int]) -> Int {
  var factor = coins[0]
  while coins.any(coin => coin % factor != 0) { factor -= 1 }
  factor
}
