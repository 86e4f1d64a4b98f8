// These give a purse one to three words, so the amounts up to 200 always go past its end.
type PurseCoin = Int where 1 <= it <= 150

test "it gives the payments that a search does, inside its bit vector and beyond" (
  drawn: List<PurseCoin>,
) {
  coins = drawn.map(coin => Coin(coin))
  var purse = Purse.new(coins)
  for coin in coins { purse.add(coin) }
  for amount in 1..=200 {
    expect purse.payment_of(amount).map(paid => "{paid}")
      == payment.find(amount, coins, none).map(paid => "{paid}")
  }
}

test "coins on either side of its limit are checked alike" {
  offered: List<Coin> = [
    max_tracked_amounts - 1,
    max_tracked_amounts,
    max_tracked_amounts + 1,
    Int.max_value(),
  ]
  var purse = Purse.new(offered)
  purse.add(2)
  expect offered.map(coin => purse.payment_of(coin) is not none) == [false, true, false, false]
  purse.add(max_tracked_amounts - 1)
  expect offered.all(coin => purse.payment_of(coin) is not none)
}
