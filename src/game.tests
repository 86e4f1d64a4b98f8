import ./model

// These go past 207, which is the largest amount that 14 and 17 leave.
type OfferedCoin = Int where 1 <= it <= 250

test "whoever mints 1 loses" {
  var game = Game.new(Opening.new([2, 5]))
  game.mint(3)
  expect game.loser is none
  game.mint(1)
  expect game.loser == :second
}

test "a coin is rejected exactly if the model can pay it" (offered: List<OfferedCoin>) {
  var game = Game.new(Opening.new([14, 17])), minted: List<Int> = [14, 17]
  for coin in offered {
    if model.payable_up_to(coin, minted)[coin] {
      expect game.mint(coin) fails Payment(_)
    } else {
      game.mint(coin)
      minted.push(coin)
    }

    if coin == 1 { break }
  }
}

test "taking coins back leaves the game as it was before them" (offered: List<OfferedCoin>) {
  var game = Game.new(Opening.new([14, 28, 17])), earlier = List<Game>()
  for coin in offered {
    if coin == 1 or game.position.can_pay(coin) { continue }
    earlier.push(game)
    game.mint(coin)
  }

  for turn, before in earlier {
    var undone = copy game
    expect undone.take_back(earlier.size - turn) == game.coins[2 + turn..]
    expect undone == before
  }
}

test "the largest coin is rejected with its payment" {
  var game = Game.new(Opening.new([5, 4]))
  game.mint(Int.max_value()) catch paid {
    expect "{paid}" == "9223372036854775807 = 2305843009213693948×4 + 3×5"
  }

  expect game.played() == []
}
