test "it gives the fingerprint of each position that a move leads to" {
  openings: List<List<Coin>> = [[9, 601], [2, 3], [5, 33], [5, 144], [5, 146], [67, 70, 75, 99]]
  var lookahead = Lookahead {}
  for coins in openings {
    start = Position.of(coins)
    lookahead.load(start)
    for move in 1..=start.payable.size * word_bits {
      var next = copy start
      next.mint(move)
      expect lookahead.fingerprint_after(move) == fingerprint.of(next.payable)
    }
  }
}
