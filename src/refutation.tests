test "each refutation reads its own lost position, from the words of its keeper" {
  // These have four words, one and two.
  positions = [Position.of([5, 51]), Position.of([2, 3]), Position.of([5, 31])]
  var root_words = List<u64>(), line_words = List<u64>(), stored = List<(Refutation, Position)>()
  for lost in positions {
    stored.push((Refutation.store(2, 3, lost, :root, edit root_words), lost))
  }

  for lost in positions.reversed() {
    stored.push((Refutation.store(2, 3, lost, :line, edit line_words), lost))
  }

  for (refutation, lost) in stored {
    expect refutation.lost_payable(root_words, line_words) == lost.payable
    for coin in 1..300 {
      expect refutation.lost_can_pay(coin, root_words, line_words) == lost.can_pay(coin)
    }
  }
}
