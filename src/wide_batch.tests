import ./memo { Memo }

test "it finds just the pairs of moves that leave a position which passes the filters" {
  openings: List<List<Coin>> = [[9, 601], [5, 33], [13, 29]]
  first = each(2, 61, 127)
  var batch = WideBatch.new()
  for coins in openings {
    start = Position.of(coins)
    batch.list(start, start.payable, first)
    var memo = Memo.new(start), pairs = List<(Coin, Coin)>(), found = List<(Coin, Coin)>()
    for index, move in batch.moves {
      for reply in batch.moves[index + 1..] {
        pairs.push((move, reply))
        if pairs.size % 7 == 0 { memo.add(start.after(move).after(reply)) }
      }
    }

    memos = Memos { settled: memo, fresh: memo }
    batch.each_suspect(start, memos, (move, reply) => found.push((move, reply)))
    expect found == pairs.filter(((move, reply)) => {
      memos.may_have(fingerprint.of(start.after(move).after(reply).payable))
    })
  }
}
