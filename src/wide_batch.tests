import ./fingerprint
import ./memo { Memo }

test "it finds just the pairs of moves that leave a position which passes the filters" {
  openings: List<List<Coin>> = [[9, 601], [5, 33], [13, 29]]
  first = each(2, 61, 127)
  var batch = WideBatch.new()
  for coins in openings {
    start = Position.of(coins)
    var memo = Memo.new(start), pairs = List<(Coin, Coin)>()
    batch.list_pairs(start, start.payable, first - 1, Memos.of(memo))
    for index, move in batch.moves {
      for reply in batch.moves[index + 1..] {
        pairs.push((move, reply))
        if pairs.size % 7 == 0 { memo.add(start.after(move).after(reply)) }
      }
    }

    memos = Memos.of(memo)
    batch.list_pairs(start, start.payable, first - 1, memos)
    found = batch.suspects.map(suspect => (suspect.move, suspect.reply))
    expect found == pairs.filter(((move, reply)) => {
      memos.may_have(fingerprint.of(start.after(move).after(reply).payable))
    })
  }
}

test "it finds a suspect move, even in a position that takes several calls to go through" {
  start = Position.of([3, 20_000])
  wanted = each(2, 62, 64, 19_997, 39_997)
  var batch = WideBatch.new(), memo = Memo.new(start), last: Coin = max(wanted - 1000, 1)
  memo.add(start.after(wanted))
  memos = Memos.of(memo)
  while batch.find_move(start, start.payable, edit last, memos, (move, _) => move == wanted)
      is none {
    expect last < wanted
  }
}
