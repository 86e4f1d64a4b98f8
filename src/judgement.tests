import ./plain_search
import ./position { Position }

fn judged(coins: [Coin], core_count: Int, time_limit: Duration?) -> Judgement {
  var search = Search.new(Position.of(coins), core_count)
  judge(edit search, time_limit)
}

test "while it has time, it waits for the smallest reply" {
  // Both 4 and 5 win, and 5 is found first.
  expect judged([14, 18, 2001, 2007], 4, none) == :leaves(:winning(4))
  expect judged([14, 18, 2001, 2007], 4, 1h) == :leaves(:winning(4))
}

test "when its time is up, it names a reply only if it has found one" {
  expect judged([14, 18, 2001, 2007], 4, 0s) == :leaves(:winning_in_haste(5))
  expect judged([14, 18, 2001, 2007], 1, 0s) is :leaves(:unknown(_))
  expect judged([100, 101], 4, 0s) is :leaves(:unknown(_))
  expect judged([100, 101, 1], 4, 0s) == :loses_at_once
}

test "one search judges every move of a wide position as the plain search does" {
  start = Position.of(each<List<Coin>>([4, 47], [6, 9, 131], [8, 10, 22, 101]))
  var search = Search.new(start, each(1, 4)), coin = 1
  _ = search.winning_moves()
  while amounts.first_missing(start.payable, coin + 1) is some(next) {
    coin = next
    search.restart_keeping_all(start.after(coin))
    reply = plain_search.winning_moves(start.after(coin)).first()
    expect judge(edit search, none)
      == :leaves(reply.map(move => Outlook.winning(move)) else :losing)
  }
}
