fn packed(layout: Layout, position: Position) -> List<u8> {
  var bytes = List.filled(layout.byte_count, u8(0))
  layout.pack(position, edit bytes)
  bytes
}

test "the heights after 4 and 7 take six bits" {
  start = Position.of([4, 7])
  expect packed(Layout.new(start), start) == [0b101_11_1, 0, 0, 0]
}

test "no two positions that follow a start pack alike" {
  (first, second) = each((2, 131), (3, 67), (7, 9), (8, 9))
  start = Position.of([first, second])
  layout = Layout.new(start)

  var seen = Map<List<u8>, Position>(), waiting: List<Position> = [start]
  while waiting.pop() is some(position) {
    bytes = packed(layout, position)
    if seen.get(bytes) is some(earlier) {
      expect earlier == position
      continue
    }

    seen[bytes] = position
    for coin in 1..first * second {
      if position.can_pay(coin) { continue }
      var next = position
      next.mint(coin)
      waiting.push(next)
    }
  }
}

test "rows may be as long as a word, or longer" {
  smallest = each(63, 64, 65, 128, 130)
  start = Position.of(List.filled_by(20, i => amounts.Coin(smallest + i)))
  layout = Layout.new(start)
  var seen = Set.of([packed(layout, start)])
  for coin in 1..2000 {
    var next = copy start
    next.mint(coin)
    seen.add(packed(layout, next))
  }

  expect seen.size == start.unpayable_count() + 1
}
