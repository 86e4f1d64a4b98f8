fn packed(layout: Layout, position: Position) -> List<u32> {
  var limbs = List.filled(layout.limb_count, u32.max_value())
  layout.pack(position, edit limbs)
  limbs
}

test "the heights after 4 and 7 take six bits" {
  start = Position.of([4, 7])
  expect packed(Layout.new(start, 0), start) == [0b101_11_1]
}

test "no two positions that follow a start pack alike, or touch the spare bits" {
  (first, second) = each((2, 131), (3, 67), (7, 9), (8, 9))
  spare_bits = each(0, 27, 32)
  start = Position.of([first, second])
  layout = Layout.new(start, spare_bits)

  var seen = Map<List<u32>, Position>(), waiting: List<Position> = [start]
  while waiting.pop() is some(position) {
    limbs = packed(layout, position)
    expect limbs[0].trailing_zeros() >= spare_bits
    if seen.get(limbs) is some(earlier) {
      expect earlier == position
      continue
    }

    seen[limbs] = position
    for coin in 1..first * second {
      if position.can_pay(coin) { continue }
      var next = position
      next.mint(coin)
      waiting.push(next)
    }
  }
}

test "rows may be as long as a word, or longer" {
  smallest = each(63, 64, 65, 128, 130)
  start = Position.of(List.filled_by(20, i => amounts.Coin(smallest + i)))
  layout = Layout.new(start, 10)
  var seen = Set.of([packed(layout, start)])
  for coin in 1..2000 {
    var next = copy start
    next.mint(coin)
    seen.add(packed(layout, next))
  }

  expect seen.size == start.unpayable_count() + 1
}
