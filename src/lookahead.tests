import ./amounts { Coin }

test "it gives the fingerprint of each position that a move leads to" {
  openings: List<List<Coin>> = [[9, 601], [2, 3], [5, 33], [5, 144], [5, 146], [67, 70, 75, 99]]
  var lookahead = Lookahead.new()
  for coins in openings {
    start = Position.of(coins)
    lookahead.start(start)
    for index in 0..start.payable.size {
      lookahead.go_to_word(start, index)
      for first in 0..word_bits by lane_count {
        moves = List.filled_by(lane_count, lane => max(index * word_bits + first + lane, 1))
        var shifts = [u64(0); lane_count]
        for lane, move in moves { shifts[lane] = u64(move % word_bits) }
        found =
          lookahead.fingerprints(shifts, at => [start.payable[at]; lane_count], proof_only([]))
        expect found[..] == moves.map(move => fingerprint.of(start.after(move).payable))
      }
    }
  }
}
