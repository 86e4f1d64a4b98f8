// Two moves that each lose to the other, since together they leave a lost position, and neither
// pays the other. line.stet says why that lets a search skip both.
//
// A refutation is copied to every later position where it still holds, so it doesn't own its lost
// position. Whichever found it, the root or a line, keeps those end to end in one list of words.
import ./amounts { Coin, contains, word_bits }
import ./position { Position }
import ./rules { refutes }

pub type Keeper = root | line

pub type Refutation {
  pub readonly move: u32,
  pub readonly reply: u32,
  pub readonly keeper: Keeper,
  start: Size,  // The lost position is start..end of its keeper's words.
  end: Size,
  pub readonly lost: ProofOnly<List<u64>>,  // This is a copy of those words.
}

// Says whether it's true of the position, and both of its moves are skipped.
pub spec fn Refutation.holds_in(self, words: [u64], skipped: [u64]) -> Bool {
  refutes(words, @move, @reply, @lost) and contains(skipped, @move) and contains(skipped, @reply)
}

pub spec fn Refutation.is_stored(self, root_words: [u64], line_words: [u64]) -> Bool {
  if @keeper is :root { @is_stored_in(root_words) } else { @is_stored_in(line_words) }
}

spec fn Refutation.is_stored_in(self, words: [u64]) -> Bool {
  @start <= @end <= words.size and words[@start..@end] == @lost
}

// Adds the lost position to its keeper's words.
pub inline fn Refutation.store(
  move: Coin,
  reply: Coin,
  lost: Position,
  keeper: Keeper,
  edit words: List<u64>,
) -> Refutation {
  start = words.size
  words.extend(lost.payable)
  Refutation {
    move: u32(move),
    reply: u32(reply),
    keeper,
    start,
    end: words.size,
    lost: proof_only(lost.payable),
  }
}

// Its keeper has to hold on to this many words for as long as it's in use.
pub inline fn Refutation.words_needed(self) -> Size { @end }

// Returns the bit vector of the lost position.
pub inline fn Refutation.lost_payable(self, root_words: [u64], line_words: [u64]) -> [u64] {
  claim if @is_stored(root_words, line_words) { result == @lost }

  @keepers_words(root_words, line_words)[@start..@end]
}

// Says whether the lost position can pay the coin.
pub inline fn Refutation.lost_can_pay(
  self,
  coin: Coin,
  root_words: [u64],
  line_words: [u64],
) -> Bool {
  claim if @is_stored(root_words, line_words) { result == contains(@lost, coin) }

  // This is `amounts.has` of `lost_payable`, without the slice. It runs for every refutation at
  // every move, and the slice's guards made openings such as 6 101 about 2% slower.
  words = @keepers_words(root_words, line_words)
  at = @start + coin / word_bits
  if at < @end { (words[at] >> (coin % word_bits)) & 1 != 0 } else { true }
}

inline fn Refutation.keepers_words(self, root_words: [u64], line_words: [u64]) -> [u64] {
  if @keeper is :root { root_words } else { line_words }
}
