// Packs each position that can follow a starting one into a few bytes, and loses nothing.
//
// Write the amounts in rows as long as the start's smallest coin. Whatever is under a payable
// amount is payable too, so a position is fixed by how many unpayable amounts head each column.
// These heights are its Kunz coordinates. After 4 and 7 they're 0, 5, 3 and 1:
//
//     .  1  2  3
//     .  5  6  .
//     .  9 10  .
//     . 13  .  .
//     . 17  .  .
//
// A column only gets shorter, so each needs just the bits that its starting height does.
part proofs/packing

import ./amounts { contains, is_last_missing, word_bits }
import ./position { Position }
import ./rules { follows, is_position, is_same_set }

const limb_bytes = 4
const limb_bits = 8 * limb_bytes

// Where a column's height goes. It never crosses from one limb to the next.
type Field { limb: u32, shift: Shift, width: ProofOnly<Int> }
type Shift = u32 where it < limb_bits

pub type Layout {
  columns: List<Field>,
  pub readonly byte_count: Size,
  pub readonly start: ProofOnly<List<u64>>,
}
  claim is_position(@start) and @columns.size >= 1 and contains(@start, @columns.size)
  claim @byte_count % limb_bytes == 0
    and are_apart(@columns, @byte_count / limb_bytes - 1, limb_bits)
  claim have_room(@columns, @start, @start.size * word_bits)

pub fn Layout.new(start: Position) -> Layout {
  claim result.start == start.payable

  var columns =
    List.filled(start.smallest_coin(), Field { limb: 0, shift: 0, width: proof_only(0) })
  var limb = 0, used_bits = 0, next: Size = 0
  while amounts.next_last_missing(start.payable, columns.size, next) is some(amount) {
    invariant columns.size == start.smallest_coin()
      and are_apart(columns, limb, used_bits)
      and have_room(columns, start.payable, next)

    (column, height) = column_ending_at(amount, columns.size)
    width = height.bit_width()
    if used_bits + width > limb_bits { (limb, used_bits) = (limb + 1, 0) }
    columns[column] = Field { limb: u32(limb), shift: u32(used_bits), width: proof_only(width) }
    used_bits += width
    next = amount + 1
  }

  Layout { columns, byte_count: (limb + 1) * limb_bytes, start: proof_only(start.payable) }
}

// The position has to be the start, or one that follows it, and the bytes have to be clear.
pub inline fn Layout.pack(self, position: Position, edit bytes: [u8]) {
  proved require bytes.size >= @byte_count, every byte in bytes { byte == 0 }
  claim bytes == @packed(position.payable, old bytes.size)

  var next: Size = 0
  while amounts.next_last_missing(position.payable, @columns.size, next) is some(amount) {
    (column, height) = column_ending_at(amount, @columns.size)
    field = @columns[column]
    at = Int(field.limb) * limb_bytes
    spec before = bytes
    bytes.store_le32(at, bytes.load_le32(at) | (height << field.shift))
    proof {
      nothing_more_is_packed(self, position.payable, bytes.size, next, amount)
      one_more_is_packed(self, position.payable, bytes, before, amount)
    }

    next = amount + 1
  }

  proof nothing_more_is_packed(
    self,
    position.payable,
    bytes.size,
    next,
    position.payable.size * word_bits,
  )
}

// What `pack` leaves in this many bytes.
pub spec fn Layout.packed(self, words: [u64], size: Int) -> [u8] {
  @packed_below(words, size, words.size * word_bits)
}

// Of the positions that follow the start, two pack alike exactly if they have the same amounts.
pub proof fn packing_loses_nothing(layout: Layout, a: [u64], b: [u64], size: Int) {
  require is_position(a), is_position(b), follows(a, layout.start), follows(b, layout.start)
  require size >= layout.byte_count
  claim (layout.packed(a, size) == layout.packed(b, size)) == is_same_set(a, b)

  limit = (a.size + b.size) * word_bits
  nothing_more_is_packed(layout, a, size, a.size * word_bits, limit)
  nothing_more_is_packed(layout, b, size, b.size * word_bits, limit)
  if layout.packed(a, size) == layout.packed(b, size) {
    same_bytes_have_same_gaps(layout, a, b, size, limit)
    same_bytes_have_same_gaps(layout, b, a, size, limit)
  }
}

// Returns the number and the height of the column whose last unpayable amount this is.
inline fn column_ending_at(amount: Size, column_count: Size) -> (u32, u32) {
  claim result.0 == amount % column_count and result.1 == amount / column_count + 1

  (u32(amount) % u32(column_count), u32(amount) / u32(column_count) + 1)
}
