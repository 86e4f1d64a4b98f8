// Packs each position that can follow a starting one into a few bytes, and loses nothing.
//
// Write the amounts in rows as long as the start's smallest coin. Whatever is under a payable
// amount is payable too, so a position is fixed by how many unpayable amounts head each column.
// These heights are its Kunz coordinates. After 4 and 7 they're 0, 5, 3 and 1:
//
//     .  1  2  3
//     .  5  6  .
//     .  9 10  .
//     . 13  .  .
//     . 17  .  .
//
// A column only gets shorter, so each needs just the bits that its starting height does.
import ./amounts
import ./position { Position }

const limb_bytes = 4
const limb_bits = 8 * limb_bytes

// Where a column's height goes. It never crosses from one limb to the next.
type Field { limb: u32, shift: Shift }
type Shift = u32 where it < limb_bits

pub type Layout { columns: List<Field>, pub readonly byte_count: Size }

pub fn Layout.new(start: Position) -> Layout {
  var columns = List.filled(start.smallest_coin(), Field { limb: 0, shift: 0 })
  var limb = 0, used_bits = 0
  each_height(start, u32(columns.size), (column, height) => {
    width = height.bit_width()
    if used_bits + width > limb_bits { (limb, used_bits) = (limb + 1, 0) }
    columns[column] = Field { limb: u32(limb), shift: u32(used_bits) }
    used_bits += width
  })

  Layout { columns, byte_count: (limb + 1) * limb_bytes }
}

// The position has to be the start, or one that follows it, and the bytes have to be clear.
pub inline fn Layout.pack(self, position: Position, edit bytes: [u8]) {
  each_height(position, u32(@columns.size), (column, height) => {
    field = @columns[column]
    at = Int(field.limb) * limb_bytes
    bytes.store_le32(at, bytes.load_le32(at) | (height << field.shift))
  })
}

// Calls visit with the number and the height of each column that isn't empty.
inline fn each_height(position: Position, column_count: u32, visit: fn(u32, u32)) {
  amounts.each_last_missing(position.payable, column_count, amount => {
    visit(u32(amount) % column_count, u32(amount) / column_count + 1)
  })
}
