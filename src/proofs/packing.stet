// Why a position can be told from its packed bytes.
part of packing

spec fn do_not_overlap(a: Field, b: Field) -> Bool {
  a.limb != b.limb
    or a.shift + a.width <= b.shift
    or b.shift + b.width <= a.shift
    or a.width == 0
    or b.width == 0
}

// No two fields overlap, and none reaches past the used bits of the last limb.
spec fn are_apart(columns: [Field], last_limb: Int, used_bits: Int) -> Bool {
  last_limb >= 0 and 0 <= used_bits <= limb_bits and every index, field in columns {
    field.limb <= last_limb
      and field.width >= 0
      and field.shift + field.width <= (if field.limb == last_limb { used_bits } else { limb_bits })
      and every other in 0..columns.size { other == index or do_not_overlap(field, columns[other]) }
  }
}

spec fn has_room(field: Field, height: Int) -> Bool {
  1 <= field.width <= limb_bits and height < 1 << field.width
}

// Each column that ends below the limit has room for its height.
spec fn have_room(columns: [Field], words: [u64], limit: Int) -> Bool {
  columns.size >= 1 and every amount in 0..limit {
    if is_last_missing(words, columns.size, amount) {
      has_room(columns[amount % columns.size], amount / columns.size + 1)
    }
  }
}

proof fn next_row(amount: Int, count: Int) {
  require amount >= 0, count >= 1
  claim (amount + count) % count == amount % count
    and (amount + count) / count == amount / count + 1
}

// Whatever is under a payable amount is payable too.
proof fn lower_row_is_payable(words: [u64], count: Int, amount: Int, lower: Int) {
  require is_position(words), count >= 1, contains(words, count), contains(words, amount)
  require amount <= lower, amount % count == lower % count
  decreases lower - amount
  claim contains(words, lower)

  if amount < lower { lower_row_is_payable(words, count, amount + count, lower) }
}

proof fn column_ends_once(words: [u64], count: Int, amount: Int, later: Int) {
  require is_position(words),
    count >= 1,
    contains(words, count),
    is_last_missing(words, count, amount)
  require amount < later, amount % count == later % count
  claim contains(words, later)

  lower_row_is_payable(words, count, amount + count, later)
}

// The last unpayable amount in the column of this one.
spec fn column_end(words: [u64], count: Int, gap: Int) -> Int {
  require count >= 1, gap >= 0, not contains(words, gap)
  decreases words.size * word_bits - gap
  claim result >= gap
    and result % count == gap % count
    and result / count >= gap / count
    and is_last_missing(words, count, result)

  proof next_row(gap, count)

  if contains(words, gap + count) { gap } else { column_end(words, count, gap + count) }
}

// One limb, once the columns that end below the limit are in it.
spec fn Layout.limb_below(self, words: [u64], limb: Int, limit: Int) -> u32 {
  decreases max(limit, 0)

  if limit <= 0 { return 0 }
  amount = limit - 1
  field = @columns[amount % @columns.size]
  earlier = @limb_below(words, limb, amount)
  if field.limb != limb or not is_last_missing(words, @columns.size, amount) { return earlier }
  earlier | (u32((amount / @columns.size + 1) % (1 << limb_bits)) <<% field.shift)
}

spec fn byte_of(limb: u32, index: Int) -> u8 {
  match index % limb_bytes {
    0 => u8.wrap(limb)
    1 => u8.wrap(limb >> 8)
    2 => u8.wrap(limb >> 16)
    else => u8.wrap(limb >> 24)
  }
}

spec fn Layout.packed_below(self, words: [u64], size: Int, limit: Int) -> [u8] {
  opaque

  claim result.size == max(size, 0)
  claim every index in 0..size {
    result[index] == byte_of(@limb_below(words, index / limb_bytes, limit), index)
  }

  range_list(0, size).map(index => byte_of(@limb_below(words, index / limb_bytes, limit), index))
}

proof fn limb_is_unchanged(layout: Layout, words: [u64], limb: Int, from: Int, to: Int) {
  require 0 <= from <= to,
    every amount in from..to { not is_last_missing(words, layout.columns.size, amount) }
  decreases to - from
  claim layout.limb_below(words, limb, to) == layout.limb_below(words, limb, from)

  if from < to { limb_is_unchanged(layout, words, limb, from, to - 1) }
}

proof fn nothing_more_is_packed(layout: Layout, words: [u64], size: Int, from: Int, to: Int) {
  require 0 <= from <= to,
    every amount in from..to { not is_last_missing(words, layout.columns.size, amount) }
  claim layout.packed_below(words, size, to) == layout.packed_below(words, size, from)

  prove every index in 0..size {
    layout.packed_below(words, size, to)[index] == layout.packed_below(words, size, from)[index]
  } by {
    limb_is_unchanged(layout, words, index / limb_bytes, from, to)
  }
}

proof fn limb_is_loaded(layout: Layout, words: [u64], bytes: [u8], limb: Int, limit: Int) {
  require bytes == layout.packed_below(words, bytes.size, limit),
    limb >= 0,
    (limb + 1) * limb_bytes <= bytes.size
  claim bytes.load_le32(limb * limb_bytes) == layout.limb_below(words, limb, limit)
}

proof fn one_more_is_packed(layout: Layout, words: [u64], bytes: [u8], before: [u8], amount: Int) {
  spec field = layout.columns[amount % layout.columns.size]
  spec height = amount / layout.columns.size + 1
  spec at = field.limb * limb_bytes

  require is_last_missing(words, layout.columns.size, amount), height < 1 << limb_bits
  require bytes.size == before.size,
    at + limb_bytes <= bytes.size,
    before == layout.packed_below(words, bytes.size, amount)
  require bytes.load_le32(at) == before.load_le32(at) | (u32(height) <<% field.shift)
  require every index in 0..bytes.size {
    at <= index < at + limb_bytes or bytes[index] == before[index]
  }

  claim bytes == layout.packed_below(words, bytes.size, amount + 1)

  limb_is_loaded(layout, words, before, field.limb, amount)
  value = layout.limb_below(words, field.limb, amount + 1)
  prove bytes.load_le32(at) == value
  prove bytes[at] == u8.wrap(value) and bytes[at + 1] == u8.wrap(value >> 8)
}

// Reads a field back from its limb.
spec fn bits_at(limb: u32, shift: Int, width: Int) -> u64 {
  opaque

  if 0 <= shift < limb_bits and 0 <= width <= limb_bits {
    (u64(limb) >> shift) & ((u64(1) <<% width) -% 1)
  } else {
    0
  }
}

proof fn field_is_written(limb: u32, height: u32, shift: Int, width: Int) {
  require shift >= 0,
    width >= 1,
    shift + width <= limb_bits,
    height < 1 << width,
    bits_at(limb, shift, width) == 0
  claim bits_at(limb | (height <<% shift), shift, width) == height by bits
}

proof fn other_field_is_kept(
  limb: u32,
  height: u32,
  shift: Int,
  width: Int,
  other_shift: Int,
  other_width: Int,
) {
  require shift >= 0, width >= 1, shift + width <= limb_bits, height < 1 << width
  require 0 <= other_shift < limb_bits, 0 <= other_width <= limb_bits
  require other_width == 0 or shift + width <= other_shift or other_shift + other_width <= shift
  claim bits_at(limb | (height <<% shift), other_shift, other_width)
    == bits_at(limb, other_shift, other_width)

  written = height <<% shift
  prove bits_at(written, other_shift, other_width) == 0 by {
    if other_width > 0 and shift + width <= other_shift {
      prove u64(written) < u64(1) << (shift + width) by bits
    } else if other_width > 0 {
      prove bits_at(written, other_shift, other_width) == 0 by bits
    }
  }

  prove bits_at(limb | written, other_shift, other_width)
      == bits_at(limb, other_shift, other_width) | bits_at(written, other_shift, other_width) by {
    prove u64(limb | written) >> other_shift
      == (u64(limb) >> other_shift) | (u64(written) >> other_shift) by bits
  }
}

// A column's height, or 0 unless it ends below the limit.
spec fn height_below(words: [u64], count: Int, column: Int, limit: Int) -> Int {
  require count >= 1
  decreases max(limit, 0)
  claim result == 0
    or result > 0
      and (result - 1) * count + column < limit
      and 0 <= column < count
      and is_last_missing(words, count, (result - 1) * count + column)

  if limit <= 0 { return 0 }
  amount = limit - 1
  if amount % count == column and is_last_missing(words, count, amount) {
    amount / count + 1
  } else {
    height_below(words, count, column, amount)
  }
}

proof fn height_is_read_back(layout: Layout, words: [u64], column: Int, limit: Int) {
  spec count = layout.columns.size

  require is_position(words), follows(words, layout.start), 0 <= column < count
  decreases max(limit, 0)

  spec field = layout.columns[column]
  claim bits_at(layout.limb_below(words, field.limb, limit), field.shift, field.width)
    == height_below(words, count, column, limit)

  if limit <= 0 { return }

  amount = limit - 1
  height_is_read_back(layout, words, column, amount)
  written = layout.columns[amount % count]
  if is_last_missing(words, count, amount) and written.limb == field.limb {
    height = amount / count + 1
    earlier = layout.limb_below(words, field.limb, amount)
    prove has_room(written, height) by {
      prove has_room(written, column_end(layout.start, count, amount) / count + 1)
    }

    prove layout.limb_below(words, field.limb, limit) == earlier | (u32(height) <<% written.shift)
    if amount % count == column {
      so_far = height_below(words, count, column, amount)
      if so_far != 0 {
        column_ends_once(words, count, (so_far - 1) * count + column, amount)
      }

      field_is_written(earlier, u32(height), field.shift, field.width)
    } else {
      other_field_is_kept(
        earlier,
        u32(height),
        written.shift,
        written.width,
        field.shift,
        field.width,
      )
    }
  }
}

proof fn column_reaches_its_end(words: [u64], count: Int, amount: Int, limit: Int) {
  require count >= 1, amount < limit, is_last_missing(words, count, amount)
  decreases limit - amount
  claim height_below(words, count, amount % count, limit) > amount / count

  if amount < limit - 1 { column_reaches_its_end(words, count, amount, limit - 1) }
}

proof fn same_bytes_have_same_gaps(layout: Layout, a: [u64], b: [u64], size: Int, limit: Int) {
  require is_position(a), is_position(b), follows(a, layout.start), follows(b, layout.start)
  require size >= layout.byte_count,
    layout.packed_below(a, size, limit) == layout.packed_below(b, size, limit)
  require limit >= a.size * word_bits
  claim follows(a, b)

  count = layout.columns.size
  prove every gap in 0..a.size * word_bits {
    if not contains(a, gap) { not contains(b, gap) }
  } by {
    column = gap % count
    limb = layout.columns[column].limb
    limb_is_loaded(layout, a, layout.packed_below(a, size, limit), limb, limit)
    limb_is_loaded(layout, b, layout.packed_below(b, size, limit), limb, limit)
    height_is_read_back(layout, a, column, limit)
    column_reaches_its_end(a, count, column_end(a, count, gap), limit)

    height = height_below(b, count, column, limit)
    if contains(b, gap) {
      lower_row_is_payable(b, count, gap, (height - 1) * count + column)
    }
  }
}
