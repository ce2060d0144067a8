// That moving 64 bits at a time follows the format, and that a block has only one reading.

part of blocks

// The bits of a byte that come before this position.
spec fn unfinished_bits(bytes: [u8], position: Size) -> u64 {
  u64(bytes.get(1 + position / 8) else 0) & ((u64(1) << (position % 8)) - 1)
}

spec fn byte_of(word: u64, index: Int) -> u8 {
  if 0 <= index < 8 { u8.wrap(word >> (8 * index)) } else { 0 }
}

proof fn bit_of_byte(word: u64, k: Int) {
  require 0 <= k < 64

  claim has_bit(word, k) == has_bit(byte_of(word, k / 8), k % 8) by bits
}

proof fn word_has_bytes(bytes: [u8], at: Size) {
  require at + 8 <= bytes.size

  claim every i in 0..8 { bytes[at + i] == byte_of(bytes.load_le64(at), i) }
}

proof fn word_has_bit(bytes: [u8], byte: Size, k: Int) {
  require byte + 9 <= bytes.size, 0 <= k < 64

  claim bit_at(bytes, 8 * byte + k) == has_bit(bytes.load_le64(1 + byte), k)

  bit_of_byte(bytes.load_le64(1 + byte), k)
}

proof fn bit_of_field(word: u64, offset: Size, width: Width, k: Int) {
  require offset < 8, 0 <= k < width

  claim fits(field_of(word, offset, width), width) by bits
  claim has_bit(u64.wrap(field_of(word, offset, width)), k) == has_bit(word, offset + k) by bits
}

proof fn loaded_field(bytes: [u8], first_bit: Size, width: Width) {
  require first_bit / 8 + 9 <= bytes.size

  spec word = bytes.load_le64(1 + first_bit / 8)
  spec value = field_of(word, first_bit % 8, width)
  claim has_field(bytes, first_bit, width, value)

  prove every k in 0..width { bit_at(bytes, first_bit + k) == has_bit(u64.wrap(value), k) } by {
    word_has_bit(bytes, first_bit / 8, first_bit % 8 + k)
    bit_of_field(word, first_bit % 8, width, k)
  }
}

proof fn word_with_field(earlier: u8, offset: Size, width: Width, value: Int) {
  require offset < 8, fits(value, width)

  spec word = with_field(u64(earlier) & ((u64(1) << offset) - 1), offset, width, value)
  spec end = offset + width
  claim field_of(word, offset, width) == value by bits
  claim every k in 0..8 {
    k >= offset or has_bit(byte_of(word, 0), k) == has_bit(earlier, k)
  } by bits

  claim without_finished_bytes(word, end)
    == u64(byte_of(word, end / 8)) & ((u64(1) << (end % 8)) - 1) by bits
}

proof fn stored_field(
  before: [u8],
  after: [u8],
  first_bit: Size,
  width: Width,
  value: Int,
  word: u64,
) {
  spec at = 1 + first_bit / 8

  require after.size == before.size, at + 8 <= after.size <= buffer_size, fits(value, width)
  require word == with_field(unfinished_bits(before, first_bit), first_bit % 8, width, value)
  require after[..at] == before[..at], after.load_le64(at) == word

  claim has_field(after, first_bit, width, value)
  claim every position in 0..first_bit { bit_at(after, position) == bit_at(before, position) }
  claim without_finished_bytes(word, first_bit % 8 + width)
    == unfinished_bits(after, first_bit + width)

  word_with_field(before[at], first_bit % 8, width, value)
  word_has_bytes(after, at)
  loaded_field(after, first_bit, width)
}

proof fn fields_are_kept(before: [u8], after: [u8], values: [Int], width: Width) {
  require every j in 0..values.size { has_field(before, j * width, width, values[j]) }
  require every position in 0..values.size * width {
    bit_at(after, position) == bit_at(before, position)
  }

  claim every j in 0..values.size { has_field(after, j * width, width, values[j]) }
}

proof fn only_block_matters(bytes: [u8], other: [u8], values: [Int]) {
  require holds(bytes, values), starts_with_block(bytes, values.size)

  spec size = packed_size(values.size, bytes[0])

  require size <= other.size, bytes[..size] == other[..size]

  claim holds(other, values)
}

proof fn bits_decide_field(a: Int, b: Int, width: Width) {
  require fits(a, width), fits(b, width)
  require every k in 0..width { has_bit(u64.wrap(a), k) == has_bit(u64.wrap(b), k) }

  claim a == b

  lowest_difference(a, b, width)
}

proof fn lowest_difference(a: Int, b: Int, width: Width) {
  require fits(a, width), fits(b, width)

  spec lowest = (u64.wrap(a) ^ u64.wrap(b)).trailing_zeros()
  claim a == b
    or (lowest < width and has_bit(u64.wrap(a), lowest) != has_bit(u64.wrap(b), lowest)) by bits
}

proof fn readings_agree(bytes: [u8], a: [Int], b: [Int]) {
  require a.size == b.size, holds(bytes, a), holds(bytes, b)

  claim a == b

  width = bytes[0]
  prove every i in 0..a.size { a[i] == b[i] } by {
    unfold has_field(bytes, i * width, width, a[i])
    unfold has_field(bytes, i * width, width, b[i])
    bits_decide_field(a[i], b[i], width)
  }
}

spec fn value_in(bytes: [u8], index: Int) -> Int {
  width = bytes.first() else 0
  at = 1 + index * width / 8
  if index < 0 or not (1 <= width <= max_width) or at + 8 > bytes.size { return 0 }
  field_of(bytes.load_le64(at), index * width % 8, width)
}

proof fn has_one_reading(bytes: [u8], values: [Int]) {
  require holds(bytes, values), values.size <= max_block_size

  claim values_in(bytes, values.size) == values

  width = bytes[0]
  padded = bytes[..size_of(bytes, values.size)] + repeated_byte(0, 8)
  found = values_in(bytes, values.size)
  prove every i in 0..values.size { has_field(padded, i * width, width, found[i]) } by {
    loaded_field(padded, i * width, width)
  }

  readings_agree(padded, values, found)
}

// Whatever follows a block doesn't change what it holds.
pub proof fn rest_is_ignored(bytes: [u8], rest: [u8], count: Count) {
  require size_of(bytes, count) > 0

  claim size_of(bytes + rest, count) == size_of(bytes, count)
  claim values_in(bytes + rest, count) == values_in(bytes, count)
}
