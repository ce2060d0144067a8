// Packs a block of up to 64 signed numbers into as few bits as the largest needs.
//
//   1 byte    the width in bits, from 1 to 57
//   the rest  the numbers in two's complement, lowest bit first, padded with zeros to a whole byte
//
// A reader ignores that padding, and accepts a block that's wider than it needs to be.

part proofs/blocks

import ./layout { max_block_size }

const max_width = 57

// With eight spare bytes at the end, even the last number is moved by a single 64-bit access.
const buffer_size = max_block_size * max_width / 8 + 8

type Width = Int where 1 <= it <= max_width
pub type Count = Size where it <= max_block_size

// Whether `bytes` starts with a block of these values. This is the format, a bit at a time.
pub spec fn holds(bytes: [u8], values: [Int]) -> Bool {
  opaque

  starts_with_block(bytes, values.size)
    and every i in 0..values.size { has_field(bytes, i * bytes[0], bytes[0], values[i]) }
}

// The size of the block that `bytes` starts with, or 0 if there isn't a whole one.
pub spec fn size_of(bytes: [u8], count: Count) -> Int {
  claim 0 <= result <= bytes.size and result <= max_size(count)

  if starts_with_block(bytes, count) { packed_size(count, bytes[0]) } else { 0 }
}

// The only values that the block holds, as `has_one_reading` shows.
pub spec fn values_in(bytes: [u8], count: Count) -> [Int] {
  opaque

  claim result.size == count

  range_list(0, count).map(i => value_in(bytes[..size_of(bytes, count)] + repeated_byte(0, 8), i))
}

spec fn starts_with_block(bytes: [u8], count: Int) -> Bool {
  0 <= count <= max_block_size
    and bytes.size > 0
    and 1 <= bytes[0] <= max_width
    and packed_size(count, bytes[0]) <= bytes.size
}

spec fn has_field(bytes: [u8], first_bit: Int, width: Width, value: Int) -> Bool {
  opaque

  fits(value, width)
    and every k in 0..width { bit_at(bytes, first_bit + k) == has_bit(u64.wrap(value), k) }
}

spec fn fits(value: Int, width: Width) -> Bool { -(1 << (width - 1)) <= value < 1 << (width - 1) }

// Bits are counted from just after the width.
spec fn bit_at(bytes: [u8], position: Int) -> Bool {
  has_bit(bytes.get(1 + position / 8) else 0, position % 8)
}

// The most bytes that a block of this many numbers takes.
pub fn max_size(count: Count) -> Size { packed_size(count, max_width) }

// Returns the size of the block that `bytes` starts with, or none if there isn't a whole one.
pub fn measure(bytes: [u8], count: Size) -> Size? {
  require count <= max_block_size

  claim if result is some(size) { 1 <= size <= bytes.size }
  claim (result else 0) == size_of(bytes, count)

  width = try bytes.first()
  if width < 1 or width > max_width { return none }
  size = packed_size(count, width)
  if size <= bytes.size { size } else { none }
}

// Appends a block.
pub simd fn pack(values: [Int], edit output: List<u8>) {
  require values.size <= max_block_size
  proved require every value in values { fits(value, max_width) }

  claim never panics
  claim (old output).is_prefix_of(output) and holds(output[old output.size..], values)
  claim size_of(output[old output.size..], values.size) == output.size - old output.size > 0
  claim values_in(output[old output.size..], values.size) == values

  width = width_needed(values)
  var buffer = [u8(0); buffer_size], pending = u64(0)
  buffer[0] = u8(width)
  for i, value in values {
    invariant buffer[0] == width and pending == unfinished_bits(buffer, i * width)

    // A store overlaps the earlier fields, but doesn't change them.
    invariant every j in 0..i { has_field(buffer, j * width, width, values[j]) }

    spec before = buffer
    put_field(edit buffer, edit pending, i * width, width, value)
    proof fields_are_kept(before, buffer, values[..i], width)
  }

  size = packed_size(values.size, width)
  proof only_block_matters(buffer, buffer[..size], values)
  proof has_one_reading(buffer[..size], values)
  output.extend(buffer[..size])
}

inline fn width_needed(values: [Int]) -> Width {
  proved require every value in values { fits(value, max_width) }

  claim never panics
  claim every value in values { fits(value, result) }

  var magnitudes = u64(0)
  for value in values { magnitudes = with_magnitude(magnitudes, value) }

  width = magnitudes.bit_width() + 1
  if width > max_width {
    panic("a coefficient is wider than the longest record can make it")
  }

  width
}

inline fn with_magnitude(magnitudes: u64, value: Int) -> u64 {
  claim result >= magnitudes and -result - 1 <= value <= result by bits
  claim if magnitudes < 1 << 56 and fits(value, max_width) { result < 1 << 56 } by bits

  magnitudes | u64.wrap(value ^ (value >> 63))
}

// Writes a field. `pending` has the earlier bits of the byte that it starts in.
inline fn put_field(
  edit buffer: [u8],
  edit pending: u64,
  first_bit: Size,
  width: Width,
  value: Int,
) {
  proved require buffer.size == buffer_size, first_bit + width <= max_block_size * max_width
  proved require pending == unfinished_bits(buffer, first_bit), fits(value, width)

  claim never panics
  claim buffer[0] == (old buffer)[0] and pending == unfinished_bits(buffer, first_bit + width)
  claim every position in 0..first_bit { bit_at(buffer, position) == bit_at(old buffer, position) }
  claim has_field(buffer, first_bit, width, value)

  word = with_field(pending, first_bit % 8, width, value)
  buffer.store_le64(1 + first_bit / 8, word)
  pending = without_finished_bytes(word, first_bit % 8 + width)
  proof stored_field(old buffer, buffer, first_bit, width, value, word)
}

inline fn with_field(pending: u64, offset: Size, width: Width, value: Int) -> u64 {
  require offset < 8

  pending | ((u64.wrap(value) & ((u64(1) << width) - 1)) <<% offset)
}

inline fn without_finished_bytes(word: u64, bit_count: Size) -> u64 {
  require bit_count <= 64

  // All 64 bits may be finished, which is more than one shift can drop.
  half_of_finished_bits = bit_count / 8 * 4
  (word >> half_of_finished_bits) >> half_of_finished_bits
}

// Fills `values` from the block that `bytes` starts with, and returns that block's size.
pub simd fn unpack(bytes: [u8], edit values: [Int]) -> Size {
  require values.size <= max_block_size, measure(bytes, values.size) is not none

  claim never panics
  claim holds(bytes, values) and values == values_in(bytes, values.size)
  claim result == size_of(bytes, values.size)

  width = Width(bytes[0])
  size = packed_size(values.size, width)
  var buffer = [u8(0); buffer_size]
  buffer[..size].copy_from(bytes[..size])
  for i in 0..values.size {
    invariant every j in 0..i { has_field(buffer, j * width, width, values[j]) }

    first_bit = i * width
    values[i] = field_of(buffer.load_le64(1 + first_bit / 8), first_bit % 8, width)
    proof loaded_field(buffer, first_bit, width)
  }

  proof only_block_matters(buffer, bytes, values)
  proof has_one_reading(bytes, values)
  size
}

inline fn field_of(word: u64, offset: Size, width: Width) -> Int {
  require offset < 8

  Int.wrap(word <<% (64 - width - offset)) >> (64 - width)
}

fn packed_size(count: Count, width: Width) -> Size { 1 + (count * width + 7) / 8 }
