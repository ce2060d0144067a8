// Packs a block of up to 64 signed numbers into as few bits as the largest needs.
//
//   1 byte    the width in bits, from 1 to 57
//   the rest  the numbers in two's complement, lowest bit first, padded with zeros to a whole byte

import ./layout { max_block_size }

const max_width = 57

// With eight spare bytes at the end, even the last number is moved by a single 64-bit access.
const buffer_size = max_block_size * max_width / 8 + 8

// The most bytes that a block of this many numbers takes.
pub fn max_size(count: Size) -> Size { packed_size(count, max_width) }

// Returns the size of the block that `bytes` starts with, or none if there isn't a whole one.
pub fn measure(bytes: [u8], count: Size) -> Size? {
  require count <= max_block_size

  claim if result is some(size) { 1 <= size <= bytes.size }

  width = try bytes.first()
  if width < 1 or width > max_width { return none }
  size = packed_size(count, width)
  if size <= bytes.size { size } else { none }
}

// Appends a block. Each value has to fit in 57 bits.
pub simd fn pack(values: [Int], edit output: List<u8>) {
  require values.size <= max_block_size

  var magnitudes = u64(0)
  for value in values { magnitudes |= u64.wrap(value ^ (value >> 63)) }
  width = magnitudes.bit_width() + 1
  if width > max_width {
    panic("a coefficient is wider than the longest record can make it")
  }

  var buffer = [u8(0); buffer_size], pending = u64(0)
  buffer[0] = u8(width)
  mask = (u64(1) << width) - 1
  for i, value in values {
    first_bit = i * width
    pending |= (u64.wrap(value) & mask) <<% (first_bit % 8)
    buffer.store_le64(1 + first_bit / 8, pending)

    // All 64 bits may be finished, which is more than one shift can drop.
    half_of_finished_bits = (first_bit % 8 + width) / 8 * 4
    pending = (pending >> half_of_finished_bits) >> half_of_finished_bits
  }

  output.extend(buffer[..packed_size(values.size, width)])
}

// Fills `values` from the block that `bytes` starts with, and returns that block's size.
pub simd fn unpack(bytes: [u8], edit values: [Int]) -> Size {
  require values.size <= max_block_size, measure(bytes, values.size) is not none

  width = Int(bytes[0])
  size = packed_size(values.size, width)
  var buffer = [u8(0); buffer_size]
  buffer[..size].copy_from(bytes[..size])
  for i in 0..values.size {
    first_bit = i * width
    word = buffer.load_le64(1 + first_bit / 8)
    values[i] = Int.wrap(word <<% (64 - width - first_bit % 8)) >> (64 - width)
  }

  size
}

fn packed_size(count: Size, width: Int) -> Size { 1 + (count * width + 7) / 8 }
