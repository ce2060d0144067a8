import random

// Follows the format one bit at a time.
fn plain_block(values: [Int], width: Int) -> List<u8> {
  var bytes = List.filled(1 + (values.size * width + 7) / 8, u8(0))
  bytes[0] = u8(width)
  for bit in 0..values.size * width {
    if (values[bit / width] >> (bit % width)) & 1 == 1 { bytes[1 + bit / 8] |= u8(1) << (bit % 8) }
  }

  bytes
}

test "a block worked by hand" {
  var packed = List<u8>()
  pack([3, -1, -4], edit packed)
  expect packed == [3, 0b00_111_011, 0b1]
}

test "every width and count is packed as the format says, and read back" {
  var rng = random.new(1)
  for width in 1..=max_width {
    for count in [1, 2, 4, 8, 16, 32, 64] {
      half = 1 << (width - 1)
      var values = List.filled_by(count, _ => rng.below(2 * half) - half)
      values[rng.below(count)] = if rng.chance(0.5) { -half } else { half - 1 }

      var packed = List<u8>(), unpacked = List.filled(count, 0)
      pack(values, edit packed)
      expect packed == plain_block(values, width)
      expect unpack(packed + [255, 255], edit unpacked) == packed.size
      expect unpacked == values
      expect packed.size <= max_size(count)
      expect measure(packed[..packed.size - 1], count) is none
    }
  }
}

test "an impossible width is refused" {
  expect measure([0, 0], 1) is none
  expect measure([58, 0, 0, 0, 0, 0, 0, 0, 0], 1) is none
}
