import random

// One item of the product with the Hadamard matrix, taken down a column of a table.
fn plain_item(values: [Int], width: Int, at: Int) -> Int {
  var total = 0
  for row in 0..values.size / width {
    value = values[row * width + at % width]
    total += if (row & (at / width)).count_ones() % 2 == 0 { value } else { -value }
  }

  total
}

fn noise(size: Size, seed: Int) -> List<Int> {
  var rng = random.new(seed)
  List.filled_by(size, _ => rng.below(1 << 33) - (1 << 32))
}

test "a transform worked by hand" {
  var values = [1, 0, 1, 0, 0, 1, 1, 0]
  transform(edit values)
  expect values == [4, 2, 0, -2, 0, 2, 0, 2]
}

test "every shape agrees with the matrix, in integers and in floats" {
  for size_bits in 0..=13 {
    for width_bits in 0..=min(size_bits, 6) {
      size = 1 << size_bits
      width = 1 << width_bits
      original = noise(size, size + width)
      var integers = copy original, floats = original.map(value => F64(value))
      transform(edit integers, width)
      transform_floats(edit floats, width)
      expect floats == integers.map(value => F64(value))

      // The matrix is slow, so a long list is only compared in about 64 places.
      for at in 0..size by size / 64 + 1 { expect integers[at] == plain_item(original, width, at) }

      transform(edit integers, width)
      expect integers == original.map(value => value * (size / width))
    }
  }
}

test "exactly the chosen signs are flipped" (signs: u64, size: u8) {
  original = noise(size % 65, 1)
  expected = List.filled_by(original.size, i => original[i] * (1 - 2 * Int((signs >> i) & 1)))
  var integers = copy original, floats = original.map(value => F64(value))
  flip_signs(edit integers, signs)
  flip_float_signs(edit floats, signs)
  expect integers == expected and floats == expected.map(value => F64(value))
}
