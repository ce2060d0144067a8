// That a table's columns are transformed separately, and that each one's length is kept, apart from
// a factor. That limits the solver's sums far better than adding up their largest terms would.

part of hadamard

proof fn column_splits(values: [Int], width: Size, half_rows: Size, column: Size) {
  require values.size == 2 * half_rows * width, column < width

  spec half = half_rows * width
  claim column_of(values, width, 2 * half_rows, column)
    == column_of(values[..half], width, half_rows, column)
      + column_of(values[half..], width, half_rows, column)
}

pub proof fn columns_are_separate(values: [Int], width: Size, rows: Size, column: Size) {
  require values.size <= 1 << 56, is_table(values.size, width), values.size == rows * width
  require column < width
  decreases values.size

  spec items = column_of(values, width, rows, column)
  claim column_of(plain(values, width), width, rows, column) == plain(items, 1)

  unfold plain(values, width)
  unfold plain(items, 1)
  if width < values.size {
    halves(values.size, rows, width)
    half = values.size / 2
    half_rows = rows / 2
    column_splits(values, width, half_rows, column)
    columns_are_separate(values[..half], width, half_rows, column)
    columns_are_separate(values[half..], width, half_rows, column)
    found = column_of(plain(values, width), width, rows, column)
    prove every row in 0..half_rows {
      found[row] == plain(items, 1)[row]
        and found[half_rows + row] == plain(items, 1)[half_rows + row]
    } by {
      tables.row_is_before(row, half_rows, width)
      at = row * width + column
      prove plain(items[..half_rows], 1)[row] == plain(values[..half], width)[at]
      prove plain(items[half_rows..], 1)[row] == plain(values[half..], width)[at]
    }
  }
}

spec fn energy(values: [Int]) -> Int { plain_dot(values, values, values.size) }

proof fn energy_splits(values: [Int], at: Int) {
  require 0 <= at <= values.size

  claim energy(values) == energy(values[..at]) + energy(values[at..])
}

proof fn parallelogram(a: [Int], b: [Int], sums: [Int], differences: [Int], count: Int) {
  require count <= a.size, a.size == b.size == sums.size == differences.size
  require every i in 0..a.size { sums[i] == a[i] + b[i] and differences[i] == a[i] - b[i] }
  decreases count

  claim plain_dot(sums, sums, count) + plain_dot(differences, differences, count)
    == 2 * (plain_dot(a, a, count) + plain_dot(b, b, count))

  if count > 0 { parallelogram(a, b, sums, differences, count - 1) }
}

// Parseval's identity.
proof fn keeps_energy(values: [Int]) {
  require values.size <= 1 << 56, is_table(values.size, 1)
  decreases values.size

  claim energy(plain(values, 1)) == values.size * energy(values)

  if values.size > 1 {
    halves(values.size, values.size, 1)
    half = values.size / 2
    done = plain(values, 1)
    keeps_energy(values[..half])
    keeps_energy(values[half..])
    energy_splits(done, half)
    parallelogram(
      plain(values[..half], 1),
      plain(values[half..], 1),
      done[..half],
      done[half..],
      half,
    )
  }
}

proof fn energy_of_small_values(values: [Int], limit: Int, count: Int) {
  require are_within(values, limit), 0 <= count <= values.size
  decreases count

  claim plain_dot(values, values, count) <= count * (limit * limit)

  if count > 0 { energy_of_small_values(values, limit, count - 1) }
}

proof fn energy_limits_values(values: [Int], count: Int) {
  require 0 <= count <= values.size
  decreases count

  claim plain_dot(values, values, count) >= 0
  claim every i in 0..count { values[i] * values[i] <= plain_dot(values, values, count) }

  if count > 0 { energy_limits_values(values, count - 1) }
}

proof fn losses_lower_energy(kept: [Int], all: [Int], count: Int) {
  require count <= kept.size == all.size, every i, item in kept { item == 0 or item == all[i] }
  decreases count

  claim plain_dot(kept, kept, count) <= plain_dot(all, all, count)

  if count > 0 { losses_lower_energy(kept, all, count - 1) }
}

proof fn square_limits_value(value: Int) {
  require value * value <= 1 << 120

  claim value <= 1 << 60
}

// Transforming what's left of a real column doesn't wrap, whichever of its items are lost.
pub proof fn partial_transform_fits(kept: [Int], original: [Int], limit: Size) {
  require kept.size == original.size, kept.size <= 256, is_table(kept.size, 1)
  require are_within(original, limit), kept.size * limit <= 1 << 56
  require every i, item in kept { item == 0 or item == plain(original, 1)[i] }

  claim are_within(plain(kept, 1), 1 << 60)

  size = kept.size
  largest = size * limit
  energy_of_small_values(original, limit, size)
  keeps_energy(original)
  prove largest * largest <= 1 << 112
  losses_lower_energy(kept, plain(original, 1), size)
  prove energy(kept) <= 1 << 112
  keeps_energy(kept)
  energy_limits_values(plain(kept, 1), size)
  prove every item in plain(kept, 1) { -(1 << 60) <= item <= 1 << 60 } by {
    // One for each end of the range.
    square_limits_value(item)
    square_limits_value(-item)
  }
}
