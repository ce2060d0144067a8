// The distance of a Reed-Muller code, modulo the prime: a few nonzero values always show in a row
// of the transform that has few one bits.

part of hadamard

pub spec fn nonzero_count(values: [Int]) -> Int {
  values.count(value => not are_congruent(value, 0))
}

// The first half of the values, plus or minus the second.
spec fn folded(values: [Int], sign: Int) -> [Int] {
  opaque

  claim result.size == values.size / 2
  claim every i, item in result { item == values[i] + sign * values[values.size / 2 + i] }

  range_list(0, values.size / 2).map(i => values[i] + sign * values[values.size / 2 + i])
}

pub spec fn light_row(values: [Int]) -> Int {
  opaque

  decreases values.size
  claim 0 <= result < max(values.size, 1)

  if values.size <= 1 { return 0 }
  if nonzero_count(folded(values, 1)) > 0 { return light_row(folded(values, 1)) }
  values.size / 2 + light_row(folded(values, -1))
}

// If the halves cancel, then each difference stands for two nonzero values.
proof fn folding_counts(low: [Int], high: [Int], sums: [Int], differences: [Int]) {
  require low.size == high.size == sums.size == differences.size
  require every i in 0..low.size {
    sums[i] == low[i] + high[i] and differences[i] == low[i] - high[i]
  }

  decreases low.size

  spec total = nonzero_count(low) + nonzero_count(high)
  claim nonzero_count(sums) <= total
  claim if nonzero_count(sums) == 0 { 2 * nonzero_count(differences) == total }

  if low.size > 0 {
    last = low.size - 1
    folding_counts(low[..last], high[..last], sums[..last], differences[..last])
  }
}

proof fn one_more_bit(half: u8, row: u8) {
  require half.is_power_of_two(), row < half

  claim row + half < 256 and 1 << (row +% half).count_ones() == 2 * (1 << row.count_ones()) by bits
}

pub proof fn shows_in_light_row(values: [Int]) {
  require values.size <= 256, is_table(values.size, 1), nonzero_count(values) > 0
  decreases values.size

  spec row = light_row(values)
  claim not are_congruent(plain(values, 1)[row], 0)
  claim 1 << u8(row).count_ones() <= nonzero_count(values)

  unfold light_row(values)
  unfold plain(values, 1)
  if values.size > 1 {
    half = values.size / 2
    sums = folded(values, 1)
    differences = folded(values, -1)
    folding_counts(values[..half], values[half..], sums, differences)
    if nonzero_count(sums) > 0 {
      shows_in_light_row(sums)
      is_linear(sums, values[..half], 1, values[half..], 1, 1)
    } else {
      shows_in_light_row(differences)
      is_linear(differences, values[..half], 1, values[half..], -1, 1)
      one_more_bit(u8(half), u8(row - half))
    }
  }
}

pub proof fn sparse_count(values: [Int], places: [u8], items: [Int], count: Int) {
  require is_sparse(values, places, items, count)
  decreases count

  claim nonzero_count(values) <= count

  if count > 0 {
    sparse_count(values.with_item_at(places[count - 1], 0), places, items, count - 1)
  }
}
