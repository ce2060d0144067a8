// That the transform multiplies by the matrix whose signs the solver uses.

part of hadamard

// One row of the matrix, at just these columns.
pub spec fn entries(row: u8, columns: [u8]) -> [Int] {
  opaque

  claim result.size == columns.size
    and every i, column in columns { result[i] == entry(row, column) }

  columns.map(column => entry(row, column))
}

// One row of the matrix, times the first `count` values.
spec fn product(values: [Int], row: u8, count: Int) -> Int {
  if not (0 < count <= min(values.size, 256)) { return 0 }
  product(values, row, count - 1) + entry(row, u8(count - 1)) * values[count - 1]
}

// A matrix is four of half its size, and the last is negated.
proof fn quarters(half: u8, row: u8, column: u8) {
  require half.is_power_of_two(), row < half, column < half

  claim row + half < 256 and column + half < 256 by bits
  claim is_negative(row +% half, column) == is_negative(row, column) by bits
  claim is_negative(row, column +% half) == is_negative(row, column) by bits
  claim is_negative(row +% half, column +% half) != is_negative(row, column) by bits
}

proof fn product_splits(values: [Int], half: u8, row: u8, count: Int) {
  require half.is_power_of_two(), values.size == 2 * half, row < half, 0 <= count <= half
  decreases count

  spec low = product(values[..half], row, count)
  spec high = product(values[half..], row, count)
  spec lower_row = row +% half
  claim product(values, row, count) == low and product(values, lower_row, count) == low
  claim product(values, row, half + count) == product(values, row, half) + high
  claim product(values, lower_row, half + count) == product(values, lower_row, half) - high

  if count > 0 {
    product_splits(values, half, row, count - 1)
    quarters(half, row, u8(count - 1))
  }
}

proof fn is_product(values: [Int], row: u8) {
  require values.size <= 256, is_table(values.size, 1), row < values.size
  decreases values.size

  claim plain(values, 1)[row] == product(values, row, values.size)

  unfold plain(values, 1)
  if values.size > 1 {
    half = u8(values.size / 2)
    upper_row = if row < half { row } else { u8(row - half) }
    is_product(values[..half], upper_row)
    is_product(values[half..], upper_row)
    product_splits(values, half, upper_row, half)
  }
}

proof fn product_without(values: [Int], row: u8, column: u8, count: Int) {
  require column < values.size, 0 <= count <= values.size <= 256
  decreases count

  claim product(values, row, count)
    == product(values.with_item_at(column, 0), row, count)
      + if column < count { entry(row, column) * values[column] } else { 0 }

  if count > 0 { product_without(values, row, column, count - 1) }
}

// Whether the values are `items` at the first `count` of these different places, and else zeros.
pub spec fn is_sparse(values: [Int], places: [u8], items: [Int], count: Int) -> Bool {
  0 <= count <= places.size == items.size
    and (every j in 0..count {
      places[j] < values.size
        and values[places[j]] == items[j]
        and every i in 0..j { places[i] != places[j] }
    })
    and every at, value in values {
      value == 0 or any i in 0..count { places[i] == at }
    }
}

proof fn sparse_product(values: [Int], places: [u8], items: [Int], count: Int, row: u8) {
  require values.size <= 256, is_sparse(values, places, items, count)
  decreases count

  claim product(values, row, values.size) == plain_dot(entries(row, places), items, count)

  if count > 0 {
    product_without(values, row, places[count - 1], values.size)
    sparse_product(values.with_item_at(places[count - 1], 0), places, items, count - 1, row)
  }
}

pub proof fn sparse_transform(values: [Int], places: [u8], items: [Int], row: u8) {
  require values.size <= 256, is_table(values.size, 1), row < values.size
  require is_sparse(values, places, items, places.size)

  claim plain(values, 1)[row] == plain_dot(entries(row, places), items, places.size)

  is_product(values, row)
  sparse_product(values, places, items, places.size, row)
}
