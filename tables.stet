// Words and lemmas for proofs about a list that's treated as a table. Nothing here is compiled.

// One row of a table whose rows have `width` items.
pub spec fn row_of(values: [Int], width: Int, row: Int) -> [Int] {
  opaque

  start = row * width
  if 0 <= start <= start + width <= values.size { values[start..start + width] } else { [] }
}

pub spec fn zeros(count: Int) -> [Int] {
  opaque

  claim result.size == max(count, 0) and every i in 0..count { result[i] == 0 }

  range_list(0, count).map(_ => 0)
}

// The table that has these rows.
pub spec fn stacked(rows: [List<Int>]) -> [Int] {
  opaque

  last = rows.last() else return []
  stacked(rows[..rows.size - 1]) + last
}

// Whether two lists only differ in the `width` items from `start` on.
pub spec fn differ_only_at(before: [Int], after: [Int], start: Int, width: Int) -> Bool {
  after.size == before.size
    and every i in 0..after.size { start <= i < start + width or after[i] == before[i] }
}

pub proof fn row_is_before(row: Int, later: Int, width: Int) {
  require 0 <= row < later, width >= 0

  claim 0 <= row * width and row * width + width <= later * width
}

pub proof fn row_is_slice(values: [Int], width: Int, count: Int, row: Int) {
  require 0 <= row < count, width >= 0, values.size == count * width

  claim 0 <= row * width and row * width + width <= values.size
  claim row_of(values, width, row) == values[row * width..row * width + width]
}

pub proof fn other_rows_are_kept(before: [Int], after: [Int], width: Int, count: Int, row: Int) {
  require 0 <= row < count, width >= 0, before.size == count * width
  require differ_only_at(before, after, row * width, width)

  claim every other in 0..count {
    other == row or row_of(after, width, other) == row_of(before, width, other)
  }
}

pub proof fn item_is_in_a_row(values: [Int], width: Int, count: Int, at: Int) {
  require width > 0, values.size == count * width, 0 <= at < values.size

  claim 0 <= at / width < count and row_of(values, width, at / width).size == width
  claim values[at] == row_of(values, width, at / width)[at % width]
}

pub proof fn rows_decide_table(a: [Int], b: [Int], width: Int, count: Int) {
  require width > 0, a.size == count * width, b.size == a.size
  require every row in 0..count { row_of(a, width, row) == row_of(b, width, row) }

  claim a == b

  prove every at in 0..a.size { a[at] == b[at] } by { item_is_in_a_row(a, width, count, at) }
}

pub proof fn rows_of_zeros(values: [Int], width: Int, count: Int) {
  require width >= 0, values.size == count * width, every value in values { value == 0 }

  claim every row in 0..count { row_of(values, width, row) == zeros(width) }
}

pub proof fn rows_of_stacked(rows: [List<Int>], width: Int) {
  require width >= 0, every row in rows { row.size == width }
  decreases rows.size

  claim stacked(rows).size == rows.size * width
  claim every row in 0..rows.size { row_of(stacked(rows), width, row) == rows[row] }

  if rows.size > 0 {
    last = rows.size - 1
    rows_of_stacked(rows[..last], width)
  }
}

pub spec fn column_of(values: [Int], width: Int, count: Size, column: Int) -> [Int] {
  opaque

  claim result.size == count
  claim every row, item in result { item == (values.get(row * width + column) else 0) }

  range_list(0, count).map(row => values.get(row * width + column) else 0)
}

pub proof fn row_meets_column(values: [Int], width: Int, count: Size, row: Int, column: Int) {
  require values.size == count * width, 0 <= row < count, 0 <= column < width

  claim row_of(values, width, row).size == width
  claim row_of(values, width, row)[column] == column_of(values, width, count, column)[row]
}
