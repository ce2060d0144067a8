// That each sample has just one place.

part of places

proof fn columns_are_in_order(header: Header, column: Int, later: Int) {
  require 0 <= column <= later <= header.layout.row_size

  claim 0 <= column_start(header, column) <= column_start(header, later)
  claim column_start(header, later) <= header.layout.sample_count
}

// Rows are a power of two long, so the code can shift where the rule divides.
proof fn shift_divides(header: Header, column: Size) {
  spec layout = header.layout

  require column <= layout.row_size

  spec product = column * layout.last_row_size()
  claim 0 <= product <= 1 << 48
  claim product >> layout.row_size.trailing_zeros() == product / layout.row_size
}

// Each place that has a sample has one of the record's.
pub proof fn place_has_a_sample(header: Header, data_row: Int, column: Int) {
  require has_sample(header, data_row, column)

  claim 0 <= position_of(header, data_row, column) < header.layout.sample_count
  claim 0 <= data_row < header.layout.data_row_count() and 0 <= column < header.layout.row_size

  columns_are_in_order(header, column, column + 1)
}

// No two places have the same sample.
pub proof fn places_differ(header: Header, row_a: Int, column_a: Int, row_b: Int, column_b: Int) {
  require has_sample(header, row_a, column_a), has_sample(header, row_b, column_b)
  require position_of(header, row_a, column_a) == position_of(header, row_b, column_b)

  claim row_a == row_b and column_a == column_b

  columns_are_in_order(header, column_a, column_a + 1)
  columns_are_in_order(header, column_b, column_b + 1)
  if column_a < column_b { columns_are_in_order(header, column_a + 1, column_b) }
  if column_b < column_a { columns_are_in_order(header, column_b + 1, column_a) }
}

// The last column before `end` that starts after at most this many samples.
spec fn column_of(header: Header, order: Int, end: Int) -> Int {
  claim 0 <= result < max(end, 1)
  claim result == 0 or column_start(header, result) <= order
  claim result + 1 >= end or order < column_start(header, result + 1)

  if end <= 1 { return 0 }
  if column_start(header, end - 1) <= order { return end - 1 }
  column_of(header, order, end - 1)
}

// The data row and the column of a sample.
pub spec fn place_of(header: Header, position: Int) -> (Int, Int) {
  opaque

  first = first_sample(header)
  order = if position >= first {
    position - first
  } else {
    position - first + header.layout.sample_count
  }

  column = column_of(header, order, header.layout.row_size)
  (order - column_start(header, column), column)
}

// Every sample has a place.
pub proof fn sample_has_a_place(header: Header, position: Int) {
  require 0 <= position < header.layout.sample_count

  spec place = place_of(header, position)
  claim has_sample(header, place.0, place.1) and position_of(header, place.0, place.1) == position
}
