// Where blocks and samples are in the table.

part of layout

proof fn doubling(packet_count: PacketCount, row_size: RowSize) {
  require packet_count * row_size <= max_padded_size

  claim (2 * row_size).is_power_of_two()
  claim packet_count * row_size == max_padded_size or 2 * packet_count * row_size <= max_padded_size

  product_is_power_of_two(packet_count, row_size)
}

pub proof fn product_is_power_of_two(packet_count: PacketCount, size: RowSize) {
  claim (packet_count * size).is_power_of_two()

  prove packet_count is 1 | 2 | 4 | 8 | 16 | 32 | 64 | 128 | 256 by bits
  prove (2 * size).is_power_of_two() and (4 * size).is_power_of_two() by bits
  prove (8 * size).is_power_of_two() and (16 * size).is_power_of_two() by bits
  prove (32 * size).is_power_of_two() and (64 * size).is_power_of_two() by bits
  prove (128 * size).is_power_of_two() and (256 * size).is_power_of_two() by bits
}

pub proof fn tile_is_table(layout: Layout) {
  spec size = layout.packet_count * layout.block_size()
  claim size <= max_packets * max_block_size and hadamard.is_table(size, layout.block_size())

  product_is_power_of_two(layout.packet_count, layout.block_size())
}

// One block of one data row, in a list of just the data rows.
pub spec fn Layout.run_of(self, rows: [Int], data_row: Int, block: Int) -> [Int] {
  row_of(row_of(rows, @row_size, data_row), @block_size(), block)
}

pub proof fn run_is_slice(layout: Layout, rows: [Int], data_row: Size, block: Size) {
  require data_row < layout.data_row_count(), block < layout.block_count()
  require rows.size == layout.data_row_count() * layout.row_size

  spec start = layout.block_start(data_row, block)
  claim layout.run_of(rows, data_row, block) == rows[start..start + layout.block_size()]
}

pub proof fn other_runs_are_kept(
  layout: Layout,
  before: [Int],
  after: [Int],
  data_row: Size,
  block: Size,
) {
  require data_row < layout.data_row_count(), block < layout.block_count()
  require before.size == layout.data_row_count() * layout.row_size
  require tables.differ_only_at(
    before,
    after,
    layout.block_start(data_row, block),
    layout.block_size(),
  )

  claim every d in 0..layout.data_row_count() {
    every b in 0..layout.block_count() {
      (d == data_row and b == block) or layout.run_of(after, d, b) == layout.run_of(before, d, b)
    }
  }

  size = layout.row_size
  block_is_inside(layout, data_row, block)
  tables.other_rows_are_kept(before, after, size, layout.data_row_count(), data_row)
  tables.other_rows_are_kept(
    row_of(before, size, data_row),
    row_of(after, size, data_row),
    layout.block_size(),
    layout.block_count(),
    block,
  )
}

pub proof fn block_is_inside(layout: Layout, data_row: Int, block: Int) {
  require 0 <= data_row < layout.data_row_count(), 0 <= block < layout.block_count()

  spec width = layout.block_size()
  claim 0 <= block * width and block * width + width <= layout.row_size
  claim 0 <= data_row * layout.row_size
  claim data_row * layout.row_size + layout.row_size <= layout.data_row_count() * layout.row_size
}

// A column's samples come just before the next column's.
proof fn column_is_filled(layout: Layout, data_row: Int, column: Int) {
  require 0 <= data_row, 0 <= column < layout.row_size

  claim layout.has_sample(data_row, column)
    == (layout.column_start(column) + data_row < layout.column_start(column + 1))
}

proof fn columns_are_in_order(layout: Layout, column: Int, later: Int) {
  require layout.sample_count > 0, column <= later

  claim layout.column_start(column) <= layout.column_start(later)
  claim layout.column_start(0) == 0 and layout.column_start(layout.row_size) == layout.sample_count
}

// Each place that has a sample has one of the record's.
pub proof fn place_has_a_sample(layout: Layout, data_row: Int, column: Int) {
  require layout.has_sample(data_row, column)

  claim 0 <= layout.column_start(column) + data_row < layout.sample_count
}

// No two places have the same sample.
pub proof fn places_differ(layout: Layout, row_a: Int, column_a: Int, row_b: Int, column_b: Int) {
  require layout.has_sample(row_a, column_a), layout.has_sample(row_b, column_b)
  require layout.column_start(column_a) + row_a == layout.column_start(column_b) + row_b

  claim row_a == row_b and column_a == column_b

  column_is_filled(layout, row_b, column_b)
}

// The last column before `end` that starts at or before this position.
pub spec fn Layout.column_of(self, position: Int, end: Int) -> Int {
  claim 0 <= result < max(end, 1)
  claim result == 0 or @column_start(result) <= position
  claim result + 1 >= end or position < @column_start(result + 1)

  if end <= 1 { return 0 }
  if @column_start(end - 1) <= position { end - 1 } else { @column_of(position, end - 1) }
}

// Every sample has a place.
pub proof fn sample_has_a_place(layout: Layout, position: Int) {
  require 0 <= position < layout.sample_count

  spec column = layout.column_of(position, layout.row_size)
  claim layout.has_sample(position - layout.column_start(column), column)

  columns_are_in_order(layout, 0, 0)
}
