// Where blocks are in the table.

part of layout

proof fn doubling(packet_count: PacketCount, row_size: RowSize) {
  require packet_count * row_size <= max_padded_size

  claim (2 * row_size).is_power_of_two()
  claim packet_count * row_size == max_padded_size or 2 * packet_count * row_size <= max_padded_size

  product_is_power_of_two(packet_count, row_size)
}

pub proof fn product_is_power_of_two(packet_count: PacketCount, size: RowSize) {
  claim (packet_count * size).is_power_of_two()

  prove packet_count is 1 | 2 | 4 | 8 | 16 | 32 | 64 | 128 | 256 by bits
  prove (2 * size).is_power_of_two() and (4 * size).is_power_of_two() by bits
  prove (8 * size).is_power_of_two() and (16 * size).is_power_of_two() by bits
  prove (32 * size).is_power_of_two() and (64 * size).is_power_of_two() by bits
  prove (128 * size).is_power_of_two() and (256 * size).is_power_of_two() by bits
}

pub proof fn tile_is_table(layout: Layout) {
  spec size = layout.packet_count * layout.block_size()
  claim size <= max_packets * max_block_size and hadamard.is_table(size, layout.block_size())

  product_is_power_of_two(layout.packet_count, layout.block_size())
}

// One block of one data row, in a list of just the data rows.
pub spec fn Layout.run_of(self, rows: [Int], data_row: Int, block: Int) -> [Int] {
  row_of(row_of(rows, @row_size, data_row), @block_size(), block)
}

pub proof fn run_is_slice(layout: Layout, rows: [Int], data_row: Size, block: Size) {
  require data_row < layout.data_row_count(), block < layout.block_count()
  require rows.size == layout.data_row_count() * layout.row_size

  spec start = layout.block_start(data_row, block)
  claim layout.run_of(rows, data_row, block) == rows[start..start + layout.block_size()]
}

pub proof fn other_runs_are_kept(
  layout: Layout,
  before: [Int],
  after: [Int],
  data_row: Size,
  block: Size,
) {
  require data_row < layout.data_row_count(), block < layout.block_count()
  require before.size == layout.data_row_count() * layout.row_size
  require tables.differ_only_at(
    before,
    after,
    layout.block_start(data_row, block),
    layout.block_size(),
  )

  claim every d in 0..layout.data_row_count() {
    every b in 0..layout.block_count() {
      (d == data_row and b == block) or layout.run_of(after, d, b) == layout.run_of(before, d, b)
    }
  }

  size = layout.row_size
  block_is_inside(layout, data_row, block)
  tables.other_rows_are_kept(before, after, size, layout.data_row_count(), data_row)
  tables.other_rows_are_kept(
    row_of(before, size, data_row),
    row_of(after, size, data_row),
    layout.block_size(),
    layout.block_count(),
    block,
  )
}

proof fn block_is_inside(layout: Layout, data_row: Int, block: Int) {
  require 0 <= data_row < layout.data_row_count(), 0 <= block < layout.block_count()

  spec width = layout.block_size()
  claim 0 <= block * width and block * width + width <= layout.row_size
  claim 0 <= data_row * layout.row_size
  claim data_row * layout.row_size + layout.row_size <= layout.data_row_count() * layout.row_size
}
