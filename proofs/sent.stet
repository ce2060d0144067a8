// The shape of each step's result, and how large its values can be.

part of sent

// The farthest that a sample can be from the mean.
pub const max_distance = (1 << 32) - 1

proof fn rows_limit_table(values: [Int], width: Int, count: Int, limit: Int) {
  require width > 0, values.size == count * width
  require every row in 0..count { are_within(row_of(values, width, row), limit) }

  claim are_within(values, limit)

  prove every at in 0..values.size { -limit <= values[at] <= limit } by {
    tables.item_is_in_a_row(values, width, count, at)
  }
}

pub proof fn scrambled_row_is(samples: [i32], header: Header, data_row: Int) {
  spec layout = header.layout
  spec row = scrambled_row(samples, header, data_row)
  claim row.size == layout.row_size and are_within(row, max_distance)
  claim every block in 0..layout.block_count() {
    row_of(row, layout.block_size(), block) == scrambled_run(samples, header, data_row, block)
  }

  runs = range_list(0, layout.block_count())
    .map(block => scrambled_run(samples, header, data_row, block))
  tables.rows_of_stacked(runs, layout.block_size())
  prove every block in 0..layout.block_count() {
    are_within(scrambled_run(samples, header, data_row, block), max_distance)
  }

  rows_limit_table(row, layout.block_size(), layout.block_count(), max_distance)
}

pub proof fn transformed_row_is(samples: [i32], header: Header, data_row: Int) {
  spec size = header.layout.row_size
  spec row = transformed_row(samples, header, data_row)
  claim row.size == size and are_within(row, size * max_distance)

  scrambled_row_is(samples, header, data_row)
  hadamard.grows_by_rows(scrambled_row(samples, header, data_row), max_distance, size, 1)
}

pub proof fn dealt_run_is(samples: [i32], header: Header, row: u8, block: Size) {
  require block < header.layout.block_count()

  spec layout = header.layout
  spec run = dealt_run(samples, header, row, block)
  claim run.size == layout.block_size() and are_within(run, layout.row_size * max_distance)
  claim if not layout.data_rows().has(row) { run == zeros(layout.block_size()) }

  unfold dealt_run(samples, header, row, block)
  if layout.data_rows().find(row) is some(data_row) {
    transformed_row_is(samples, header, data_row)
  }
}

pub proof fn dealt_data_run_is(samples: [i32], header: Header, data_row: Size, block: Size) {
  require data_row < header.layout.data_row_count()

  spec row = header.layout.data_rows()[data_row]
  spec run = row_of(transformed_row(samples, header, data_row), header.layout.block_size(), block)
  claim dealt_run(samples, header, row, block)
    == flipped(run, Signs(header).for_dealing(row, block))
}

pub proof fn dealt_tile_is(samples: [i32], header: Header, block: Size) {
  require block < header.layout.block_count()

  spec layout = header.layout
  spec width = layout.block_size()
  spec tile = dealt_tile(samples, header, block)
  claim tile.size == layout.packet_count * width
    and are_within(tile, layout.row_size * max_distance)
  claim every row in 0..layout.packet_count {
    row_of(tile, width, row) == dealt_run(samples, header, u8(row), block)
  }

  runs = range_list(0, layout.packet_count).map(row => dealt_run(samples, header, u8(row), block))
  prove every row in 0..layout.packet_count {
    runs[row].size == width and are_within(runs[row], layout.row_size * max_distance)
  } by {
    dealt_run_is(samples, header, u8(row), block)
  }

  tables.rows_of_stacked(runs, width)
  rows_limit_table(tile, width, layout.packet_count, layout.row_size * max_distance)
}

// No samples can make a coefficient that's too wide for a block.
pub proof fn coefficients_fit(samples: [i32], header: Header, block: Size) {
  require block < header.layout.block_count()

  spec layout = header.layout
  spec tile = coefficients(samples, header, block)
  claim tile.size == layout.packet_count * layout.block_size() and are_within(tile, (1 << 56) - 1)

  dealt_tile_is(samples, header, block)
  limit = layout.row_size * max_distance
  tile_is_table(layout)
  hadamard.grows_by_rows(
    dealt_tile(samples, header, block),
    limit,
    layout.packet_count,
    layout.block_size(),
  )
}
