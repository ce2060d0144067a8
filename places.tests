import random
import ./summary

// The positions of each data row's samples, in the order of their columns.
fn positions_by_row(header: Header) -> List<List<Int>> {
  var rows = List.filled(header.layout.data_row_count(), List<Int>())
  for block in 0..header.layout.block_count() {
    columns = Columns(header, block)
    for data_row, edit row in rows {
      for i in 0..header.layout.block_size() {
        if columns.position(data_row, i) is some(at) { row.push(at) }
      }
    }
  }

  rows
}

test "each sample has one place" (sample_count: u8, packet_bits: u8) {
  packet_count = 1 << (packet_bits % 9)
  shape = layout.plan(sample_count, packet_count, packet_count / 4) else panic("it's short")
  header = summary.header_for(List.filled(sample_count, i32(0)), shape, 0, u8(each(1, 2)))
  rows = positions_by_row(header)
  expect rows.flat_map(row => row).sorted() == List.filled_by(sample_count, i => i)
}

// A loss can put most of the error in any one row.
test "no stretch of the record has much more than its share of a row's samples" (seed: u32) {
  var rng = random.new(seed)
  packet_count = 1 << rng.below(9)
  size = 1 + rng.below(5000)
  shape = layout.plan(size, packet_count, rng.below(packet_count)) else panic("it's short")
  length = 1 + rng.below(size)
  for row in positions_by_row(summary.header_for(List.filled(size, i32(0)), shape, seed, 2)) {
    positions = row.sorted()
    too_many = (row.size * length).ceil_div(size) + 2
    for i, last in positions {
      if i + 1 >= too_many { expect last - positions[i + 1 - too_many] >= length }
    }
  }
}
