// The shape of a padded record.
//
// It's a table with one row for each packet. The samples go in some of the rows, and the others are
// padding. Since the padding is whole rows, each column is a small system of equations of its own,
// and a lost packet takes the same equation from all of them. So the receiver works on one matrix
// of at most 256 rows, however long the record is.

import splitmix

// A packet's number is one byte.
pub const max_packets = 256

// With this many 33-bit values, a coefficient takes 57 bits, which is the most that one unaligned
// 64-bit load can read.
pub const max_padded_size = 1 << 24

// Columns are handled this many at a time, so that their signs fit in one word.
pub const max_block_size = 64

pub type PacketCount = Int where 1 <= it <= max_packets and it.is_power_of_two()
pub type RowSize = Int where 1 <= it <= max_padded_size and it.is_power_of_two()

pub data Layout { sample_count: Size, packet_count: PacketCount, row_size: RowSize }
  where sample_count <= packet_count * row_size <= max_padded_size

// Returns the layout with the shortest rows that leaves at least `spare` rows of padding, or none
// if the record is too long.
pub fn plan(sample_count: Size, packet_count: PacketCount, spare: Size) -> Layout? {
  require spare < packet_count

  claim if result is some(layout) {
    layout.sample_count == sample_count
      and layout.packet_count == packet_count
      and sample_count <= (packet_count - spare) * layout.row_size
      and (layout.row_size == 1 or 2 * sample_count > (packet_count - spare) * layout.row_size)
  }

  var row_size = 1
  while (packet_count - spare) * row_size < sample_count {
    row_size *= 2
    if packet_count * row_size > max_padded_size { return none }
  }

  Layout { sample_count, packet_count, row_size }
}

pub fn Layout.padded_size(self) -> Size { @packet_count * @row_size }

pub fn Layout.data_row_count(self) -> Size { @sample_count.ceil_div(@row_size) }

pub fn Layout.block_size(self) -> Size { min(@row_size, max_block_size) }

pub fn Layout.block_count(self) -> Size { @row_size / @block_size() }

// How many samples the last data row has. The rest of it is zeros, and the other rows are full.
pub fn Layout.last_row_size(self) -> Size { @sample_count - (@data_row_count() - 1) * @row_size }

// The position in the record of a column's first sample. Samples run down the columns, so that if
// one row is estimated worse than the others, it isn't a stretch of time that suffers.
pub fn Layout.column_start(self, column: Size) -> Size {
  column * (@data_row_count() - 1) + min(column, @last_row_size())
}

// Where a block of a data row starts, in a list of just the data rows.
pub fn Layout.block_start(self, data_row: Size, block: Size) -> Size {
  data_row * @row_size + block * @block_size()
}

// Calls `visit` with each data row of each block, and the column starts of the samples that are
// there. It goes a block at a time, which only touches one short stretch of the record.
pub inline fn Layout.each_run(self, visit: fn(Size, Size, [u32])) {
  block_size = @block_size()
  row_count = @data_row_count()
  if row_count == 0 { return }

  var starts = [u32(0); max_block_size]
  for block in 0..@block_count() {
    first_column = block * block_size
    for i in 0..block_size { starts[i] = u32(@column_start(first_column + i)) }
    last_size = (@last_row_size() - first_column).clamp(0, block_size)
    for data_row in 0..row_count {
      visit(
        data_row,
        block,
        starts[..if data_row + 1 < row_count { block_size } else { last_size }],
      )
    }
  }
}

// The rows that are padding.
pub fn Layout.padding_rows(self) -> List<u8> { @ranked_rows()[..@packet_count - @data_row_count()] }

// The rows that hold samples, in the order that each column is filled.
pub fn Layout.data_rows(self) -> List<u8> { @ranked_rows()[@packet_count - @data_row_count()..] }

// The row of the transformed table that each packet carries. Rows with neighboring numbers have
// closely related equations, so unshuffled, a burst of losses would be the hardest kind to solve.
pub fn Layout.sending_order(self) -> List<u8> { shuffled_rows.filter(row => row < @packet_count) }

// How many packets can be lost, whichever they are, with the record still determined.
//
// Padding that includes every row with at most t one bits makes a Reed-Muller code, which can
// replace any 2^(t+1) - 1 rows.
pub fn Layout.guaranteed_losses(self) -> Size {
  first_data_row = @data_rows().first() else return @packet_count - 1
  (1 << first_data_row.count_ones()) - 1
}

fn Layout.ranked_rows(self) -> List<u8> { rows_by_weight.filter(row => row < @packet_count) }

const shuffled_rows: List<u8> =
  List.filled_by(max_packets, row => u8(row)).sorted_by(row => splitmix.mix(u64(row) + 1))

// The sort is stable, so rows with as many one bits stay shuffled.
const rows_by_weight: List<u8> = shuffled_rows.sorted_by(row => row.count_ones())
