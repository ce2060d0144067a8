// The shape of a padded record.
//
// It's a table with one row for each packet. The samples go in some of the rows, and the others are
// padding. Since the padding is whole rows, each column is a small system of equations of its own,
// and a lost packet takes the same equation from all of them. So the receiver works on one matrix
// of at most 256 rows, however long the record is.

part proofs/layout

import splitmix
import ./hadamard
import ./tables { row_of }

// A packet's number is one byte.
pub const max_packets = 256

// With this many 33-bit values, a coefficient takes 57 bits, which is the most that one unaligned
// 64-bit load can read.
pub const max_padded_size = 1 << 24

// Columns are handled this many at a time, so that their signs fit in one word.
pub const max_block_size = 64

pub type PacketCount = Int where 1 <= it <= max_packets and it.is_power_of_two()
pub type RowSize = Int where 1 <= it <= max_padded_size and it.is_power_of_two()

pub data Layout { sample_count: Size, packet_count: PacketCount, row_size: RowSize }
  where sample_count <= packet_count * row_size <= max_padded_size

// Returns the layout with the shortest rows that leaves at least `spare` rows of padding, or none
// if the record is too long.
pub fn plan(sample_count: Size, packet_count: PacketCount, spare: Size) -> Layout? {
  require spare < packet_count

  claim if result is some(layout) {
    layout.sample_count == sample_count
      and layout.packet_count == packet_count
      and sample_count <= (packet_count - spare) * layout.row_size
      and (layout.row_size == 1 or 2 * sample_count > (packet_count - spare) * layout.row_size)
  }

  // A record is only refused if even the longest rows can't hold it.
  claim (result is none) == (sample_count * packet_count > (packet_count - spare) * max_padded_size)
  claim never panics

  var row_size = 1
  while (packet_count - spare) * row_size < sample_count {
    proof doubling(packet_count, row_size)
    row_size *= 2
    if packet_count * row_size > max_padded_size { return none }
  }

  Layout { sample_count, packet_count, row_size }
}

pub fn Layout.padded_size(self) -> Size { @packet_count * @row_size }

pub fn Layout.data_row_count(self) -> Size {
  claim result <= @packet_count
  claim (result - 1) * @row_size < @sample_count <= result * @row_size <= max_padded_size

  @sample_count.ceil_div(@row_size)
}

pub fn Layout.block_size(self) -> Size {
  claim 1 <= result <= max_block_size and result.is_power_of_two()

  min(@row_size, max_block_size)
}

pub fn Layout.block_count(self) -> Size {
  claim 1 <= result <= @row_size and result * @block_size() == @row_size

  @row_size / @block_size()
}

// How many samples the last data row has. The rest of it is padding, and the other rows are full.
pub fn Layout.last_row_size(self) -> Size {
  claim 1 <= result <= @row_size

  @sample_count - (@data_row_count() - 1) * @row_size
}

// Where a block of a data row starts, in a list of just the data rows.
pub fn Layout.block_start(self, data_row: Size, block: Size) -> Size {
  require data_row < @data_row_count(), block < @block_count()

  claim never panics
  claim result + @block_size() <= @data_row_count() * @row_size

  data_row * @row_size + block * @block_size()
}

// The rows that are padding.
pub fn Layout.padding_rows(self) -> [u8] {
  claim result.size == @packet_count - @data_row_count() and are_rows(result, @packet_count)

  @orders().by_weight[..@packet_count - @data_row_count()]
}

// The rows that hold samples, in the order that each column is filled.
pub fn Layout.data_rows(self) -> [u8] {
  claim result.size == @data_row_count() and are_rows(result, @packet_count)
  claim every row in 0..@packet_count { result.has(u8(row)) != @padding_rows().has(u8(row)) }

  @orders().by_weight[@packet_count - @data_row_count()..]
}

// The row of the transformed table that each packet carries. Rows with neighboring numbers have
// closely related equations, so unshuffled, a burst of losses would be the hardest kind to solve.
pub fn Layout.sending_order(self) -> [u8] {
  claim result.size == @packet_count and are_rows(result, @packet_count)
  claim every row in 0..@packet_count { result.has(u8(row)) }

  @orders().shuffled
}

// How many packets can be lost, whichever they are, with the record still determined.
//
// Padding that includes every row with at most t one bits makes a Reed-Muller code, which can
// replace any 2^(t+1) - 1 rows.
pub fn Layout.guaranteed_losses(self) -> Size {
  claim never panics
  claim every row in @data_rows() { result < 1 << row.count_ones() }

  first_data_row = @data_rows().first() else return @packet_count - 1
  (1 << first_data_row.count_ones()) - 1
}

// Whether these are all different, and all in a table of `count` rows.
pub spec fn are_rows(rows: [u8], count: Int) -> Bool {
  every j in 0..rows.size {
    rows[j] < count and every i in 0..j { rows[i] != rows[j] }
  }
}

// Two orders of all the rows of one table.
type Orders { shuffled: List<u8>, by_weight: List<u8> }

// The build tests this `where`, so proofs can rely on it.
type AllOrders { by_bits: List<Orders> }
  where by_bits.size == 9 and every bits, orders in by_bits { orders.are_sound(1 << bits) }

fn Orders.new(count: PacketCount) -> Orders {
  shuffled = List.filled_by(count, row => u8(row)).sorted_by(row => splitmix.mix(u64(row) + 1))

  // The sort is stable, so rows with as many one bits stay shuffled.
  Orders { shuffled, by_weight: shuffled.sorted_by(row => row.count_ones()) }
}

const all_orders = AllOrders { by_bits: List.filled_by(9, bits => Orders(1 << bits)) }

fn Layout.orders(self) -> read Orders {
  claim never panics
  claim result.are_sound(@packet_count)

  all_orders.by_bits[@packet_count.trailing_zeros()]
}

fn Orders.are_sound(self, count: Int) -> Bool {
  is_every_row(@shuffled, count)
    and is_every_row(@by_weight, count)
    and every j in 0..@by_weight.size {
      every i in 0..j { @by_weight[i].count_ones() <= @by_weight[j].count_ones() }
    }
}

fn is_every_row(rows: [u8], count: Int) -> Bool {
  rows.size == count <= max_packets
    and (every row in 0..rows.size { rows.has(u8(row)) })
    and every j in 0..rows.size {
      rows[j] < rows.size and every i in 0..j { rows[i] != rows[j] }
    }
}
