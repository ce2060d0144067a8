// Where each sample goes in the data rows.
//
// Samples run down the columns, so that if one row is estimated worse than the others, it isn't a
// stretch of time that suffers. The last row may have too few to go round, so a column is either
// full or one short.
//
// After a small loss, half of the error or more can be in the last row's few samples. So version 2
// spaces the full columns evenly. In version 1 they all come first.
//
// Evenly spaced samples could all be on crests, which have larger errors. So version 2 also starts
// at a pseudo-random sample, and wraps around at the record's end.

part proofs/places

import splitmix
import ./layout { max_block_size }
import ./packet { Header }

// The version that neither spaces the full columns nor starts at a pseudo-random sample.
const unspread_version = 1

// Whether a sample goes at this place in the data rows. The other places are padding.
pub spec fn has_sample(header: Header, data_row: Int, column: Int) -> Bool {
  opaque

  0 <= data_row
    and 0 <= column < header.layout.row_size
    and column_start(header, column) + data_row < column_start(header, column + 1)
}

// The position in the record of the sample at this place.
pub spec fn position_of(header: Header, data_row: Int, column: Int) -> Int {
  opaque

  at = first_sample(header) + column_start(header, column) + data_row
  if at < header.layout.sample_count { at } else { at - header.layout.sample_count }
}

// Which of the record's samples goes first in the table.
fn first_sample(header: Header) -> Size {
  claim result < header.layout.sample_count or result == 0

  count = header.layout.sample_count
  if header.version == unspread_version or count == 0 { return 0 }
  Size(splitmix.mix(header.seed()) % u64(count))
}

// How many samples the earlier columns have.
spec fn column_start(header: Header, column: Int) -> Int {
  opaque

  layout = header.layout
  full_columns = if header.version == unspread_version {
    min(column, layout.last_row_size())
  } else {
    column * layout.last_row_size() / layout.row_size
  }

  column * (layout.data_row_count() - 1) + full_columns
}

// One block of columns. Going a block at a time only touches a short stretch of the record.
pub type Columns {
  pub readonly header: ProofOnly<Header>,
  pub readonly block: ProofOnly<Size>,
  sample_count: Size,

  // Before wrapping, and with one more for the last column's end.
  starts: [u32; max_block_size + 1],
}
  claim @sample_count == @header.layout.sample_count
  claim every i in 0..=@header.layout.block_size() {
    @starts[i]
      == first_sample(@header) + column_start(@header, @block * @header.layout.block_size() + i)
  }

pub inline fn Columns.new(header: Header, block: Size) -> Columns {
  proved require block < header.layout.block_count()

  claim never panics
  claim result.header == header and result.block == block

  layout = header.layout
  full_rows = layout.data_row_count() - 1
  last_row_size = layout.last_row_size()
  first = first_sample(header)
  var starts = [u32(0); max_block_size + 1]
  for i in 0..layout.block_size() + 1 {
    column = block * layout.block_size() + i
    proof shift_divides(header, column)
    proof columns_are_in_order(header, column, column)
    full_columns = if header.version == unspread_version {
      min(column, last_row_size)
    } else {
      (column * last_row_size) >> layout.row_size.trailing_zeros()
    }

    prove column * full_rows + full_columns == column_start(header, column)
    starts[i] = u32(first + column * full_rows + full_columns)
  }

  Columns {
    header: proof_only(header),
    block: proof_only(block),
    sample_count: layout.sample_count,
    starts,
  }
}

// The position in the record of a data row's sample in the block's column i, or none for padding.
pub inline fn Columns.position(self, data_row: Size, i: Size) -> Size? {
  spec column = @block * @header.layout.block_size() + i
  proved require i < @header.layout.block_size(), @block < @header.layout.block_count()

  claim never panics
  claim (result is not none) == has_sample(@header, data_row, column)
  claim if result is some(at) {
    at == position_of(@header, data_row, column) and at < @header.layout.sample_count
  }

  proof columns_are_in_order(@header, column, column + 1)
  at = Int(@starts[i]) + data_row
  if at >= @starts[i + 1] { return none }
  if at < @sample_count { at } else { at - @sample_count }
}
