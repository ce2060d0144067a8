// Clears the padding in the last data row.
//
// Whole rows of padding give each column equations of its own. But the last data row can be part
// samples and part padding, and its transform mixes the two, so that padding ties all the columns
// together. It's therefore used afterward. We find the row's *excess*, which is the part of it
// that's in the padding, and take that out. To keep agreeing with the packets, each data row has to
// follow by its *influence*, which is how far it moves when the last row moves by one. That's the
// smallest change that turns the padding into zeros.
//
// There are two forms of the last step, since each caller lays out its table for its own speed.

import ./hadamard
import ./least_squares { add_multiple }
import ./packet { Header }
import ./places { Columns }
import ./signs { Signs }

// For the plain estimate's table, which has one data row after another. It's only cleared once, so
// its signs are worked out as they're needed.
pub fn clear_padding_by_rows(edit rows: [F64], influence: [F64], header: Header) {
  spec shape = header.layout
  proved require shape.data_row_count() > 0, rows.size == shape.data_row_count() * shape.row_size
  proved require influence.size == shape.data_row_count()

  claim never panics

  layout = header.layout
  var excess = copy rows[rows.size - layout.row_size..]
  keep_excess(edit excess, header)

  signs = Signs(header)
  data_rows = layout.data_rows()
  last_row = data_rows[data_rows.size - 1]
  width = layout.block_size()
  var change = List.filled(width, 0.0)
  for data_row, row in data_rows {
    factor = -influence[data_row] / F64(layout.row_size)
    for block in 0..layout.block_count() {
      change.copy_from(excess[block * width..][..width])
      hadamard.flip_float_signs(edit change, signs.for_dealing(row ^ last_row, block))
      add_multiple(edit rows[layout.block_start(data_row, block)..][..width], factor, change)
    }
  }
}

// For smoothing's table, which has one column after another. It's cleared at every step of the
// search, so its signs are kept in a table of the same shape.
pub inline fn clear_padding_by_columns(
  edit table: [F64],
  dealing_signs: [i8],
  influence: [F64],
  header: Header,
) {
  proved require table.size == header.layout.padded_size(), dealing_signs.size == table.size
  proved require influence.size == header.layout.data_row_count() > 0

  claim never panics

  layout = header.layout
  height = layout.packet_count
  last = influence.size - 1
  var excess = List.filled_by(layout.row_size, column => table[column * height + last])
  keep_excess(edit excess, header)

  for column, amount in excess {
    edit run = table[column * height..][..influence.size]
    signs = dealing_signs[column * height..][..influence.size]
    factor = amount * F64(signs[last]) / F64(layout.row_size)
    for i in 0..run.size { run[i] -= factor * influence[i] * F64(signs[i]) }
  }
}

// Replaces the transformed last row with its excess, times the row's size. Samples and padding are
// only apart before the transform, so this undoes it, drops the samples and transforms what's left.
// A second transform undoes the first, except for that factor, which the callers divide by.
fn keep_excess(edit last_row: [F64], header: Header) {
  proved require last_row.size == header.layout.row_size, header.layout.data_row_count() > 0

  claim never panics

  hadamard.transform_floats(edit last_row)
  keep_padding(edit last_row, header)
  hadamard.transform_floats(edit last_row)
}

// Sets the last data row's samples to zero, which leaves only what's in its padding.
fn keep_padding(edit last_row: [F64], header: Header) {
  proved require last_row.size == header.layout.row_size, header.layout.data_row_count() > 0

  claim never panics

  layout = header.layout
  data_row = layout.data_row_count() - 1
  for block in 0..layout.block_count() {
    columns = Columns(header, block)
    edit run = last_row[block * layout.block_size()..][..layout.block_size()]
    for i in 0..run.size {
      if columns.position(data_row, i) is not none { run[i] = 0.0 }
    }
  }
}
