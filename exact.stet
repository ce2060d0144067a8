// Undoes the encoder's steps in integers, for a record that the packets determine.

import ./arrivals { Arrivals, DecodeError }
import ./equations { Solver }
import ./hadamard
import ./layout { place_has_a_sample, product_is_power_of_two, tile_is_table }
import ./packet { Header }
import ./signs { Signs }
import ./summary
import ./tables

pub fn recover(arrived: Arrivals, solver: Solver) -> List<i32> fails DecodeError {
  proved require solver.known.layout == arrived.header.layout

  claim never panics

  layout = arrived.header.layout
  signs = Signs(arrived.header)
  data_rows = layout.data_rows()
  width = layout.block_size()
  var rows = List.filled(data_rows.size * layout.row_size, 0)
  proof tile_is_table(layout)
  var tile = List.filled(layout.packet_count * width, 0)
  var offsets = List<Size>.filled(layout.packet_count, 0)
  for block in 0..layout.block_count() {
    invariant arrived.are_offsets(offsets, block)

    arrived.read_tile(block, edit offsets, edit tile)
    solver.fill_lost_rows(edit tile)
    hadamard.transform(edit tile, width)
    for data_row, row in data_rows {
      proof tables.row_is_before(row, layout.packet_count, width)
      edit run = rows[layout.block_start(data_row, block)..][..width]
      run.copy_from(tile[Int(row) * width..][..width])
      hadamard.flip_signs(edit run, signs.for_dealing(row, block))
    }
  }

  samples = samples_of(rows, arrived.header)
  if summary.fingerprint(samples) != arrived.header.fingerprint { fail :inconsistent }
  samples
}

// A real record's values divide exactly, and fit in 32 bits. Whatever forged packets give instead
// is caught by the fingerprint, so it isn't tested for each sample.
fn samples_of(take transformed_rows: List<Int>, header: Header) -> List<i32> {
  proved require transformed_rows.size == header.layout.data_row_count() * header.layout.row_size

  claim never panics

  layout = header.layout
  var rows = transformed_rows
  hadamard.transform_rows(edit rows, layout.data_row_count(), layout.row_size)

  signs = Signs(header)
  data_rows = layout.data_rows()
  proof product_is_power_of_two(layout.packet_count, layout.row_size)
  scale_bits = u64(layout.padded_size()).trailing_zeros()
  var samples = List.filled(layout.sample_count, i32(0))
  for block in 0..layout.block_count() {
    starts = layout.column_starts(block)
    for data_row, row in data_rows {
      edit run = rows[layout.block_start(data_row, block)..][..layout.run_size(data_row, block)]
      hadamard.flip_signs(edit run, signs.for_samples(row, block))
      for i, value in run {
        proof place_has_a_sample(layout, data_row, block * layout.block_size() + i)
        samples[Int(starts[i]) + data_row] = i32.wrap(value >> scale_bits) +% header.mean
      }
    }
  }

  samples
}
