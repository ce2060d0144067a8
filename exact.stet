// Undoes the encoder's steps in integers, for a record that the packets determine.

part proofs/exact

import ./arrivals { Arrivals, DecodeError }
import ./equations { Solver }
import ./hadamard { flipped, plain, scaled, wrapped }
import ./layout { other_runs_are_kept, product_is_power_of_two, run_is_slice, tile_is_table }
import ./packet { Header }
import ./places { Columns, has_sample, position_of }
import ./sent
import ./signs { Signs }
import ./summary
import ./tables { row_of, zeros }

pub fn recover(arrived: Arrivals, solver: Solver) -> List<i32> fails DecodeError {
  proved require solver.known.layout == arrived.header.layout, arrived.lack(solver.known.lost_rows)

  claim never panics
  claim if succeeds { summary.fingerprint(result) == arrived.header.fingerprint }

  // No other record agrees with the packets, and one that does is only refused for its fingerprint.
  claim every record: List<i32> {
    if arrived.agree_with(record) {
      if summary.fingerprint(record) == arrived.header.fingerprint {
        succeeds and result == record
      } else {
        fails
      }
    }
  }

  header = arrived.header
  var rows = transformed_rows(arrived, solver)
  spec before = rows
  hadamard.transform_rows(edit rows, header.layout.data_row_count(), header.layout.row_size)
  samples = samples_of(rows, header)
  prove every record: List<i32> {
    if arrived.agree_with(record) { samples == record }
  } by {
    samples_are_restored(before, rows, samples, record, header)
  }

  if summary.fingerprint(samples) != header.fingerprint { fail :inconsistent }
  samples
}

// Returns the data rows, as they were before the columns were transformed, times the packet count.
fn transformed_rows(arrived: Arrivals, solver: Solver) -> List<Int> {
  spec shape = arrived.header.layout
  proved require solver.known.layout == shape, arrived.lack(solver.known.lost_rows)

  claim never panics
  claim result.size == shape.data_row_count() * shape.row_size
  claim every record: List<i32> {
    if arrived.agree_with(record) {
      is_restored_to(result, record, arrived.header, shape.block_count())
    }
  }

  layout = arrived.header.layout
  proof tile_is_table(layout)
  var rows = List.filled(layout.data_row_count() * layout.row_size, 0)
  var tile = List.filled(layout.packet_count * layout.block_size(), 0)
  var offsets = List<Size>.filled(layout.packet_count, 0)
  for block in 0..layout.block_count() {
    invariant every record: List<i32> {
      if arrived.agree_with(record) { is_restored_to(rows, record, arrived.header, block) }
    }

    arrived.read_tile(block, edit offsets, edit tile)
    spec kept = tile
    solver.fill_lost_rows(edit tile)
    spec filled = tile
    spec before = rows
    hadamard.transform(edit tile, layout.block_size())
    gather(edit rows, tile, arrived.header, block)
    prove every record: List<i32> {
      if arrived.agree_with(record) { is_restored_to(rows, record, arrived.header, block + 1) }
    } by {
      tile_is_restored(arrived, solver.known, record, kept, filled, block)
      block_is_restored(before, rows, tile, record, arrived.header, block)
    }
  }

  rows
}

// Copies a tile's data rows to their places, and undoes the dealing.
inline fn gather(edit rows: [Int], tile: [Int], header: Header, block: Size) {
  spec shape = header.layout
  proved require rows.size == shape.data_row_count() * shape.row_size, block < shape.block_count()
  proved require tile.size == shape.packet_count * shape.block_size()

  claim never panics
  claim is_gathered_to(old rows, rows, tile, header, block, shape.data_row_count())

  layout = header.layout
  signs = Signs(header)
  width = layout.block_size()
  for data_row, row in layout.data_rows() {
    invariant is_gathered_to(old rows, rows, tile, header, block, data_row)

    spec before = rows
    start = layout.block_start(data_row, block)
    edit run = rows[start..start + width]
    run.copy_from(tile[Int(row) * width..Int(row) * width + width])
    prove run == row_of(tile, width, row)
    hadamard.flip_signs(edit run, signs.for_dealing(row, block))
    proof run_is_slice(layout, rows, data_row, block)
    proof other_runs_are_kept(layout, before, rows, data_row, block)
  }
}

fn samples_of(rows: [Int], header: Header) -> List<i32> {
  spec shape = header.layout
  proved require rows.size == shape.data_row_count() * shape.row_size

  claim never panics
  claim are_placed(result, rows, header, shape.row_size, 0, 0)

  layout = header.layout
  signs = Signs(header)
  bits = scale_bits(header)
  var samples = List.filled(layout.sample_count, i32(0))
  for block in 0..layout.block_count() {
    // The earlier blocks' samples are all in their places.
    invariant are_placed(samples, rows, header, block * layout.block_size(), 0, 0)

    columns = Columns(header, block)
    for data_row, row in layout.data_rows() {
      invariant are_placed(samples, rows, header, block * layout.block_size(), data_row, 0)

      run_signs = signs.for_samples(row, block)
      proof run_is_slice(layout, rows, data_row, block)
      for i, value in rows[layout.block_start(data_row, block)..][..layout.block_size()] {
        invariant are_placed(samples, rows, header, block * layout.block_size(), data_row, i)

        spec before = samples
        at = columns.position(data_row, i) else continue
        samples[at] = sample_of(hadamard.flip_sign(value, run_signs, i), bits, header.mean)
        proof one_more_placed(before, samples, rows, header, block, data_row, i)
      }
    }
  }

  samples
}

// A real record's values divide exactly, and fit in 32 bits. Whatever forged packets give instead
// is caught by the fingerprint, so it isn't tested for each sample.
inline fn sample_of(value: Int, bits: Size, mean: i32) -> i32 {
  require bits < 64

  i32.wrap(value >> bits) +% mean
}

// Transforming twice multiplies each value by two to this power.
fn scale_bits(header: Header) -> Size {
  claim result <= 24 and 1 << result == header.layout.padded_size()

  proof product_is_power_of_two(header.layout.packet_count, header.layout.row_size)
  header.layout.padded_size().trailing_zeros()
}
