// Undoes the encoder's steps in floats, for a record that the packets don't determine.

import math
import ./arrivals { Arrivals, DecodeError }
import ./equations { Equations }
import ./hadamard
import ./layout { Layout }
import ./least_squares { Projection }
import ./packet { Header }
import ./signs { Signs }

pub data Estimate {
  samples: List<i32>,

  // The root-mean-square difference from the samples that were sent, give or take half a unit and
  // a millionth of rms_signal. If a sample had to be limited to 32 bits, the real error is smaller.
  rms_error: F64,

  // The root-mean-square distance of the sent samples from their mean, for comparison.
  rms_signal: F64,

  packets_lost: Int,
}

pub fn recover(arrived: Arrivals, known: Equations) -> Estimate fails DecodeError {
  require not known.is_determined()

  header = arrived.header
  layout = header.layout
  signs = Signs(header)
  projection = Projection(known.lost_rows, layout.padding_rows(), known.rank())
  var rows = transformed_rows(arrived, projection, signs)

  // The end of the last row is padding too. It never determines a record, but it does improve one.
  last_row = layout.data_rows().last() else panic("an empty record is always determined")
  if layout.last_row_size() < layout.row_size and not known.determines(last_row) {
    clear_last_row_end(
      edit rows,
      projection.influence_of(last_row, layout.packet_count),
      layout,
      signs,
    )
  }

  for start in 0..rows.size by layout.row_size {
    hadamard.transform_floats(edit rows[start..start + layout.row_size])
  }

  // The estimate is at right angles to its error, so their energies add up to the record's. The
  // margin is far more than rounding could need.
  estimate_energy = math.dot(rows, rows)
  if estimate_energy > 1.001 * header.energy() { fail :inconsistent }
  count = F64(layout.sample_count)
  Estimate {
    samples: samples_of(rows, header),
    rms_error: (max(header.energy() - estimate_energy, 0.0) / count).sqrt(),
    rms_signal: (header.energy() / count).sqrt(),
    packets_lost: known.lost_rows.size,
  }
}

// Returns the data rows, scaled so that transforming each one gives its scrambled samples.
fn transformed_rows(arrived: Arrivals, projection: Projection, signs: Signs) -> List<F64> {
  layout = arrived.header.layout
  data_rows = layout.data_rows()
  width = layout.block_size()
  scale = 1.0 / F64(layout.padded_size())
  var rows = List.filled(data_rows.size * layout.row_size, 0.0)
  var tile = List.filled(layout.packet_count * width, 0.0)
  arrived.each_tile((block, edit coefficients) => {
    for i, coefficient in coefficients { tile[i] = F64(coefficient) * scale }
    projection.fill_lost_rows(edit tile, width)
    hadamard.transform_floats(edit tile, width)
    for data_row, row in data_rows {
      edit run = rows[layout.block_start(data_row, block)..][..width]
      run.copy_from(tile[Int(row) * width..][..width])
      hadamard.flip_float_signs(edit run, signs.for_dealing(row, block))
    }
  })

  rows
}

// Makes the smallest change that turns the end of the last row into zeros, and still agrees with
// the packets.
fn clear_last_row_end(edit rows: [F64], influence: [F64], layout: Layout, signs: Signs) {
  var excess = copy rows[rows.size - layout.row_size..]
  hadamard.transform_floats(edit excess)
  excess[..layout.last_row_size()].fill(0.0)
  hadamard.transform_floats(edit excess)

  data_rows = layout.data_rows()
  last_row = data_rows[data_rows.size - 1]
  width = layout.block_size()
  var change = List.filled(width, 0.0)
  for data_row, row in data_rows {
    factor = -influence[row] / F64(layout.row_size)
    for block in 0..layout.block_count() {
      change.copy_from(excess[block * width..][..width])
      hadamard.flip_float_signs(edit change, signs.for_dealing(row ^ last_row, block))
      least_squares.add_multiple(
        edit rows[layout.block_start(data_row, block)..][..width],
        factor,
        change,
      )
    }
  }
}

// Every real sample fits in 32 bits, so limiting an estimate to that range only brings it closer.
simd fn samples_of(take scrambled_rows: List<F64>, header: Header) -> List<i32> {
  layout = header.layout
  signs = Signs(header)
  data_rows = layout.data_rows()
  mean = F64(header.mean)
  var rows = scrambled_rows, samples = List.filled(layout.sample_count, i32(0))
  for block in 0..layout.block_count() {
    starts = layout.column_starts(block)
    for data_row, row in data_rows {
      edit run = rows[layout.block_start(data_row, block)..][..layout.run_size(data_row, block)]
      hadamard.flip_float_signs(edit run, signs.for_samples(row, block))
      for i, value in run {
        sample = (value + mean).round_half_even().to_int_clamped(i32.min_value(), i32.max_value())
        samples[Int(starts[i]) + data_row] = i32(sample)
      }
    }
  }

  samples
}
