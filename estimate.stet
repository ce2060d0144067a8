// Undoes the encoder's steps in floats, for a record that the packets don't determine.

import math
import ./arrivals { Arrivals, DecodeError }
import ./equations { Equations }
import ./hadamard
import ./last_row
import ./layout { tile_is_table }
import ./least_squares { Projection }
import ./packet { Header }
import ./places { Columns }
import ./signs { Signs }
import ./tables

pub data Estimate {
  samples: List<i32>,

  // The root-mean-square difference from the samples that were sent, give or take half a unit and
  // a millionth of rms_signal. That can reach a ten-thousandth, if the error is close to zero and
  // the equations are nearly dependent. If a sample was limited to 32 bits, the error is smaller.
  rms_error: F64,

  // For comparison, the root-mean-square distance of the sent samples from their mean, with that
  // mean rounded down. So it's up to one unit more than their standard deviation.
  rms_signal: F64,

  packets_lost: Int,
}

// The least-squares estimate, before it's rounded.
pub type Fit {
  pub readonly header: Header,
  pub readonly scrambled_rows: List<F64>,  // The data rows, less the mean.
  pub readonly rms_error: F64,
  pub readonly rms_signal: F64,
  pub readonly packets_lost: Int,
  pub readonly projection: Projection,

  // Whether the last row has padding that says more than the rows of padding do.
  pub readonly uses_last_row_padding: Bool,

  // How many more independent equations it would take to determine the record.
  pub readonly missing_equations: Int,
}
  claim @scrambled_rows.size == @header.layout.data_row_count() * @header.layout.row_size
  claim @header.layout.sample_count > 0 and 0 <= @missing_equations <= layout.max_padded_size
  claim not (@rms_error < 0.0)

pub fn fit(arrived: Arrivals, known: Equations) -> Fit fails DecodeError {
  require not known.is_determined()
  proved require known.layout == arrived.header.layout,
    known.rank() <= known.layout.padding_rows().size
  proved require known.is_complete(), known.lost_rows.size <= known.layout.packet_count

  claim never panics
  claim if succeeds {
    result.header == arrived.header and result.packets_lost == known.lost_rows.size
  }

  header = arrived.header
  layout = header.layout
  signs = Signs(header)
  projection = Projection(known.lost_rows, layout, known.rank())
  var rows = transformed_rows(arrived, projection, signs)

  // The last row may have padding too. It never determines a record, but it does improve one.
  proof equations.guarantee_holds(known)
  last = layout.data_rows().last() else panic("an empty record is always determined")
  uses_last_row_padding = layout.last_row_size() < layout.row_size and not known.determines(last)
  if uses_last_row_padding {
    last_row.clear_padding_by_rows(edit rows, projection.influence_of(last), header)
  }

  hadamard.transform_float_rows(edit rows, layout.data_row_count(), layout.row_size)

  // The estimate is at right angles to its error, so their energies add up to the record's. The
  // margin is far more than rounding could need.
  estimate_energy = math.dot(rows, rows)
  if estimate_energy > 1.001 * header.energy() { fail :inconsistent }
  count = F64(layout.sample_count)
  used_padding = if uses_last_row_padding { layout.row_size - layout.last_row_size() } else { 0 }
  Fit {
    header,
    scrambled_rows: rows,
    rms_error: (max(header.energy() - estimate_energy, 0.0) / count).sqrt(),
    rms_signal: (header.energy() / count).sqrt(),
    packets_lost: known.lost_rows.size,
    projection,
    uses_last_row_padding,
    missing_equations: (known.lost_rows.size - known.rank()) * layout.row_size - used_padding,
  }
}

pub fn Fit.rounded(take self) -> Estimate {
  claim never panics
  claim result.samples.size == @header.layout.sample_count and result.packets_lost == @packets_lost
  claim identical((result.rms_error, result.rms_signal), (@rms_error, @rms_signal))

  Fit { header, scrambled_rows, rms_error, rms_signal, packets_lost, .. } = take self
  Estimate { samples: samples_of(scrambled_rows, header), rms_error, rms_signal, packets_lost }
}

// The estimate's samples, less the mean.
pub fn Fit.centered_samples(self) -> List<F64> {
  claim never panics
  claim result.size == @header.layout.sample_count

  unscrambled(@scrambled_rows, @header, value => value)
}

// Returns the data rows, scaled so that transforming each one gives its scrambled samples.
fn transformed_rows(arrived: Arrivals, projection: Projection, signs: Signs) -> List<F64> {
  proved require projection.layout == arrived.header.layout

  claim never panics
  claim result.size == arrived.header.layout.data_row_count() * arrived.header.layout.row_size

  layout = arrived.header.layout
  data_rows = layout.data_rows()
  width = layout.block_size()
  scale = 1.0 / F64(layout.padded_size())
  var rows = List.filled(data_rows.size * layout.row_size, 0.0)
  proof tile_is_table(layout)
  var tile = List.filled(layout.packet_count * width, 0.0), coefficients = List.filled(tile.size, 0)
  var offsets = List<Size>.filled(layout.packet_count, 0)
  for block in 0..layout.block_count() {
    arrived.read_tile(block, edit offsets, edit coefficients)
    for i, coefficient in coefficients { tile[i] = F64(coefficient) * scale }
    projection.fill_lost_rows(edit tile)
    hadamard.transform_floats(edit tile, width)
    for data_row, row in data_rows {
      proof tables.row_is_before(row, layout.packet_count, width)
      edit run = rows[layout.block_start(data_row, block)..][..width]
      run.copy_from(tile[Int(row) * width..][..width])
      hadamard.flip_float_signs(edit run, signs.for_dealing(row, block))
    }
  }

  rows
}

simd fn samples_of(take scrambled_rows: List<F64>, header: Header) -> List<i32> {
  proved require scrambled_rows.size == header.layout.data_row_count() * header.layout.row_size

  claim never panics
  claim result.size == header.layout.sample_count

  mean = F64(header.mean)
  unscrambled(scrambled_rows, header, value => nearest_sample(value + mean))
}

// Puts the values in the record's order, with their own signs, and converts each one.
inline fn unscrambled<T: Plain>(
  take scrambled_rows: List<F64>,
  header: Header,
  convert: fn(F64) -> T,
) -> List<T> {
  proved require scrambled_rows.size == header.layout.data_row_count() * header.layout.row_size

  claim result.size == header.layout.sample_count

  layout = header.layout
  signs = Signs(header)
  data_rows = layout.data_rows()
  var rows = scrambled_rows, samples = List.filled(layout.sample_count, convert(0.0))
  for block in 0..layout.block_count() {
    columns = Columns(header, block)
    for data_row, row in data_rows {
      edit run = rows[layout.block_start(data_row, block)..][..layout.block_size()]
      hadamard.flip_float_signs(edit run, signs.for_samples(row, block))
      for i, value in run {
        if columns.position(data_row, i) is some(at) { samples[at] = convert(value) }
      }
    }
  }

  samples
}

// Every real sample fits in 32 bits, so limiting an estimate to that range only brings it closer.
pub inline fn nearest_sample(value: F64) -> i32 {
  i32(value.round_half_even().to_int_clamped(i32.min_value(), i32.max_value()))
}
