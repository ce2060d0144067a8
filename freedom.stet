// The changes that can be made to a record without changing any packet that arrived.
//
// The transform of each row leaves columns that are separate, and that all lost the same equations.
// So one small matrix picks out the part of any column that the packets don't see.

import math
import ./estimate { Fit }
import ./hadamard
import ./last_row
import ./layout { max_packets, product_is_power_of_two }
import ./packet { Header }
import ./places { Columns }
import ./signs { Signs }

// The matrix is cut into bands of this many rows, whose sums fit in registers.
const band_size = 16

type Band = List<[F64; band_size]>

pub type Freedom {
  pub readonly header: Header,

  // Room to work in. It goes a column at a time, so that even short rows make long loops. Each
  // column has `packet_count` cells, and starts with its data rows.
  table: List<F64>,
  dealing_signs: List<i8>,  // For each cell of the table.
  sample_cells: List<u32>,  // For each sample, its index in the table.
  sample_signs: List<i8>,
  bands: List<Band>,

  // How far each data row moves when the last one moves by one, if its padding is any use.
  last_row_influence: List<F64>?,
}
  claim @header.layout.sample_count > 0
  claim @table.size == @header.layout.padded_size() and @dealing_signs.size == @table.size
  claim @sample_cells.size == @header.layout.sample_count
    and @sample_signs.size == @sample_cells.size
  claim every cell in @sample_cells { cell < @table.size }
  claim are_bands(@bands, @header.layout.data_row_count())
  claim if @last_row_influence is some(influence) {
    influence.size == @header.layout.data_row_count()
  }

spec fn are_bands(bands: [Band], row_count: Int) -> Bool {
  bands.size == row_count.ceil_div(band_size) and every band in bands { band.size == row_count }
}

pub fn Freedom.new(fit: Fit) -> Freedom {
  claim never panics
  claim result.header == fit.header

  layout = fit.header.layout
  signs = Signs(fit.header)
  var dealing_signs = List.filled(layout.padded_size(), i8(0))
  var sample_cells = List.filled(layout.sample_count, u32(0))
  var sample_signs = List.filled(layout.sample_count, i8(0))
  for block in 0..layout.block_count() {
    columns = Columns(fit.header, block)
    for data_row, row in layout.data_rows() {
      for_dealing = signs.for_dealing(row, block)
      for_samples = signs.for_samples(row, block)
      for i in 0..layout.block_size() {
        column = block * layout.block_size() + i
        cell = column * layout.packet_count + data_row
        dealing_signs[cell] = sign_at(for_dealing, i)
        at = columns.position(data_row, i) else continue
        sample_cells[at] = u32(cell)
        sample_signs[at] = sign_at(for_samples, i)
      }
    }
  }

  // As products of the free parts, the entries of a row that's nearly determined are accurate
  // however small they are. The influence needs that, since it's divided by one of them.
  parts = layout.data_rows().map(row => fit.projection.free_part(row))
  matrix = parts.map(a => parts.map(b => math.dot(a, b) / F64(layout.packet_count)))

  // `Projection.influence_of` gives the same numbers, but for rounding. These have to match the
  // matrix that `restrict` uses, or on nearly dependent equations the search doesn't settle.
  last = matrix.size - 1
  influence = matrix[last].map(entry => entry / matrix[last][last])
  Freedom {
    header: fit.header,
    table: List.filled(layout.padded_size(), 0.0),
    dealing_signs,
    sample_cells,
    sample_signs,
    bands: bands_of(matrix),
    last_row_influence: if fit.uses_last_row_padding { influence } else { none },
  }
}

fn sign_at(signs: u64, bit: Size) -> i8 {
  require bit < 64

  if (signs >> bit) & 1 == 1 { -1 } else { 1 }
}

// The matrix is symmetric, so its rows serve as its columns. The last band ends in zeros.
fn bands_of(matrix: [List<F64>]) -> List<Band> {
  claim are_bands(result, matrix.size)

  List.filled_by(matrix.size.ceil_div(band_size), band => matrix.map(row => {
    var entries = [0.0; band_size]
    for k in 0..band_size { entries[k] = row.get(band * band_size + k) else 0.0 }
    entries
  }))
}

// Replaces a change to the samples with the nearest one that the packets allow.
pub simd fn Freedom.restrict(edit self, edit change: [F64]) {
  proved require change.size == @header.layout.sample_count

  claim never panics
  claim @header == old @header

  height = @header.layout.packet_count
  count = @header.layout.data_row_count()
  @table.fill(0.0)
  for i, cell in @sample_cells { @table[cell] = change[i] * F64(@sample_signs[i]) }
  proof product_is_power_of_two(height, @header.layout.row_size)
  hadamard.transform_floats(edit @table, height)

  var product = [0.0; max_packets]
  for column in 0..@header.layout.row_size {
    edit run = @table[column * height..][..count]
    signs = @dealing_signs[column * height..][..count]
    for i in 0..count { run[i] *= F64(signs[i]) }
    multiply(@bands, run, edit product)
    for i in 0..count { run[i] = product[i] * F64(signs[i]) }
  }

  if @last_row_influence is some(influence) {
    last_row.clear_padding_by_columns(edit @table, @dealing_signs, influence, @header)
  }

  hadamard.transform_floats(edit @table, height)
  scale = 1.0 / F64(@header.layout.row_size)
  for i, cell in @sample_cells { change[i] = @table[cell] * F64(@sample_signs[i]) * scale }
}

inline fn multiply(bands: [Band], column: [F64], edit product: [F64; max_packets]) {
  proved require column.size <= max_packets, are_bands(bands, column.size)

  for at, band in bands {
    var sums = [0.0; band_size]
    for i, weight in column {
      for k in 0..band_size { sums[k] += weight * band[i][k] }
    }

    product[at * band_size..][..band_size].copy_from(sums)
  }
}
