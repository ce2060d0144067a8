// What the padding says about the lost rows.
//
// Transforming a column gives zero in each row of padding, and each of those zeros is one equation
// in the column's lost coefficients. This module factors them as L times U, modulo a prime.
//
// Equations that are independent modulo a prime are also independent in the real numbers, so a
// record is never wrongly found to be determined. The reverse could only fail if the prime divided
// every determinant, and with up to 37 losses they're too small for that.

import ./hadamard
import ./layout { Layout, are_rows, tile_is_table }
import ./modular { Residue }
import ./tables

// A multiple of one of the independent equations, less multiples of the earlier ones.
type Step {
  padding_row: u8,
  lower: List<Residue>,  // Its row of L, without the diagonal.
  inverse_pivot: Residue,
}

pub type Equations {
  pub readonly layout: Layout,
  pub readonly lost_rows: List<u8>,  // Ordered so that step i has its pivot at lost row i.
  steps: List<Step>,
  upper_columns: List<List<Residue>>,  // Each lost row's column of U, above its diagonal of ones.
}
  claim are_rows(@lost_rows, @layout.packet_count)
  claim @steps.size <= @lost_rows.size == @upper_columns.size
  claim every i, column in @upper_columns { column.size == min(i, @steps.size) }
  claim every i, step in @steps {
    step.lower.size == i and @layout.padding_rows().has(step.padding_row)
  }

pub fn Equations.new(take lost_rows: List<u8>, layout: Layout) -> Equations {
  proved require are_rows(lost_rows, layout.packet_count)

  claim never panics
  claim result.layout == layout and is_permutation(result.lost_rows, old lost_rows)
  claim result.rank() <= layout.padding_rows().size

  upper_columns = List.filled(lost_rows.size, List<Residue>())
  var equations = Equations { layout, lost_rows, steps: [], upper_columns }
  for at, row in layout.padding_rows() {
    invariant equations.layout == layout and is_permutation(equations.lost_rows, old lost_rows)
    invariant equations.rank() <= at

    if equations.is_determined() { break }
    equations.add(row)
  }

  equations
}

// How many of the equations are independent.
pub fn Equations.rank(self) -> Size { @steps.size }

pub fn Equations.is_determined(self) -> Bool { @rank() == @lost_rows.size }

// Whether the equations fix the value of this row of the record, even if they don't fix them all.
pub fn Equations.determines(self, row: u8) -> Bool {
  @eliminate(row)[@rank()..].all(item => item == 0)
}

// Subtracts the steps so far from a row's equation. The first `rank()` items are the multiples that
// were subtracted, and the others are what remains.
fn Equations.eliminate(self, row: u8) -> List<Residue> {
  claim never panics
  claim result.size == @lost_rows.size

  var items = List<Residue>.filled(@lost_rows.size, 0)
  for i, lost_row in @lost_rows {
    entry: Residue = if hadamard.is_negative(row, lost_row) { modular.prime - 1 } else { 1 }
    column = @upper_columns[i]
    items[i] = modular.subtract(entry, modular.dot(items[..column.size], column))
  }

  items
}

// Takes a step with this row's equation, unless it follows from the earlier ones.
fn Equations.add(edit self, padding_row: u8) {
  proved require @layout.padding_rows().has(padding_row)

  claim never panics
  claim @layout == old @layout and is_permutation(@lost_rows, old @lost_rows)
  claim @rank() <= (old self).rank() + 1

  rank = @rank()
  var items = @eliminate(padding_row)
  pivot = rank + (items[rank..].find_where(item => item != 0) else return)
  items.swap(rank, pivot)
  @lost_rows.swap(rank, pivot)
  @upper_columns.swap(rank, pivot)

  inverse_pivot = modular.inverse(items[rank])
  for i in rank + 1..items.size {
    invariant @upper_columns.size == items.size
    invariant every k, column in @upper_columns {
      column.size == if rank < k < i { rank + 1 } else { min(k, rank) }
    }

    @upper_columns[i].push(modular.multiply(items[i], inverse_pivot))
  }

  items.truncate(rank)
  @steps.push(Step { padding_row, lower: items, inverse_pivot })
}

// Fills in the lost rows of tiles, all with the same factors.
pub type Solver {
  pub readonly known: Equations,
  upper_rows: List<List<Residue>>,  // To the right of the diagonal.
}
  claim @known.is_determined() and @upper_rows.size == @known.rank()
  claim every i, row in @upper_rows { row.size == @upper_rows.size - i - 1 }

pub fn Equations.solver(take self) -> Solver {
  require @is_determined()

  claim never panics
  claim result.known.layout == old @layout

  upper_rows = List.filled_by(@rank(), i => @upper_columns[i + 1..].map(column => column[i]))
  Solver { known: self, upper_rows }
}

// The tile's lost rows have to be zeros.
pub fn Solver.fill_lost_rows(self, edit tile: [Int]) {
  proved require tile.size == @known.layout.packet_count * @known.layout.block_size()

  claim never panics

  count = @known.lost_rows.size
  if count == 0 { return }

  // Whatever now shows in the padding is what the lost rows would have canceled.
  width = @known.layout.block_size()
  var leftovers = copy tile
  proof tile_is_table(@known.layout)
  hadamard.transform(edit leftovers, width)

  // The columns are the inner loop, since each step of one has to wait for the step before.
  var unknowns = List<Residue>.filled(width * count, 0)
  for i, step in @known.steps {
    proof tables.row_is_before(step.padding_row, @known.layout.packet_count, width)
    for column, leftover in leftovers[Int(step.padding_row) * width..][..width] {
      proof tables.row_is_before(column, width, count)
      edit found = unknowns[column * count..][..=i]
      rest = modular.subtract(modular.from_int(leftover), modular.dot(step.lower, found[..i]))
      found[i] = modular.multiply(rest, step.inverse_pivot)
    }
  }

  for i, upper_row in reverse @upper_rows {
    proof tables.row_is_before(@known.lost_rows[i], @known.layout.packet_count, width)
    for column, edit value in tile[Int(@known.lost_rows[i]) * width..][..width] {
      proof tables.row_is_before(column, width, count)
      edit found = unknowns[column * count..][i..count]
      found[0] = modular.subtract(found[0], modular.dot(upper_row, found[1..]))
      value = -modular.to_int(found[0])
    }
  }
}
