// What the padding says about the lost rows.
//
// Transforming a column gives zero in each row of padding, and each of those zeros is one equation
// in the column's lost coefficients. This module factors them as L times U, modulo a prime.
//
// Equations that are independent modulo a prime are also independent in the real numbers, so a
// record is never wrongly found to be determined. The reverse could only fail if the prime divided
// every determinant, and with up to 37 losses they're too small for that.

import ./hadamard
import ./modular { Residue }

// A multiple of one of the independent equations, less multiples of the earlier ones.
type Step {
  padding_row: u8,
  lower: List<Residue>,  // Its row of L, without the diagonal.
  inverse_pivot: Residue,
}

pub type Equations {
  pub readonly lost_rows: List<u8>,  // Ordered so that step i has its pivot at lost row i.
  steps: List<Step>,
  upper_columns: List<List<Residue>>,  // Each lost row's column of U, above its diagonal of ones.
}

pub fn Equations.new(take lost_rows: List<u8>, padding_rows: [u8]) -> Equations {
  upper_columns = List.filled(lost_rows.size, List<Residue>())
  var equations = Equations { lost_rows, steps: [], upper_columns }
  for row in padding_rows {
    if equations.is_determined() { break }
    equations.add(row)
  }

  equations
}

// How many of the equations are independent.
pub fn Equations.rank(self) -> Size { @steps.size }

pub fn Equations.is_determined(self) -> Bool { @rank() == @lost_rows.size }

// Whether the equations fix the value of this row of the record, even if they don't fix them all.
pub fn Equations.determines(self, row: u8) -> Bool {
  @eliminate(row)[@rank()..].all(item => item == 0)
}

// Subtracts the steps so far from a row's equation. The first `rank()` items are the multiples that
// were subtracted, and the others are what remains.
fn Equations.eliminate(self, row: u8) -> List<Residue> {
  var items = List<Residue>.filled(@lost_rows.size, 0)
  for i, lost_row in @lost_rows {
    entry: Residue = if hadamard.is_negative(row, lost_row) { modular.prime - 1 } else { 1 }
    column = @upper_columns[i]
    items[i] = modular.subtract(entry, modular.dot(items[..column.size], column))
  }

  items
}

// Takes a step with this row's equation, unless it follows from the earlier ones.
fn Equations.add(edit self, padding_row: u8) {
  rank = @rank()
  var items = @eliminate(padding_row)
  pivot = rank + (items[rank..].find_where(item => item != 0) else return)
  items.swap(rank, pivot)
  @lost_rows.swap(rank, pivot)
  @upper_columns.swap(rank, pivot)

  inverse_pivot = modular.inverse(items[rank])
  for i in rank + 1..items.size {
    @upper_columns[i].push(modular.multiply(items[i], inverse_pivot))
  }

  items.truncate(rank)
  @steps.push(Step { padding_row, lower: items, inverse_pivot })
}

// Fills in the lost rows of tiles, all with the same factors.
pub type Solver {
  lost_rows: List<u8>,
  steps: List<Step>,
  upper_rows: List<List<Residue>>,  // To the right of the diagonal.
}

pub fn Equations.solver(take self) -> Solver {
  require @is_determined()

  upper_rows = List.filled_by(@rank(), i => @upper_columns[i + 1..].map(column => column[i]))
  Solver { lost_rows: @lost_rows, steps: @steps, upper_rows }
}

// The tile's lost rows have to be zeros.
pub fn Solver.fill_lost_rows(self, edit tile: [Int], width: Size) {
  count = @lost_rows.size
  if count == 0 { return }

  // Whatever now shows in the padding is what the lost rows would have canceled.
  var leftovers = copy tile
  hadamard.transform(edit leftovers, width)

  // The columns are the inner loop, since each step of one has to wait for the step before.
  var unknowns = List<Residue>.filled(width * count, 0)
  for i, step in @steps {
    for column, leftover in leftovers[Int(step.padding_row) * width..][..width] {
      edit found = unknowns[column * count..][..=i]
      rest = modular.subtract(modular.from_int(leftover), modular.dot(step.lower, found[..i]))
      found[i] = modular.multiply(rest, step.inverse_pivot)
    }
  }

  for i, upper_row in reverse @upper_rows {
    for column, edit value in tile[Int(@lost_rows[i]) * width..][..width] {
      edit found = unknowns[column * count..][i..count]
      found[0] = modular.subtract(found[0], modular.dot(upper_row, found[1..]))
      value = -modular.to_int(found[0])
    }
  }
}
