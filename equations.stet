// What the padding says about the lost rows.
//
// Transforming a column gives zero in each row of padding, and each of those zeros is one equation
// in the column's lost coefficients. This module factors them as L times U, modulo a prime.
//
// Equations that are independent modulo a prime are also independent in the real numbers, so a
// record is never wrongly found to be determined. The reverse could only fail if the prime divided
// every determinant, and with up to 37 losses they're too small for that.

part proofs/factors, proofs/solutions, proofs/solver

import ./hadamard
import ./layout { Layout, are_rows, tile_is_table }
import ./modular { Residue, are_congruent, plain_dot, prime }
import ./tables { column_of, row_of, zeros }

// A multiple of one of the independent equations, less multiples of the earlier ones.
type Step {
  padding_row: u8,
  lower: List<Residue>,  // Its row of L, without the diagonal.
  inverse_pivot: Residue,
  pivot: ProofOnly<Residue>,
}

// An equation that followed from the steps before it, and the multiples of them that give it.
type Skipped { padding_row: u8, multiples: List<Residue> }

pub type Equations {
  pub readonly layout: Layout,
  pub readonly lost_rows: List<u8>,  // Ordered so that step i has its pivot at lost row i.
  steps: List<Step>,
  upper_columns: List<List<Residue>>,  // Each lost row's column of U, above its diagonal of ones.
  skipped: ProofOnly<List<Skipped>> = proof_only([]),
}
  claim are_rows(@lost_rows, @layout.packet_count)
  claim @steps.size <= @lost_rows.size == @upper_columns.size
  claim every i, column in @upper_columns { column.size == min(i, @steps.size) }
  claim every i, step in @steps {
    step.lower.size == i and @layout.padding_rows().has(step.padding_row)
  }
  // L times U gives each equation that has been looked at.
  claim are_factors(@steps, @skipped, @lost_rows, @upper_columns)

pub fn Equations.new(take lost_rows: List<u8>, layout: Layout) -> Equations {
  proved require are_rows(lost_rows, layout.packet_count)

  claim never panics
  claim result.layout == layout and is_permutation(result.lost_rows, old lost_rows)
  claim result.rank() <= layout.padding_rows().size and result.is_complete()
  claim result.is_determined() == are_determined(old lost_rows, layout)
  claim if (old lost_rows).size <= layout.guaranteed_losses() { result.is_determined() }

  upper_columns = List.filled(lost_rows.size, List<Residue>())
  proof unfold are_factors([], [], lost_rows, upper_columns)
  var equations = Equations { layout, lost_rows, steps: [], upper_columns }
  for at, row in layout.padding_rows() {
    invariant equations.rank() <= at

    // No equation is passed over, so a rank that stays low means that the record is undetermined.
    invariant every earlier in 0..at { equations.has_used(layout.padding_rows()[earlier]) }

    if equations.is_determined() { break }
    equations.add(row)
  }

  proof rank_decides(equations, old lost_rows)
  proof if not equations.is_determined() { guarantee_holds(equations) }
  equations
}

// How many of the equations are independent.
pub fn Equations.rank(self) -> Size { @steps.size }

pub fn Equations.is_determined(self) -> Bool { @rank() == @lost_rows.size }

// Whether every equation that could help has been looked at.
pub spec fn Equations.is_complete(self) -> Bool {
  @is_determined() or every row in @layout.padding_rows() { @has_used(row) }
}

spec fn Equations.has_used(self, row: u8) -> Bool {
  @steps.any(step => step.padding_row == row) or @skipped.any(each => each.padding_row == row)
}

// Whether the packets that are left determine a record, modulo the prime: no change to its lost
// rows would go unnoticed.
pub spec fn are_determined(lost_rows: [u8], layout: Layout) -> Bool {
  every change: List<Int> {
    if is_hidden(change, lost_rows, layout) { vanishes(change) }
  }
}

// Whether this change to a column of coefficients only touches lost rows, and leaves the padding
// zero.
pub spec fn is_hidden(change: [Int], lost_rows: [u8], layout: Layout) -> Bool {
  change.size == layout.packet_count
    and (every row, value in change { value == 0 or lost_rows.has(u8(row)) })
    and every row in layout.padding_rows() { are_congruent(hadamard.plain(change, 1)[row], 0) }
}

pub spec fn vanishes(values: [Int]) -> Bool {
  every value in values { are_congruent(value, 0) }
}

// Whether the equations fix the value of this row of the record, even if they don't fix them all.
pub fn Equations.determines(self, row: u8) -> Bool {
  @eliminate(row)[@rank()..].all(item => item == 0)
}

// Subtracts the steps so far from a row's equation. The first `rank()` items are the multiples that
// were subtracted, and the others are what remains.
fn Equations.eliminate(self, row: u8) -> List<Residue> {
  claim never panics
  claim result.size == @lost_rows.size
  claim is_eliminated(result, row, @lost_rows, @upper_columns, result.size)

  var items = List<Residue>.filled(@lost_rows.size, 0)
  for i, lost_row in @lost_rows {
    spec before = items
    entry: Residue = if hadamard.is_negative(row, lost_row) { prime - 1 } else { 1 }
    column = @upper_columns[i]
    items[i] = modular.subtract(entry, modular.dot(items[..column.size], column))
    proof one_more_eliminated(self, before, items, row, i)
  }

  items
}

// Takes a step with this row's equation, unless it follows from the earlier ones.
fn Equations.add(edit self, padding_row: u8) {
  proved require @layout.padding_rows().has(padding_row)

  claim never panics
  claim @layout == old @layout and is_permutation(@lost_rows, old @lost_rows)
  claim @rank() <= (old self).rank() + 1
  claim @has_used(padding_row) and every row: u8 {
    if (old self).has_used(row) { @has_used(row) }
  }

  rank = @rank()
  var items = @eliminate(padding_row)
  spec eliminated = items
  offset = items[rank..].find_where(item => item != 0) else {
    proof skip_keeps_factors(self, padding_row, items)
    @skipped = proof_only(@skipped + [Skipped { padding_row, multiples: items[..rank] }])
    return
  }

  pivot = rank + offset
  items.swap(rank, pivot)
  @lost_rows.swap(rank, pivot)
  @upper_columns.swap(rank, pivot)

  spec columns = @upper_columns
  inverse_pivot = modular.inverse(items[rank])
  for i in rank + 1..items.size {
    invariant @upper_columns.size == items.size
    invariant every k, column in @upper_columns {
      column
        == if rank < k < i {
          columns[k] + [modular.multiply(items[k], inverse_pivot)]
        } else {
          columns[k]
        }
    }

    @upper_columns[i].push(modular.multiply(items[i], inverse_pivot))
  }

  pivot_value = items[rank]
  items.truncate(rank)
  step = Step { padding_row, lower: items, inverse_pivot, pivot: proof_only(pivot_value) }
  proof step_keeps_factors(old self, eliminated, pivot, step, @lost_rows, @upper_columns)
  @steps.push(step)
}

// Fills in the lost rows of tiles, all with the same factors.
pub type Solver {
  pub readonly known: Equations,
  upper_rows: List<List<Residue>>,  // To the right of the diagonal.
}
  claim @known.is_determined() and @upper_rows.size == @known.rank()
  claim every k, row in @upper_rows { row == upper_row(@known.upper_columns, k)[k + 1..] }

pub fn Equations.solver(take self) -> Solver {
  require @is_determined()

  claim never panics
  claim result.known.layout == old @layout and result.known.lost_rows == old @lost_rows

  upper_rows = List.filled_by(@rank(), i => @upper_columns[i + 1..].map(column => column[i]))
  Solver { known: self, upper_rows }
}

// The tile's lost rows have to be zeros. If it's part of a real record, this finds what they were,
// as `fills_exactly` shows.
pub fn Solver.fill_lost_rows(self, edit tile: [Int]) {
  proved require @known.is_tile(tile)

  claim never panics
  claim @known.is_filled(old tile, tile)

  count = @known.lost_rows.size
  if count == 0 { return }

  // Whatever now shows in the padding is what the lost rows would have canceled.
  width = @known.layout.block_size()
  var leftovers = copy tile
  proof tile_is_table(@known.layout)
  hadamard.transform(edit leftovers, width)

  // The unknowns have a row for each of the tile's columns. Those are the inner loops, since each
  // step of one has to wait for the step before.
  proof losses_are_limited(@known)
  var unknowns = List<Residue>.filled(width * count, 0)
  proof tables.rows_of_zeros(unknowns, count, width)
  @solve_lower(edit unknowns, leftovers)
  @solve_upper(edit unknowns, proof_only(leftovers))
  @write_lost_rows(edit tile, unknowns, proof_only(leftovers))
}

inline fn Solver.solve_lower(self, edit unknowns: [Residue], leftovers: [Int]) {
  proved require @known.is_tile(leftovers), @known.is_lower_to(unknowns, leftovers, 0, 0)

  claim never panics
  claim @known.is_lower_to(unknowns, leftovers, @known.rank(), 0)

  count = @known.rank()
  width = @known.layout.block_size()
  for i, step in @known.steps {
    invariant @known.is_lower_to(unknowns, leftovers, i, 0)

    proof tables.row_is_before(step.padding_row, @known.layout.packet_count, width)
    for column, leftover in leftovers[Int(step.padding_row) * width..][..width] {
      invariant @known.is_lower_to(unknowns, leftovers, i, column)

      spec before = unknowns
      at = column * count + i
      covered = modular.dot(step.lower, unknowns[at - i..at])
      unknowns[at] =
        modular.multiply(modular.subtract(modular.from_int(leftover), covered), step.inverse_pivot)
      proof one_more_lower(@known, before, unknowns, leftovers, i, column)
    }
  }
}

inline fn Solver.solve_upper(self, edit unknowns: [Residue], leftovers: ProofOnly<List<Int>>) {
  proved require @known.is_lower_to(unknowns, leftovers, @known.rank(), 0)

  claim never panics
  claim @known.is_upper_to(unknowns, leftovers, 0, 0)

  count = @known.rank()
  width = @known.layout.block_size()
  for i, row in reverse @upper_rows {
    invariant @known.is_upper_to(unknowns, leftovers, i, 0)

    for column in 0..width {
      // The columns before this one have had row i's step.
      invariant @known.is_upper_to(unknowns, leftovers, i + 1, column)

      spec before = unknowns
      at = column * count + i
      unknowns[at] =
        modular.subtract(unknowns[at], modular.dot(row, unknowns[at + 1..at - i + count]))
      proof one_more_upper(@known, before, unknowns, leftovers, i, column)
    }
  }
}

inline fn Solver.write_lost_rows(
  self,
  edit tile: [Int],
  unknowns: [Residue],
  leftovers: ProofOnly<List<Int>>,
) {
  proved require @known.is_tile(tile), @known.is_upper_to(unknowns, leftovers, 0, 0)

  claim never panics
  claim @known.is_written_to(old tile, tile, leftovers, @known.rank())

  count = @known.rank()
  width = @known.layout.block_size()
  for i, row in @known.lost_rows {
    spec before = tile
    spec expected = @known.found_row(leftovers, i)
    start = Int(row) * width
    for column in 0..width {
      invariant every done in 0..column { tile[start + done] == expected[done] }

      proof tables.row_is_slice(unknowns, count, width, column)
      tile[start + column] = -modular.to_int(unknowns[column * count + i])
    }

    proof tables.row_is_slice(tile, width, @known.layout.packet_count, row)
    proof tables.other_rows_are_kept(before, tile, width, @known.layout.packet_count, row)
  }
}
