// That the solver finds the coefficients that were lost.

part of equations

spec fn Equations.is_tile(self, tile: [Int]) -> Bool {
  tile.size == @layout.packet_count * @layout.block_size()
}

spec fn Equations.column(self, tile: [Int], column: Int) -> [Int] {
  column_of(tile, @layout.block_size(), @layout.packet_count, column)
}

// The first `count` values that L turns into one column's leftovers.
spec fn solved_lower(steps: [Step], leftovers: [Int], count: Int) -> [Int] {
  opaque

  decreases count
  claim result.size == if 0 <= count <= steps.size { count } else { 0 }

  if not (0 < count <= steps.size) { return [] }
  step = steps[count - 1]
  earlier = solved_lower(steps, leftovers, count - 1)
  rest = (leftovers.get(step.padding_row) else 0) - plain_dot(step.lower, earlier, count - 1)
  earlier + [(rest.floor_mod(prime) * step.inverse_pivot).floor_mod(prime)]
}

spec fn Equations.lower_solution(self, leftovers: [Int], column: Int) -> [Int] {
  solved_lower(@steps, @column(leftovers, column), @rank())
}

spec fn Equations.solution(self, leftovers: [Int], column: Int) -> [Int] {
  solved_upper(@upper_columns, @lower_solution(leftovers, column), 0)
}

// Every column has had this many steps, and those before `column` have had one more.
spec fn Equations.is_lower_to(
  self,
  unknowns: [Int],
  leftovers: [Int],
  done: Int,
  column: Int,
) -> Bool {
  unknowns.size == @layout.block_size() * @rank() and every each in 0..@layout.block_size() {
    row_of(unknowns, @rank(), each)
      == @lower_stage(leftovers, each, if each < column { done + 1 } else { done })
  }
}

spec fn Equations.lower_stage(self, leftovers: [Int], column: Int, done: Int) -> [Int] {
  solved_lower(@steps, @column(leftovers, column), done) + zeros(@rank() - done)
}

// Every column has this many steps left, but for those before `column`, which have one less.
spec fn Equations.is_upper_to(
  self,
  unknowns: [Int],
  leftovers: [Int],
  left: Int,
  column: Int,
) -> Bool {
  unknowns.size == @layout.block_size() * @rank() and every each in 0..@layout.block_size() {
    row_of(unknowns, @rank(), each)
      == @upper_stage(leftovers, each, if each < column { left - 1 } else { left })
  }
}

spec fn Equations.upper_stage(self, leftovers: [Int], column: Int, left: Int) -> [Int] {
  targets = @lower_solution(leftovers, column)
  targets[..left.clamp(0, targets.size)] + solved_upper(@upper_columns, targets, left)
}

spec fn Equations.found_row(self, leftovers: [Int], i: Int) -> [Int] {
  opaque

  claim result.size == @layout.block_size()
  claim every column, item in result {
    item == canceled_by(@solution(leftovers, column).get(i) else 0)
  }

  range_list(0, @layout.block_size())
    .map(column => canceled_by(@solution(leftovers, column).get(i) else 0))
}

// The integer nearest to zero that makes zero with this residue.
spec fn canceled_by(residue: Int) -> Int {
  if residue > prime / 2 { prime - residue } else { -residue }
}

spec fn Equations.is_written_to(
  self,
  before: [Int],
  after: [Int],
  leftovers: [Int],
  count: Int,
) -> Bool {
  width = @layout.block_size()
  after.size == before.size
    and (every i, row in @lost_rows {
      i >= count or row_of(after, width, row) == @found_row(leftovers, i)
    })
    and every row in 0..@layout.packet_count {
      @lost_rows.has(u8(row)) or row_of(after, width, row) == row_of(before, width, row)
    }
}

pub spec fn Equations.is_filled(self, before: [Int], after: [Int]) -> Bool {
  opaque

  leftovers = hadamard.wrapped(hadamard.plain(before, @layout.block_size()))
  @is_written_to(before, after, leftovers, @lost_rows.size)
}

proof fn one_more_lower(
  known: Equations,
  before: [Int],
  after: [Int],
  leftovers: [Int],
  i: Size,
  column: Size,
) {
  spec width = known.layout.block_size()
  spec at = column * known.rank() + i

  require i < known.rank(), column < width, known.is_lower_to(before, leftovers, i, column)

  spec step = known.steps[i]

  require at < before.size, tables.differ_only_at(before, after, at, 1)

  spec leftover = leftovers.get(step.padding_row * width + column) else 0
  spec rest = leftover - plain_dot(step.lower, before[at - i..at], i)

  require after[at] == (rest.floor_mod(prime) * step.inverse_pivot).floor_mod(prime)

  claim known.is_lower_to(after, leftovers, i, column + 1)

  tables.row_is_slice(before, known.rank(), width, column)
  tables.row_is_slice(after, known.rank(), width, column)
  tables.other_rows_are_kept(before, after, known.rank(), width, column)
  items = known.column(leftovers, column)
  prove row_of(before, known.rank(), column) == known.lower_stage(leftovers, column, i)
  prove before[at - i..at] == solved_lower(known.steps, items, i)
  prove solved_lower(known.steps, items, i + 1) == before[at - i..at] + [after[at]]
  prove row_of(after, known.rank(), column) == known.lower_stage(leftovers, column, i + 1)
}

proof fn one_more_upper(
  known: Equations,
  before: [Int],
  after: [Int],
  leftovers: [Int],
  i: Size,
  column: Size,
) {
  spec width = known.layout.block_size()
  spec at = column * known.rank() + i
  spec end = column * known.rank() + known.rank()

  require known.is_determined(), i < known.rank(), column < width
  require known.is_upper_to(before, leftovers, i + 1, column)
  require end <= before.size, tables.differ_only_at(before, after, at, 1)

  spec covered =
    plain_dot(upper_row(known.upper_columns, i)[i + 1..], before[at + 1..end], end - at - 1)

  require after[at] == (before[at] - covered).floor_mod(prime)

  claim known.is_upper_to(after, leftovers, i + 1, column + 1)

  tables.row_is_slice(after, known.rank(), width, column)
  tables.other_rows_are_kept(before, after, known.rank(), width, column)
}

proof fn earlier_values_stay(steps: [Step], leftovers: [Int], count: Size) {
  require count <= steps.size
  decreases steps.size - count

  claim solved_lower(steps, leftovers, steps.size)[..count] == solved_lower(steps, leftovers, count)

  if count < steps.size { earlier_values_stay(steps, leftovers, count + 1) }
}

// Each step's equation gives its leftover, for the values that the solver finds.
proof fn step_is_solved(known: Equations, leftovers: [Int], k: Size) {
  require known.is_determined(), k < known.rank(), leftovers.size == known.layout.packet_count

  spec targets = solved_lower(known.steps, leftovers, known.rank())
  spec values = solved_upper(known.upper_columns, targets, 0)
  spec step = known.steps[k]
  claim are_congruent(known.value_of(step.padding_row, values), leftovers[step.padding_row])

  losses_are_limited(known)
  upper_is_solved(known.upper_columns, targets)
  value_of_step(known, k, values)
  products = times_upper(known.upper_columns, values)
  earlier = solved_lower(known.steps, leftovers, k)
  earlier_values_stay(known.steps, leftovers, k + 1)
  modular.congruent_dots(step.lower, products, step.lower, earlier, k)
  rest = (leftovers[step.padding_row] - plain_dot(step.lower, earlier, k)).floor_mod(prime)
  modular.inverse_cancels(rest, step.pivot, step.inverse_pivot)
  modular.congruent_products(products[k], targets[k], step.pivot)
}

spec fn added(a: [Int], factor: Int, b: [Int]) -> [Int] {
  opaque

  require a.size == b.size

  claim result.size == a.size and every i, item in result { item == a[i] + factor * b[i] }

  range_list(0, a.size).map(i => a[i] + factor * b[i])
}

// Whether `kept` is what arrived of a column, which was `original` before it was transformed.
spec fn Equations.is_real_column(self, kept: [Int], original: [Int], limit: Size) -> Bool {
  kept.size == original.size == @layout.packet_count
    and hadamard.are_within(original, limit)
    and kept.size * limit < 1 << 56
    and (every row in @layout.padding_rows() { original[row] == 0 })
    and every row, item in kept {
      item == if @lost_rows.has(u8(row)) { 0 } else { hadamard.plain(original, 1)[row] }
    }
}

proof fn leftover_cancels_losses(
  known: Equations,
  kept: [Int],
  original: [Int],
  limit: Size,
  row: u8,
) {
  require known.is_real_column(kept, original, limit), known.layout.padding_rows().has(row)

  spec all = hadamard.plain(original, 1)
  claim hadamard.plain(kept, 1)[row] == -known.value_of(row, items_at(all, known.lost_rows))

  lost = added(all, -1, kept)
  hadamard.is_linear(lost, all, 1, kept, -1, 1)
  hadamard.undoes_itself(original, original.size, 1)
  value_is_transform(known, lost, row)
  prove items_at(lost, known.lost_rows) == items_at(all, known.lost_rows)
}

proof fn column_is_solved(known: Equations, kept: [Int], original: [Int], limit: Size) {
  require known.is_determined(), known.is_real_column(kept, original, limit)

  spec leftovers = hadamard.wrapped(hadamard.plain(kept, 1))
  spec values =
    solved_upper(known.upper_columns, solved_lower(known.steps, leftovers, known.rank()), 0)
  claim every i, row in known.lost_rows {
    canceled_by(values[i]) == hadamard.plain(original, 1)[row]
  }

  hadamard.partial_transform_fits(kept, original, limit)
  hadamard.does_not_wrap(hadamard.plain(kept, 1), 1 << 60)
  lost = items_at(hadamard.plain(original, 1), known.lost_rows)
  errors = added(values, 1, lost)
  prove every k, step in known.steps {
    are_congruent(known.value_of(step.padding_row, errors), 0)
  } by {
    step_is_solved(known, leftovers, k)
    leftover_cancels_losses(known, kept, original, limit, step.padding_row)
    modular.dot_is_linear(
      errors,
      values,
      1,
      lost,
      hadamard.entries(step.padding_row, known.lost_rows),
      lost.size,
    )
  }

  hadamard.grows_by_rows(original, limit, original.size, 1)
  only_solution_is_zero(known, errors)
}

// Whether `kept` is what arrived of a tile, which was `original` before it was transformed.
pub spec fn Equations.is_real_tile(self, kept: [Int], original: [Int], limit: Size) -> Bool {
  width = @layout.block_size()
  @is_tile(kept)
    and @is_tile(original)
    and hadamard.are_within(original, limit)
    and @layout.packet_count * limit < 1 << 56
    and (every row in @layout.padding_rows() { row_of(original, width, row) == zeros(width) })
    and every row in 0..@layout.packet_count {
      row_of(kept, width, row)
        == if @lost_rows.has(u8(row)) {
          zeros(width)
        } else {
          row_of(hadamard.plain(original, width), width, row)
        }
    }
}

proof fn item_is_found(
  known: Equations,
  kept: [Int],
  original: [Int],
  limit: Size,
  i: Size,
  column: Size,
) {
  spec width = known.layout.block_size()

  require known.is_determined(), known.is_real_tile(kept, original, limit)
  require i < known.lost_rows.size, column < width

  spec leftovers = hadamard.wrapped(hadamard.plain(kept, width))
  spec all = hadamard.plain(original, width)
  claim row_of(all, width, known.lost_rows[i]).get(column) == known.found_row(leftovers, i)[column]

  count = known.layout.packet_count
  tile_is_table(known.layout)
  hadamard.columns_are_separate(kept, width, count, column)
  hadamard.columns_are_separate(original, width, count, column)
  kept_column = known.column(kept, column)
  original_column = known.column(original, column)
  prove every row in known.layout.padding_rows() { original_column[row] == 0 } by {
    tables.row_meets_column(original, width, count, row, column)
  }

  prove every row, item in kept_column {
    item == if known.lost_rows.has(u8(row)) { 0 } else { hadamard.plain(original_column, 1)[row] }
  } by {
    tables.row_meets_column(kept, width, count, row, column)
    tables.row_meets_column(all, width, count, row, column)
  }

  column_is_solved(known, kept_column, original_column, limit)
  prove known.column(leftovers, column)
    == hadamard.wrapped(known.column(hadamard.plain(kept, width), column))
  tables.row_meets_column(all, width, count, known.lost_rows[i], column)
}

pub proof fn fills_exactly(
  known: Equations,
  kept: [Int],
  filled: [Int],
  original: [Int],
  limit: Size,
) {
  require known.is_determined(),
    known.is_real_tile(kept, original, limit),
    known.is_filled(kept, filled)

  spec width = known.layout.block_size()
  spec all = hadamard.plain(original, width)
  claim filled == all

  leftovers = hadamard.wrapped(hadamard.plain(kept, width))
  prove every i, row in known.lost_rows {
    row_of(all, width, row) == known.found_row(leftovers, i)
  } by {
    prove every column in 0..width {
      row_of(all, width, row)[column] == known.found_row(leftovers, i)[column]
    } by {
      item_is_found(known, kept, original, limit, i, column)
    }
  }

  tables.rows_decide_table(filled, all, width, known.layout.packet_count)
}
