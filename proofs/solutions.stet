// That the rank says whether the equations have only one solution.

part of equations

// A row of U. Past the rank, it's a row of the identity.
spec fn upper_row(columns: [List<Residue>], k: Int) -> [Int] {
  opaque

  claim result.size == columns.size
    and every i, item in result { item == upper_item(columns[i], i, k) }

  range_list(0, columns.size).map(i => upper_item(columns[i], i, k))
}

spec fn upper_item(column: [Int], i: Int, k: Int) -> Int {
  if k < i { column.get(k) else 0 } else if k == i { 1 } else { 0 }
}

// U times some values for the lost rows.
spec fn times_upper(columns: [List<Residue>], values: [Int]) -> [Int] {
  opaque

  claim result.size == columns.size
  claim every k, item in result {
    item == plain_dot(upper_row(columns, k), values, columns.size)
  }

  range_list(0, columns.size).map(k => plain_dot(upper_row(columns, k), values, columns.size))
}

spec fn combined_row(multiples: [Int], columns: [List<Residue>], count: Int) -> [Int] {
  opaque

  claim result.size == columns.size
  claim every i, item in result { item == combination(multiples, columns[i], i, count) }

  range_list(0, columns.size).map(i => combination(multiples, columns[i], i, count))
}

// What a row's equation makes of some values for the lost rows.
spec fn Equations.value_of(self, row: u8, values: [Int]) -> Int {
  plain_dot(hadamard.entries(row, @lost_rows), values, @lost_rows.size)
}

proof fn products_associate(multiples: [Int], columns: [List<Residue>], values: [Int], count: Int) {
  require 0 <= count <= multiples.size <= columns.size == values.size
  decreases count

  claim are_congruent(
    plain_dot(combined_row(multiples, columns, count), values, values.size),
    plain_dot(multiples, times_upper(columns, values), count),
  )

  combined = combined_row(multiples, columns, count)
  if count == 0 {
    modular.dot_skips_zeros(combined, values, 0, values.size)
  } else {
    last = count - 1
    products_associate(multiples, columns, values, last)
    earlier = combined_row(multiples, columns, last)

    modular.dot_is_linear(
      combined,
      earlier,
      multiples[last],
      upper_row(columns, last),
      values,
      values.size,
    )
  }
}

proof fn value_by_factors(known: Equations, multiples: [Int], row: u8, values: [Int]) {
  require multiples.size <= values.size == known.lost_rows.size
  require gives(multiples, row, known.lost_rows, known.upper_columns)

  claim are_congruent(
    known.value_of(row, values),
    plain_dot(multiples, times_upper(known.upper_columns, values), multiples.size),
  )

  combined = combined_row(multiples, known.upper_columns, multiples.size)
  modular.congruent_dots(
    combined,
    values,
    hadamard.entries(row, known.lost_rows),
    values,
    values.size,
  )
  products_associate(multiples, known.upper_columns, values, multiples.size)
}

proof fn value_of_step(known: Equations, k: Size, values: [Int]) {
  require k < known.rank(), values.size == known.lost_rows.size

  spec step = known.steps[k]
  spec products = times_upper(known.upper_columns, values)
  claim step.pivot * step.inverse_pivot % prime == 1
  claim are_congruent(
    known.value_of(step.padding_row, values),
    plain_dot(step.lower, products, k) + step.pivot * products[k],
  )

  multiples = step.lower + [step.pivot]
  value_by_factors(known, multiples, step.padding_row, values)
}

// A row of U has zeros, then a one, and then whatever is to the right of the diagonal.
proof fn row_times_values(columns: [List<Residue>], values: [Int], k: Size) {
  require k < values.size == columns.size

  spec row = upper_row(columns, k)
  claim are_congruent(
    times_upper(columns, values)[k],
    values[k] + plain_dot(row[k + 1..], values[k + 1..], values.size - k - 1),
  )

  modular.dot_skips_zeros(row, values, 0, k)
  unfold plain_dot(row, values, k + 1)
}

spec fn Equations.is_solution(self, values: [Int]) -> Bool {
  values.size == @lost_rows.size
    and every step in @steps { are_congruent(@value_of(step.padding_row, values), 0) }
}

proof fn lower_has_no_kernel(known: Equations, values: [Int], count: Size) {
  require known.is_solution(values), count <= known.rank()
  decreases count

  spec products = times_upper(known.upper_columns, values)
  claim every k in 0..count { are_congruent(products[k], 0) }

  if count > 0 {
    step = known.steps[count - 1]
    lower_has_no_kernel(known, values, count - 1)
    value_of_step(known, count - 1, values)
    modular.dot_skips_zeros(step.lower, products, 0, count - 1)
  }
}

proof fn upper_has_no_kernel(columns: [List<Residue>], values: [Int], from: Size) {
  require from <= values.size == columns.size, vanishes(times_upper(columns, values))
  decreases values.size - from

  claim every k in from..values.size { are_congruent(values[k], 0) }

  if from < values.size {
    upper_has_no_kernel(columns, values, from + 1)
    row_times_values(columns, values, from)
    modular.dot_skips_zeros(
      upper_row(columns, from)[from + 1..],
      values[from + 1..],
      0,
      values.size - from - 1,
    )
  }
}

proof fn only_solution_is_zero(known: Equations, values: [Int]) {
  require known.is_determined(), known.is_solution(values)

  claim vanishes(values)

  lower_has_no_kernel(known, values, known.rank())
  upper_has_no_kernel(known.upper_columns, values, 0)
}

spec fn items_at(values: [Int], rows: [u8]) -> [Int] {
  opaque

  claim result.size == rows.size and every i, row in rows { result[i] == (values.get(row) else 0) }

  rows.map(row => values.get(row) else 0)
}

proof fn value_is_transform(known: Equations, change: [Int], row: u8) {
  require change.size == known.layout.packet_count, row < change.size
  require every at, value in change { value == 0 or known.lost_rows.has(u8(at)) }

  claim hadamard.plain(change, 1)[row] == known.value_of(row, items_at(change, known.lost_rows))

  hadamard.sparse_transform(change, known.lost_rows, items_at(change, known.lost_rows), row)
}

// A record is only found to be determined if no other has the same packets.
proof fn nothing_is_hidden(known: Equations, change: [Int]) {
  require known.is_determined(), is_hidden(change, known.lost_rows, known.layout)

  claim vanishes(change)

  values = items_at(change, known.lost_rows)
  prove every step in known.steps {
    are_congruent(known.value_of(step.padding_row, values), 0)
  } by {
    value_is_transform(known, change, step.padding_row)
  }

  only_solution_is_zero(known, values)
}

// The values from `from` on that U turns into `targets`, found from the last one back.
spec fn solved_upper(columns: [List<Residue>], targets: [Int], from: Int) -> [Int] {
  opaque

  decreases columns.size - from
  claim result.size == if from < 0 { 0 } else { max(columns.size - from, 0) }
  claim every value in result { 0 <= value < prime }

  if not (0 <= from < columns.size) { return [] }
  later = solved_upper(columns, targets, from + 1)
  rest =
    (targets.get(from) else 0) - plain_dot(upper_row(columns, from)[from + 1..], later, later.size)
  [rest.floor_mod(prime)] + later
}

proof fn later_values_stay(columns: [List<Residue>], targets: [Int], from: Size) {
  require from <= columns.size
  decreases from

  claim solved_upper(columns, targets, 0)[from..] == solved_upper(columns, targets, from)

  if from > 0 { later_values_stay(columns, targets, from - 1) }
}

proof fn upper_is_solved(columns: [List<Residue>], targets: [Int]) {
  require targets.size == columns.size <= 256

  spec values = solved_upper(columns, targets, 0)
  claim every k, target in targets { are_congruent(times_upper(columns, values)[k], target) } by {
    later_values_stay(columns, targets, k)
    row_times_values(columns, values, k)
  }
}

// Values for the lost rows that end with a one, and that the first `rank()` rows of U turn to
// zeros.
spec fn Equations.free_values(self) -> [Int] {
  solved_upper(@upper_columns, tables.zeros(@lost_rows.size - 1) + [1], 0)
}

spec fn Equations.hidden_change(self) -> [Int] {
  opaque

  claim result.size == @layout.packet_count and every value in result { 0 <= value < prime }
  claim every row, value in result { value == @free_value(u8(row)) }

  range_list(0, @layout.packet_count).map(row => @free_value(u8(row)))
}

spec fn Equations.free_value(self, row: u8) -> Int {
  at = @lost_rows.find(row) else return 0
  @free_values().get(at) else 0
}

proof fn free_values_solve(known: Equations, multiples: [Int], row: u8) {
  require not known.is_determined(), multiples.size <= known.rank(), known.lost_rows.size <= 256
  require gives(multiples, row, known.lost_rows, known.upper_columns)

  claim are_congruent(known.value_of(row, known.free_values()), 0)

  upper_is_solved(known.upper_columns, tables.zeros(known.lost_rows.size - 1) + [1])
  value_by_factors(known, multiples, row, known.free_values())
  modular.dot_skips_zeros(
    multiples,
    times_upper(known.upper_columns, known.free_values()),
    0,
    multiples.size,
  )
}

proof fn losses_are_limited(known: Equations) {
  claim known.lost_rows.size <= known.layout.packet_count

  pigeonhole_in_range(known.lost_rows, row => Int(row), 0, known.layout.packet_count)
}

// A record is only found to be undetermined if some change to it would go unnoticed.
proof fn something_is_hidden(known: Equations) {
  require known.is_complete(), not known.is_determined()

  spec change = known.hidden_change()
  claim is_hidden(change, known.lost_rows, known.layout) and not vanishes(change)

  losses_are_limited(known)
  values = known.free_values()
  prove every i, row in known.lost_rows { change[row] == values[i] }

  prove every step in known.steps {
    are_congruent(known.value_of(step.padding_row, values), 0)
  } by {
    free_values_solve(known, step.lower + [step.pivot], step.padding_row)
  }

  prove every row in known.layout.padding_rows() {
    are_congruent(hadamard.plain(change, 1)[row], 0)
  } by {
    value_is_transform(known, change, row)
  }

  last = known.lost_rows.size - 1
  targets = tables.zeros(last) + [1]
  later_values_stay(known.upper_columns, targets, last)
  unfold solved_upper(known.upper_columns, targets, last)
}

pub proof fn only_rows_matter(a: [u8], b: [u8], layout: Layout) {
  require every row in 0..layout.packet_count { a.has(u8(row)) == b.has(u8(row)) }

  claim are_determined(a, layout) == are_determined(b, layout)
}

proof fn rank_decides(known: Equations, lost_rows: [u8]) {
  require known.is_complete(), is_permutation(known.lost_rows, lost_rows)

  claim known.is_determined() == are_determined(lost_rows, known.layout)

  only_rows_matter(known.lost_rows, lost_rows, known.layout)
  if known.is_determined() {
    prove every change: List<Int> {
      if is_hidden(change, known.lost_rows, known.layout) { vanishes(change) }
    } by {
      nothing_is_hidden(known, change)
    }
  } else {
    something_is_hidden(known)
  }
}

// An undetermined record has lost more than its guarantee, and isn't empty.
pub proof fn guarantee_holds(known: Equations) {
  require known.is_complete(), not known.is_determined()

  spec layout = known.layout
  claim known.lost_rows.size > layout.guaranteed_losses() and layout.data_row_count() > 0

  something_is_hidden(known)
  change = known.hidden_change()
  hadamard.sparse_count(
    change,
    known.lost_rows,
    items_at(change, known.lost_rows),
    known.lost_rows.size,
  )
  hadamard.shows_in_light_row(change)
  row = u8(hadamard.light_row(change))
  prove layout.data_rows().has(row)
}
