// That elimination keeps L times U equal to the equations, modulo the prime.

part of equations

spec fn are_factors(
  steps: [Step],
  skipped: [Skipped],
  lost_rows: [u8],
  columns: [List<Residue>],
) -> Bool {
  opaque

  (every step in steps {
    step.pivot * step.inverse_pivot % prime == 1
      and gives(step.lower + [step.pivot], step.padding_row, lost_rows, columns)
  })
    and every each in skipped {
      each.multiples.size <= steps.size
        and gives(each.multiples, each.padding_row, lost_rows, columns)
    }
}

// Whether these multiples of the first rows of U add up to a row's equation.
spec fn gives(multiples: [Int], row: u8, lost_rows: [u8], columns: [List<Residue>]) -> Bool {
  opaque

  columns.size == lost_rows.size and every i, lost_row in lost_rows {
    are_congruent(
      combination(multiples, columns[i], i, multiples.size),
      hadamard.entry(row, lost_row),
    )
  }
}

// The sum of multiples of the first `count` items in column `i` of U.
spec fn combination(multiples: [Int], column: [Int], i: Int, count: Int) -> Int {
  plain_dot(multiples, column, min(count, i)) + if i < count { multiples.get(i) else 0 } else { 0 }
}

spec fn is_eliminated(
  items: [Int],
  row: u8,
  lost_rows: [u8],
  columns: [List<Residue>],
  count: Int,
) -> Bool {
  count <= items.size and items.size == lost_rows.size == columns.size and every i in 0..count {
    are_congruent(
      plain_dot(items, columns[i], columns[i].size) + items[i],
      hadamard.entry(row, lost_rows[i]),
    )
  }
}

proof fn one_more_eliminated(known: Equations, before: [Int], after: [Int], row: u8, at: Size) {
  require at < before.size, is_eliminated(before, row, known.lost_rows, known.upper_columns, at)
  require tables.differ_only_at(before, after, at, 1)

  spec column = known.upper_columns[at]

  require are_congruent(
    plain_dot(before[..column.size], column, column.size) + after[at],
    hadamard.entry(row, known.lost_rows[at]),
  )

  claim is_eliminated(after, row, known.lost_rows, known.upper_columns, at + 1)

  modular.same_dots(before[..column.size], column, after, column, column.size)
}

proof fn skip_keeps_factors(known: Equations, padding_row: u8, items: [Residue]) {
  require is_eliminated(items, padding_row, known.lost_rows, known.upper_columns, items.size)
  require every i in known.rank()..items.size { items[i] == 0 }

  spec multiples = items[..known.rank()]
  spec skipped = known.skipped + [Skipped { padding_row, multiples }]
  claim are_factors(known.steps, skipped, known.lost_rows, known.upper_columns)
}

// Where an item was, before two were swapped.
spec fn origin(i: Int, a: Int, b: Int) -> Int {
  if i == a { b } else if i == b { a } else { i }
}

// Whether these are the lost rows and the columns of U, after a step with this pivot.
spec fn Equations.steps_to(
  self,
  items: [Residue],
  pivot: Int,
  inverse_pivot: Residue,
  lost_rows: [u8],
  columns: [List<Residue>],
) -> Bool {
  rank = @rank()
  rank <= pivot < items.size
    and items.size == lost_rows.size == columns.size == @lost_rows.size
    and every i in 0..items.size {
      lost_rows[i] == @lost_rows[origin(i, rank, pivot)]
        and columns[i]
          == @upper_columns[origin(i, rank, pivot)]
            + if i > rank { [items[origin(i, rank, pivot)] * inverse_pivot % prime] } else { [] }
    }
}

proof fn earlier_row_is_kept(
  known: Equations,
  items: [Residue],
  pivot: Size,
  inverse_pivot: Residue,
  lost_rows: [u8],
  columns: [List<Residue>],
  multiples: [Int],
  row: u8,
) {
  require known.steps_to(items, pivot, inverse_pivot, lost_rows, columns)
  require multiples.size <= known.rank(),
    gives(multiples, row, known.lost_rows, known.upper_columns)

  claim gives(multiples, row, lost_rows, columns)

  prove every i, lost_row in lost_rows {
    are_congruent(
      combination(multiples, columns[i], i, multiples.size),
      hadamard.entry(row, lost_row),
    )
  } by {
    from = origin(i, known.rank(), pivot)
    earlier = known.upper_columns[from]
    modular.same_dots(multiples, columns[i], multiples, earlier, min(multiples.size, i))
  }
}

proof fn step_gives_its_entry(
  known: Equations,
  items: [Residue],
  pivot: Size,
  step: Step,
  lost_rows: [u8],
  columns: [List<Residue>],
  i: Size,
) {
  require known.steps_to(items, pivot, step.inverse_pivot, lost_rows, columns), i < items.size
  require is_eliminated(items, step.padding_row, known.lost_rows, known.upper_columns, items.size)
  require step.lower == items[..known.rank()], step.pivot == items[pivot]
  require step.pivot * step.inverse_pivot % prime == 1

  spec multiples = step.lower + [step.pivot]
  claim are_congruent(
    combination(multiples, columns[i], i, multiples.size),
    hadamard.entry(step.padding_row, lost_rows[i]),
  )

  rank = known.rank()
  from = origin(i, rank, pivot)
  earlier = known.upper_columns[from]
  modular.same_dots(multiples, columns[i], items, earlier, earlier.size)
  if i > rank {
    modular.inverse_cancels(items[from], step.pivot, step.inverse_pivot)
  }
}

proof fn step_keeps_factors(
  known: Equations,
  items: [Residue],
  pivot: Size,
  step: Step,
  lost_rows: [u8],
  columns: [List<Residue>],
) {
  require known.steps_to(items, pivot, step.inverse_pivot, lost_rows, columns)
  require is_eliminated(items, step.padding_row, known.lost_rows, known.upper_columns, items.size)
  require step.lower == items[..known.rank()], step.pivot == items[pivot]
  require step.pivot * step.inverse_pivot % prime == 1

  claim are_factors(known.steps + [step], known.skipped, lost_rows, columns)

  prove every earlier in known.steps {
    gives(earlier.lower + [earlier.pivot], earlier.padding_row, lost_rows, columns)
  } by {
    earlier_row_is_kept(
      known,
      items,
      pivot,
      step.inverse_pivot,
      lost_rows,
      columns,
      earlier.lower + [earlier.pivot],
      earlier.padding_row,
    )
  }

  prove every each in known.skipped {
    gives(each.multiples, each.padding_row, lost_rows, columns)
  } by {
    earlier_row_is_kept(
      known, items, pivot, step.inverse_pivot, lost_rows, columns, each.multiples, each.padding_row,
    )
  }

  multiples = step.lower + [step.pivot]
  prove every i, lost_row in lost_rows {
    are_congruent(
      combination(multiples, columns[i], i, multiples.size),
      hadamard.entry(step.padding_row, lost_row),
    )
  } by {
    step_gives_its_entry(known, items, pivot, step, lost_rows, columns, i)
  }
}
