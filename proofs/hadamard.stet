// That the passes make up the whole transform, and that the transform undoes itself.

part of hadamard

// `plain`, for any kind of number and any way to take a sum and a difference.
spec fn whole<T: Plain>(values: [T], width: Int, pair: fn(T, T) -> (T, T)) -> [T] {
  opaque

  decreases values.size
  claim result.size == values.size

  if not can_halve(values.size, width) { return values }
  half = values.size / 2
  joined(whole(values[..half], width, pair), whole(values[half..], width, pair), pair)
}

spec fn joined<T: Plain>(low: [T], high: [T], pair: fn(T, T) -> (T, T)) -> [T] {
  opaque

  require low.size == high.size

  claim result.size == 2 * low.size
  claim every i in 0..low.size { identical(result[i], pair(low[i], high[i]).0) }
  claim every i in low.size..result.size {
    identical(result[i], pair(low[i - low.size], high[i - low.size]).1)
  }

  if low.size == 0 { return [] }
  last = low.size - 1
  (sum, difference) = pair(low[last], high[last])
  rest = joined(low[..last], high[..last], pair)
  rest[..last] + [sum] + rest[last..] + [difference]
}

// Transforms each group of values by itself.
spec fn in_groups<T: Plain>(values: [T], group: Int, width: Int, pair: fn(T, T) -> (T, T)) -> [T] {
  opaque

  decreases values.size
  claim result.size == values.size
  claim if values.size == 0 { identical(result, values) }

  if group <= 0 or values.size < group { return values }
  last = values.size - group
  in_groups(values[..last], group, width, pair) + whole(values[last..], width, pair)
}

// The groups before `end` have been transformed, and the others haven't been touched.
spec fn is_done_to<T: Plain>(
  values: [T],
  original: [T],
  end: Int,
  group: Int,
  width: Int,
  pair: fn(T, T) -> (T, T),
) -> Bool {
  0 <= end <= values.size == original.size
    and identical(values[..end], in_groups(original[..end], group, width, pair))
    and identical(values[end..], original[end..])
}

proof fn table_divides(size: Size, width: Size) {
  require is_table(size, width)

  claim size % width == 0
  claim if width < size { size % 2 == 0 and is_table(size / 2, width) }
  claim if 4 * width <= size { is_table(size, 4 * width) }
  claim if width < size < 4 * width { size == 2 * width }
}

proof fn next_multiple(start: Int, size: Int, step: Int) {
  require step > 0, 0 <= start < size, start % step == 0, size % step == 0

  claim start + step <= size and (start + step) % step == 0 and (size - step) % step == 0
}

proof fn two_runs_are_whole<T: Plain>(
  before: [T],
  after: [T],
  stride: Int,
  pair: fn(T, T) -> (T, T),
) {
  require stride > 0, before.size == 2 * stride, after.size == before.size
  require every i in 0..stride {
    identical((after[i], after[stride + i]), pair(before[i], before[stride + i]))
  }

  claim identical(after, whole(before, stride, pair))
}

spec fn two_stages<T: Plain>(a: T, b: T, c: T, d: T, pair: fn(T, T) -> (T, T)) -> (T, T, T, T) {
  sums = pair(pair(a, b).0, pair(c, d).0)
  differences = pair(pair(a, b).1, pair(c, d).1)
  (sums.0, differences.0, sums.1, differences.1)
}

proof fn four_runs_are_whole<T: Plain>(
  before: [T],
  after: [T],
  stride: Int,
  pair: fn(T, T) -> (T, T),
) {
  require stride > 0, before.size == 4 * stride, after.size == before.size
  require every i in 0..stride {
    identical(
      (after[i], after[stride + i], after[2 * stride + i], after[3 * stride + i]),
      two_stages(
        before[i],
        before[stride + i],
        before[2 * stride + i],
        before[3 * stride + i],
        pair,
      ),
    )
  }

  claim identical(after, whole(before, stride, pair))

  low = joined(before[..stride], before[stride..2 * stride], pair)
  high = joined(before[2 * stride..3 * stride], before[3 * stride..], pair)
  two_runs_are_whole(before[..2 * stride], low, stride, pair)
  two_runs_are_whole(before[2 * stride..], high, stride, pair)
  all = joined(low, high, pair)
  prove every i in 0..stride {
    identical(after[i], all[i])
      and identical(after[stride + i], all[stride + i])
      and identical(after[2 * stride + i], all[2 * stride + i])
      and identical(after[3 * stride + i], all[3 * stride + i])
  }
}

proof fn one_more_group<T: Plain>(
  before: [T],
  after: [T],
  original: [T],
  start: Int,
  group: Int,
  width: Int,
  pair: fn(T, T) -> (T, T),
) {
  require group > 0, is_done_to(before, original, start, group, width, pair)
  require start + group <= after.size == before.size
  require identical(after[..start], before[..start])
  require identical(after[start..start + group], whole(before[start..start + group], width, pair))
  require identical(after[start + group..], before[start + group..])

  claim is_done_to(after, original, start + group, group, width, pair)
}

proof fn groups_split<T: Plain>(
  values: [T],
  at: Int,
  group: Int,
  width: Int,
  pair: fn(T, T) -> (T, T),
) {
  require group > 0, 0 <= at <= values.size, (values.size - at) % group == 0
  decreases values.size

  claim identical(
    in_groups(values, group, width, pair),
    in_groups(values[..at], group, width, pair) + in_groups(values[at..], group, width, pair),
  )

  if at < values.size {
    groups_split(values[..values.size - group], at, group, width, pair)
  }
}

// Once each group is transformed, it only remains to treat the groups as rows.
proof fn groups_then_rows<T: Plain>(
  values: [T],
  group: Size,
  width: Size,
  pair: fn(T, T) -> (T, T),
) {
  require values.size <= 1 << 56, is_table(values.size, group), width <= group
  decreases values.size

  claim identical(
    whole(in_groups(values, group, width, pair), group, pair),
    whole(values, width, pair),
  )

  if values.size > group {
    half = values.size / 2
    table_divides(values.size, group)
    groups_split(values, half, group, width, pair)
    groups_then_rows(values[..half], group, width, pair)
    groups_then_rows(values[half..], group, width, pair)
  }
}

proof fn finish_groups<T: Plain>(
  values: [T],
  original: [T],
  group: Size,
  width: Size,
  pair: fn(T, T) -> (T, T),
) {
  require values.size <= 1 << 56, is_table(values.size, group), width <= group
  require is_done_to(values, original, values.size, group, width, pair)

  claim identical(whole(values, group, pair), whole(original, width, pair))

  groups_then_rows(original, group, width, pair)
}

proof fn wrapping_is_plain(values: [Int], width: Int) {
  require every value in values { Int.min_value() <= value <= Int.max_value() }
  decreases values.size

  claim whole(values, width, wrapping_pair) == wrapped(plain(values, width))

  unfold whole(values, width, wrapping_pair)
  if can_halve(values.size, width) {
    half = values.size / 2
    wrapping_is_plain(values[..half], width)
    wrapping_is_plain(values[half..], width)
  }
}

pub proof fn is_linear(total: [Int], a: [Int], m: Int, b: [Int], n: Int, width: Int) {
  require a.size == total.size, b.size == total.size
  require every i in 0..total.size { total[i] == m * a[i] + n * b[i] }
  decreases total.size

  claim every i in 0..total.size {
    plain(total, width)[i] == m * plain(a, width)[i] + n * plain(b, width)[i]
  }

  if can_halve(total.size, width) {
    half = total.size / 2
    is_linear(total[..half], a[..half], m, b[..half], n, width)
    is_linear(total[half..], a[half..], m, b[half..], n, width)
  }
}

pub proof fn keeps_scale(values: [Int], factor: Int, width: Int) {
  claim plain(scaled(values, factor), width) == scaled(plain(values, width), factor)

  is_linear(scaled(values, factor), values, factor, values, 0, width)
}

// Transforming a table twice multiplies it by its number of rows.
pub proof fn undoes_itself(values: [Int], rows: Int, width: Size) {
  require values.size <= 1 << 56, is_table(values.size, width), values.size == rows * width
  decreases values.size

  claim plain(plain(values, width), width) == scaled(values, rows)

  once = plain(values, width)
  unfold plain(values, width)
  if width < values.size {
    half = values.size / 2
    halves(values.size, rows, width)
    low = plain(values[..half], width)
    high = plain(values[half..], width)
    undoes_itself(values[..half], rows / 2, width)
    undoes_itself(values[half..], rows / 2, width)
    is_linear(once[..half], low, 1, high, 1, width)
    is_linear(once[half..], low, 1, high, -1, width)
    prove every i in 0..half { plain(once, width)[i] == 2 * (rows / 2) * values[i] }
    prove every i in half..values.size { plain(once, width)[i] == 2 * (rows / 2) * values[i] }
  }
}

proof fn halves(size: Size, rows: Int, width: Size) {
  require is_table(size, width), size == rows * width, width < size

  claim can_halve(size, width) and is_table(size / 2, width)
  claim rows == 2 * (rows / 2) and size / 2 == rows / 2 * width

  table_divides(size, width)
  prove rows * width == 2 * (size / 2 / width) * width
}

// Each result is a sum of one value from each row.
pub proof fn grows_by_rows(values: [Int], limit: Int, rows: Int, width: Size) {
  require values.size <= 1 << 56, is_table(values.size, width), values.size == rows * width
  require are_within(values, limit)
  decreases values.size

  claim are_within(plain(values, width), rows * limit)

  if width < values.size {
    half = values.size / 2
    halves(values.size, rows, width)
    grows_by_rows(values[..half], limit, rows / 2, width)
    grows_by_rows(values[half..], limit, rows / 2, width)
  }
}

pub proof fn does_not_wrap(values: [Int], limit: Int) {
  require are_within(values, limit), limit < 1 << 63

  claim wrapped(values) == values
}
