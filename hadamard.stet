// The fast Walsh-Hadamard transform, in natural order and without scaling, so that applying it
// twice multiplies every value by the transform's length.

part proofs/hadamard, proofs/matrix, proofs/columns, proofs/reed_muller

import ./modular { are_congruent, plain_dot }
import ./tables { column_of, row_of }

// Rows that are no longer than this stay in the first-level cache while they're transformed.
const cached_size = 2048

// Whether the Hadamard matrix has -1, and not 1, at this place.
pub fn is_negative(row: u8, column: u8) -> Bool { (row & column).count_ones() % 2 == 1 }

pub spec fn entry(row: u8, column: u8) -> Int {
  if is_negative(row, column) { -1 } else { 1 }
}

// The transform as Sylvester defined it, in exact arithmetic: the sums of the two halves'
// transforms, and then their differences.
pub spec fn plain(values: [Int], width: Int) -> [Int] {
  opaque

  decreases values.size
  claim result.size == values.size

  if not can_halve(values.size, width) { return values }
  half = values.size / 2
  low = plain(values[..half], width)
  high = plain(values[half..], width)
  range_list(0, values.size).map(i => {
    if i < half { low[i] + high[i] } else { low[i - half] - high[i - half] }
  })
}

spec fn can_halve(size: Int, width: Int) -> Bool { size > max(width, 0) and size % 2 == 0 }

// Whether `size` values make a table that can be transformed.
pub fn is_table(size: Size, width: Size) -> Bool {
  size.is_power_of_two() and width.is_power_of_two() and width <= size
}

// The number that an Int is left with, after arithmetic that wraps.
pub spec fn wrap(value: Int) -> Int { (value + (1 << 63)).floor_mod(1 << 64) - (1 << 63) }

pub spec fn wrapped(values: [Int]) -> [Int] {
  opaque

  claim result.size == values.size and every i in 0..values.size { result[i] == wrap(values[i]) }

  values.map(value => wrap(value))
}

pub spec fn scaled(values: [Int], factor: Int) -> [Int] {
  opaque

  claim result.size == values.size and every i in 0..values.size { result[i] == factor * values[i] }

  values.map(value => factor * value)
}

pub spec fn are_within(values: [Int], limit: Int) -> Bool {
  every i in 0..values.size { -limit <= values[i] <= limit }
}

pub spec fn flipped(values: [Int], signs: u64) -> [Int] {
  opaque

  claim result.size == values.size
  claim every i in 0..values.size {
    result[i] == if has_bit(signs, i) { -values[i] } else { values[i] }
  }

  range_list(0, values.size).map(i => if has_bit(signs, i) { -values[i] } else { values[i] })
}

// Treats the values as a table whose rows have `width` items, and transforms each of its columns.
// With a width of 1, that's the transform of the whole list.
//
// The arithmetic is modulo 2^64. A real record's sums need at most 61 bits, so only forged packets
// can make it wrap.
pub simd fn transform(edit values: [Int], width: Size = 1) {
  require is_table(values.size, width)

  claim never panics
  claim values == wrapped(plain(old values, width))

  proof wrapping_is_plain(values, width)
  butterflies(edit values, width, wrapping_pair)
}

// Transforms each row of a table by itself.
pub fn transform_rows(edit values: [Int], row_count: Size, row_size: Size) {
  proved require values.size == row_count * row_size, row_size.is_power_of_two()

  claim never panics
  claim every row in 0..row_count {
    row_of(values, row_size, row) == wrapped(plain(row_of(old values, row_size, row), 1))
  }

  for row in 0..row_count {
    invariant every done in 0..row {
      row_of(values, row_size, done) == wrapped(plain(row_of(old values, row_size, done), 1))
    }

    invariant every left in row..row_count {
      row_of(values, row_size, left) == row_of(old values, row_size, left)
    }

    spec before = values
    proof tables.row_is_slice(values, row_size, row_count, row)
    transform(edit values[row * row_size..row * row_size + row_size])
    proof tables.other_rows_are_kept(before, values, row_size, row_count, row)
  }
}

pub simd fn transform_floats(edit values: [F64], width: Size = 1) {
  require is_table(values.size, width)

  claim never panics

  butterflies(edit values, width, float_pair)
}

pub fn transform_float_rows(edit values: [F64], row_count: Size, row_size: Size) {
  proved require values.size == row_count * row_size, row_size.is_power_of_two()

  claim never panics

  for row in 0..row_count {
    transform_floats(edit values[row * row_size..row * row_size + row_size])
  }
}

inline fn wrapping_pair(a: Int, b: Int) -> (Int, Int) { (a +% b, a -% b) }

inline fn float_pair(a: F64, b: F64) -> (F64, F64) { (a + b, a - b) }

// Negates each value whose bit is set in `signs`.
pub simd fn flip_signs(edit values: [Int], signs: u64) {
  require values.size <= 64

  claim values == wrapped(flipped(old values, signs))

  for i in 0..values.size { values[i] = flip_sign(values[i], signs, i) }
}

pub inline fn flip_sign(value: Int, signs: u64, bit: Size) -> Int {
  require bit < 64

  claim result == wrap(if has_bit(signs, bit) { -value } else { value })

  mask = Int.wrap(signs <<% (63 - bit)) >> 63
  prove mask == if has_bit(signs, bit) { -1 } else { 0 } by bits
  (value ^ mask) -% mask
}

pub simd fn flip_float_signs(edit values: [F64], signs: u64) {
  require values.size <= 64

  for i in 0..values.size {
    values[i] = if Int.wrap(signs <<% (63 - i)) < 0 { -values[i] } else { values[i] }
  }
}

inline fn butterflies<T: Plain>(edit values: [T], width: Size, pair: fn(T, T) -> (T, T)) {
  proved require is_table(values.size, width)

  claim never panics
  claim identical(values, whole(old values, width, pair))

  // The short strides are done a piece at a time, so that each piece is only fetched once.
  piece_size = max(width, min(values.size, cached_size))
  proof table_divides(values.size, piece_size)
  for start in 0..values.size by piece_size {
    invariant start % piece_size == 0 and start <= values.size

    spec before = values
    transform_piece(edit values[start..start + piece_size], width, pair)
    proof one_more_group(before, values, old values, start, piece_size, width, pair)
  }

  proof finish_groups(values, old values, piece_size, width, pair)
  passes(edit values, piece_size, pair)
}

inline fn transform_piece<T: Plain>(edit piece: [T], width: Size, pair: fn(T, T) -> (T, T)) {
  proved require is_table(piece.size, width)

  claim never panics
  claim identical(piece, whole(old piece, width, pair))

  if width == 1 and piece.size >= 4 {
    neighbors(edit piece, pair)
    proof finish_groups(piece, old piece, 4, 1, pair)
    passes(edit piece, 4, pair)
  } else {
    passes(edit piece, width, pair)
  }
}

// Does the strides 1 and 2, which are too short for a vector loop of their own.
inline fn neighbors<T: Plain>(edit values: [T], pair: fn(T, T) -> (T, T)) {
  proved require values.size % 4 == 0

  claim is_done_to(values, old values, values.size, 4, 1, pair)

  for group in 0..values.size / 4 {
    invariant is_done_to(values, old values, 4 * group, 4, 1, pair)

    spec before = values
    at = 4 * group
    (values[at], values[at + 1], values[at + 2], values[at + 3]) =
      four_point(values[at], values[at + 1], values[at + 2], values[at + 3], pair)
    proof four_runs_are_whole(before[at..at + 4], values[at..at + 4], 1, pair)
  }
}

// Does every stride from `first_stride` up, two in each pass over the values.
inline fn passes<T: Plain>(edit values: [T], first_stride: Size, pair: fn(T, T) -> (T, T)) {
  require first_stride > 0
  proved require is_table(values.size, first_stride)

  claim never panics
  claim identical(values, whole(old values, first_stride, pair))

  var stride = first_stride
  while 4 * stride <= values.size {
    invariant 0 < stride <= values.size and is_table(values.size, stride)

    // What's left to do is the transform of a table with longer rows.
    invariant identical(whole(values, stride, pair), whole(old values, first_stride, pair))

    spec before = values
    proof table_divides(values.size, stride)
    one_pass(edit values, stride, pair)
    proof finish_groups(values, before, 4 * stride, stride, pair)
    stride *= 4
  }

  spec before = values
  if stride < values.size {
    two_runs(edit values[..stride], edit values[stride..], pair)
    proof two_runs_are_whole(before, values, stride, pair)
  }
}

inline fn one_pass<T: Plain>(edit values: [T], stride: Size, pair: fn(T, T) -> (T, T)) {
  require stride > 0
  proved require values.size % (4 * stride) == 0

  claim never panics
  claim is_done_to(values, old values, values.size, 4 * stride, stride, pair)

  for a in 0..values.size by 4 * stride {
    // Each group of four runs becomes its own transform.
    invariant is_done_to(values, old values, a, 4 * stride, stride, pair)

    spec before = values
    proof next_multiple(a, values.size, 4 * stride)
    b = a + stride
    c = b + stride
    d = c + stride
    end = d + stride
    four_runs(edit values[a..b], edit values[b..c], edit values[c..d], edit values[d..end], pair)
    proof four_runs_are_whole(before[a..end], values[a..end], stride, pair)
    proof one_more_group(before, values, old values, a, 4 * stride, stride, pair)
  }
}

inline fn two_runs<T: Plain>(edit a: [T], edit b: [T], pair: fn(T, T) -> (T, T)) {
  require b.size == a.size

  claim every i in 0..a.size { identical((a[i], b[i]), pair((old a)[i], (old b)[i])) }

  for i in 0..a.size { (a[i], b[i]) = pair(a[i], b[i]) }
}

inline fn four_runs<T: Plain>(
  edit a: [T],
  edit b: [T],
  edit c: [T],
  edit d: [T],
  pair: fn(T, T) -> (T, T),
) {
  require b.size == a.size, c.size == a.size, d.size == a.size

  claim every i in 0..a.size {
    identical(
      (a[i], b[i], c[i], d[i]),
      four_point((old a)[i], (old b)[i], (old c)[i], (old d)[i], pair),
    )
  }

  for i in 0..a.size {
    (a[i], b[i], c[i], d[i]) = four_point(a[i], b[i], c[i], d[i], pair)
  }
}

inline fn four_point<T: Plain>(a: T, b: T, c: T, d: T, pair: fn(T, T) -> (T, T)) -> (T, T, T, T) {
  (low_sum, low_difference) = pair(a, b)
  (high_sum, high_difference) = pair(c, d)
  (first, third) = pair(low_sum, high_sum)
  (second, fourth) = pair(low_difference, high_difference)
  (first, second, third, fourth)
}
