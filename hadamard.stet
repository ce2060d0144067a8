// The fast Walsh-Hadamard transform, in natural order and without scaling, so that applying it
// twice multiplies every value by the transform's length.

// Rows that are no longer than this stay in the first-level cache while they're transformed.
const cached_size = 2048

// Whether the Hadamard matrix has -1, and not 1, at this place.
pub fn is_negative(row: u8, column: u8) -> Bool { (row & column).count_ones() % 2 == 1 }

// Treats the values as a table whose rows have `width` items, and transforms each of its columns.
// With a width of 1, that's the transform of the whole list.
//
// The arithmetic is modulo 2^64. A real record's sums need at most 61 bits, so only forged packets
// can make it wrap.
pub simd fn transform(edit values: [Int], width: Size = 1) {
  butterflies(edit values, width, (a, b) => (a +% b, a -% b))
}

pub simd fn transform_floats(edit values: [F64], width: Size = 1) {
  butterflies(edit values, width, (a, b) => (a + b, a - b))
}

// Negates each value whose bit is set in `signs`.
pub simd fn flip_signs(edit values: [Int], signs: u64) {
  require values.size <= 64

  for i in 0..values.size {
    mask = Int.wrap(signs <<% (63 - i)) >> 63
    values[i] = (values[i] ^ mask) -% mask
  }
}

pub simd fn flip_float_signs(edit values: [F64], signs: u64) {
  require values.size <= 64

  for i in 0..values.size {
    values[i] = if Int.wrap(signs <<% (63 - i)) < 0 { -values[i] } else { values[i] }
  }
}

inline fn butterflies<T: Plain>(edit values: [T], width: Size, pair: fn(T, T) -> (T, T)) {
  require values.size.is_power_of_two(), width.is_power_of_two(), width <= values.size

  // The short strides are done a piece at a time, so that each piece is only fetched once.
  piece_size = max(width, min(values.size, cached_size))
  for start in 0..values.size by piece_size {
    edit piece = values[start..start + piece_size]
    if width == 1 and piece_size >= 4 {
      neighbors(edit piece, pair)
      passes(edit piece, 4, pair)
    } else {
      passes(edit piece, width, pair)
    }
  }

  passes(edit values, piece_size, pair)
}

// Does the strides 1 and 2, which are too short for a vector loop of their own.
inline fn neighbors<T: Plain>(edit values: [T], pair: fn(T, T) -> (T, T)) {
  for group in 0..values.size / 4 {
    at = 4 * group
    (values[at], values[at + 1], values[at + 2], values[at + 3]) =
      four_point(values[at], values[at + 1], values[at + 2], values[at + 3], pair)
  }
}

// Does every stride from `first_stride` up, two in each pass over the values.
inline fn passes<T: Plain>(edit values: [T], first_stride: Size, pair: fn(T, T) -> (T, T)) {
  require first_stride > 0

  var stride = first_stride
  while 4 * stride <= values.size {
    for a in 0..values.size by 4 * stride {
      b = a + stride
      c = b + stride
      d = c + stride
      four_runs(
        edit values[a..b],
        edit values[b..c],
        edit values[c..d],
        edit values[d..d + stride],
        pair,
      )
    }

    stride *= 4
  }

  if stride < values.size { two_runs(edit values[..stride], edit values[stride..], pair) }
}

inline fn two_runs<T: Plain>(edit a: [T], edit b: [T], pair: fn(T, T) -> (T, T)) {
  require b.size == a.size

  for i in 0..a.size { (a[i], b[i]) = pair(a[i], b[i]) }
}

inline fn four_runs<T: Plain>(
  edit a: [T],
  edit b: [T],
  edit c: [T],
  edit d: [T],
  pair: fn(T, T) -> (T, T),
) {
  require b.size == a.size, c.size == a.size, d.size == a.size

  for i in 0..a.size {
    (a[i], b[i], c[i], d[i]) = four_point(a[i], b[i], c[i], d[i], pair)
  }
}

inline fn four_point<T: Plain>(a: T, b: T, c: T, d: T, pair: fn(T, T) -> (T, T)) -> (T, T, T, T) {
  (low_sum, low_difference) = pair(a, b)
  (high_sum, high_difference) = pair(c, d)
  (first, third) = pair(low_sum, high_sum)
  (second, fourth) = pair(low_difference, high_difference)
  (first, second, third, fourth)
}
