// The laws of dot products that the solver's proofs need.

part of modular

pub proof fn congruent_products(a: Int, b: Int, factor: Int) {
  require are_congruent(a, b)

  claim are_congruent(a * factor, b * factor)
}

pub proof fn same_dots(a: [Int], b: [Int], c: [Int], d: [Int], count: Int) {
  require count <= a.size, count <= b.size, count <= c.size, count <= d.size
  require every i in 0..count { a[i] == c[i] and b[i] == d[i] }
  decreases count

  claim plain_dot(a, b, count) == plain_dot(c, d, count)

  if count > 0 { same_dots(a, b, c, d, count - 1) }
}

pub proof fn congruent_dots(a: [Int], b: [Int], c: [Int], d: [Int], count: Int) {
  require count <= a.size, count <= b.size, count <= c.size, count <= d.size
  require every i in 0..count { are_congruent(a[i], c[i]) and are_congruent(b[i], d[i]) }
  decreases count

  claim are_congruent(plain_dot(a, b, count), plain_dot(c, d, count))

  if count > 0 {
    last = count - 1
    congruent_dots(a, b, c, d, last)
  }
}

pub proof fn dot_is_linear(
  total: [Int],
  a: [Int],
  factor: Int,
  b: [Int],
  other: [Int],
  count: Int,
) {
  require count <= total.size, count <= a.size, count <= b.size, count <= other.size
  require every i in 0..count { total[i] == a[i] + factor * b[i] }
  decreases count

  claim plain_dot(total, other, count)
    == plain_dot(a, other, count) + factor * plain_dot(b, other, count)
  claim plain_dot(other, total, count)
    == plain_dot(other, a, count) + factor * plain_dot(other, b, count)

  if count > 0 { dot_is_linear(total, a, factor, b, other, count - 1) }
}

// Items with a factor of zero add nothing.
pub proof fn dot_skips_zeros(a: [Int], b: [Int], from: Int, to: Int) {
  require 0 <= from <= to, to <= a.size, to <= b.size
  require every i in from..to { a[i] == 0 or are_congruent(b[i], 0) }
  decreases to

  claim are_congruent(plain_dot(a, b, to), plain_dot(a, b, from))

  if from < to { dot_skips_zeros(a, b, from, to - 1) }
}

pub proof fn dot_splits(a: [Int], b: [Int], at: Int, count: Int) {
  require 0 <= at <= count, count <= a.size, count <= b.size
  decreases count

  claim plain_dot(a, b, count) == plain_dot(a, b, at) + plain_dot(a[at..], b[at..], count - at)

  if at < count { dot_splits(a, b, at, count - 1) }
}

// Multiplying by a number and by its inverse changes nothing.
pub proof fn inverse_cancels(value: Int, number: Residue, its_inverse: Residue) {
  require number * its_inverse % prime == 1

  claim are_congruent(number * (value * its_inverse).floor_mod(prime), value)
  claim if are_congruent(number * value, 0) { are_congruent(value, 0) }
}
