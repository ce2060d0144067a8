// Fermat's little theorem for this prime. The powers of 37 don't come back to 1 before the
// (prime - 1)th, so they're all of the nonzero residues, and each of those has that power 1 too.

part of modular

const order = prime - 1

// The factors of `order`.
const factors: List<Int> = [2, 3, 3, 5, 5, 7, 11, 13, 31, 41, 61, 151, 331, 1321]

// The build tests this `where`, by working out the powers.
type Generator { value: Residue }
  where raise(value, order) == 1 and factors.all(factor => has_root_of_order(value, factor))

const checked = Generator { value: 37 }
const generator = checked.value

spec fn power_of(base: Residue, exponent: Int) -> Int {
  opaque

  claim 0 <= result < prime

  if exponent <= 0 { 1 } else { power_of(base, exponent - 1) * base % prime }
}

proof fn product_of_powers(base: Residue, m: Int, n: Int) {
  require m >= 0, n >= 0
  decreases n

  claim power_of(base, m + n) == power_of(base, m) * power_of(base, n) % prime
  claim power_of(base, 0) == 1 and power_of(base, 1) == base

  if n > 0 { product_of_powers(base, m, n - 1) }
}

proof fn power_of_a_power(base: Residue, m: Int, n: Int) {
  require m >= 0, n >= 0
  decreases n

  claim power_of(power_of(base, m), n) == power_of(base, m * n)

  if n > 0 {
    power_of_a_power(base, m, n - 1)
    product_of_powers(base, m * (n - 1), m)
  }
}

proof fn powers_of_one(n: Int) {
  claim power_of(1, n) == 1

  if n > 0 { powers_of_one(n - 1) }
}

proof fn powers_repeat(base: Residue, period: Int, n: Int) {
  require period > 0, n >= 0, power_of(base, period) == 1

  claim power_of(base, n) == power_of(base, n % period)
}

// Whether `factor` is the first power of this root that's 1.
fn has_root_of_order(base: Residue, factor: Int) -> Bool {
  claim never panics
  claim terminates
  claim if result {
    factor > 1 and is_root_of_order(power_of(base, order / factor), factor)
  }

  if not (1 < factor < order) { return false }
  root = raise(base, order / factor)
  for n in 1..factor {
    invariant every k in 1..n { power_of(root, k) != 1 }

    if raise(root, n) == 1 { return false }
  }

  raise(root, factor) == 1
}

spec fn is_root_of_order(root: Residue, factor: Int) -> Bool {
  power_of(root, factor) == 1 and every n in 1..factor { power_of(root, n) != 1 }
}

proof fn is_checked(base: Generator) {
  claim power_of(base.value, order) == 1
  claim every factor in factors {
    is_root_of_order(power_of(base.value, order / factor), factor)
  }
}

proof fn same_factors(a: Int, b: Int, c: Int) {
  require a == b

  claim a * c % prime == b * c % prime
}

// If the generator's nth power is 1, then n has one more of the factors of `order`.
proof fn has_next_factor(n: Int, known: Int, factor: Int) {
  require n >= 0, power_of(generator, n) == 1, factors.has(factor)
  require known > 0, factor > 1, n % known == 0, order % (known * factor) == 0

  claim n % (known * factor) == 0

  is_checked(checked)
  root = power_of(generator, order / factor)
  prove is_root_of_order(root, factor)
  times = n / known
  others = order / (known * factor)
  prove order == known * factor * others and n == known * times
  prove order / factor == known * others
  power_of_a_power(generator, n, others)
  powers_of_one(others)
  power_of_a_power(generator, order / factor, times)
  powers_repeat(root, factor, times)
  prove times % factor == 0
}

proof fn no_shorter_period(n: Int) {
  require 0 < n < order

  claim power_of(generator, n) != 1

  if power_of(generator, n) == 1 {
    has_next_factor(n, 1, 2)
    has_next_factor(n, 2, 3)
    has_next_factor(n, 6, 3)
    has_next_factor(n, 18, 5)
    has_next_factor(n, 90, 5)
    has_next_factor(n, 450, 7)
    has_next_factor(n, 3150, 11)
    has_next_factor(n, 34_650, 13)
    has_next_factor(n, 450_450, 31)
    has_next_factor(n, order / (41 * 61 * 151 * 331 * 1321), 41)
    has_next_factor(n, order / (61 * 151 * 331 * 1321), 61)
    has_next_factor(n, order / (151 * 331 * 1321), 151)
    has_next_factor(n, order / (331 * 1321), 331)
    has_next_factor(n, order / 1321, 1321)
  }
}

proof fn powers_differ(i: Int, j: Int) {
  require 0 <= i <= j < order

  claim power_of(generator, j) != 0
  claim if i < j { power_of(generator, i) != power_of(generator, j) }

  is_checked(checked)
  product_of_powers(generator, j, order - j)
  product_of_powers(generator, i, order - j)
  if i < j and power_of(generator, i) == power_of(generator, j) {
    same_factors(power_of(generator, i), power_of(generator, j), power_of(generator, order - j))
    no_shorter_period(i + order - j)
  }
}

proof fn is_a_power(value: Residue, count: Int) {
  require value != 0, count == order

  claim any n in range_list(0, count) { power_of(generator, n) == value }

  prove every j in 0..count {
    every i in 0..j { power_of(generator, i) != power_of(generator, j) }
  } by {
    powers_differ(i, j)
  }

  pigeonhole_in_range(range_list(0, count), n => power_of(generator, n), 1, prime)
}

proof fn fermat(value: Residue) {
  require value != 0

  claim power_of(value, order) == 1

  is_a_power(value, order)
  is_checked(checked)
  prove every n in 0..order {
    if power_of(generator, n) == value { power_of(value, order) == 1 }
  } by {
    power_of_a_power(generator, n, order)
    power_of_a_power(generator, order, n)
    powers_of_one(n)
  }
}
