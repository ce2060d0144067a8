// Arithmetic modulo the prime 2^61 - 1. It's exact, its numbers don't grow, and it has room for any
// coefficient, so a solution that's found here is the solution in integers.

part proofs/modular, proofs/dot_products

pub const prime = (1 << 61) - 1

pub type Residue = Int where 0 <= it < prime

// This many products can be added in an i128 before they have to be reduced.
const batch_size = 16

pub fn from_int(value: Int) -> Residue {
  claim result == value.floor_mod(prime)

  normalize((value & prime) + (value >> 61))
}

// Returns the integer closest to zero that has this residue.
pub fn to_int(residue: Residue) -> Int {
  claim result.floor_mod(prime) == residue and -(1 << 60) < result < 1 << 60

  if residue > prime / 2 { residue - prime } else { residue }
}

pub fn subtract(a: Residue, b: Residue) -> Residue {
  claim result == (a - b).floor_mod(prime)

  normalize(a - b)
}

pub fn multiply(a: Residue, b: Residue) -> Residue {
  claim result == (i128(a) * b) % prime

  reduce(i128(a) * b)
}

// By Fermat's little theorem, this is value^(prime - 2).
pub fn inverse(value: Residue) -> Residue {
  require value != 0

  claim value * result % prime == 1

  proof fermat(value)
  raise(value, prime - 2)
}

inline fn raise(base: Residue, exponent: Residue) -> Residue {
  claim never panics
  claim terminates
  claim result == power_of(base, exponent)

  var power: Residue = 1, square = base, rest = exponent
  spec var done = 0
  spec var step = 1
  while rest > 0 {
    invariant done >= 0 and step > 0 and done + rest * step == exponent
    invariant power == power_of(base, done) and square == power_of(base, step)

    proof product_of_powers(base, done, step)
    proof product_of_powers(base, step, step)
    if rest % 2 == 1 {
      power = multiply(power, square)
      spec done += step
    }

    square = multiply(square, square)
    rest /= 2
    spec step *= 2
  }

  power
}

// The dot product of the first `count` items, with nothing reduced.
pub spec fn plain_dot(a: [Int], b: [Int], count: Int) -> Int {
  if count <= 0 { return 0 }
  plain_dot(a, b, count - 1) + (a.get(count - 1) else 0) * (b.get(count - 1) else 0)
}

pub spec fn are_congruent(a: Int, b: Int) -> Bool { (a - b).floor_mod(prime) == 0 }

pub inline fn dot(a: [Residue], b: [Residue]) -> Residue {
  require a.size == b.size

  claim never panics
  claim result == plain_dot(a, b, a.size).floor_mod(prime)

  var total: Residue = 0
  for start in 0..a.size by batch_size {
    invariant total == plain_dot(a, b, min(start, a.size)) % prime

    var sum = i128(total)
    for i in start..min(start + batch_size, a.size) {
      invariant 0 <= sum <= prime + (i - start) * (prime * prime)
      invariant sum == total + plain_dot(a, b, i) - plain_dot(a, b, start) and sum >= total

      sum += i128(a[i]) * b[i]
    }

    total = reduce(sum)
  }

  total
}

// 2^61 leaves a remainder of 1, so a number's 61-bit pieces can just be added.
inline fn reduce(value: i128) -> Residue {
  require value >= 0

  claim result == value % prime

  folded = Int(value & prime) + Int((value >> 61) & prime) + Int(value >> 122)
  normalize((folded & prime) + (folded >> 61))
}

inline fn normalize(value: Int) -> Residue {
  require -prime <= value < 2 * prime

  if value < 0 { value + prime } else if value >= prime { value - prime } else { value }
}
