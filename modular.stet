// Arithmetic modulo the prime 2^61 - 1. It's exact, its numbers don't grow, and it has room for any
// coefficient, so a solution that's found here is the solution in integers.

pub const prime = (1 << 61) - 1

pub type Residue = Int where 0 <= it < prime

// This many products can be added in an i128 before they have to be reduced.
const batch_size = 16

pub fn from_int(value: Int) -> Residue {
  claim result == value.floor_mod(prime)

  normalize((value & prime) + (value >> 61))
}

// Returns the integer closest to zero that has this residue.
pub fn to_int(residue: Residue) -> Int {
  claim result.floor_mod(prime) == residue and -(1 << 60) < result < 1 << 60

  if residue > prime / 2 { residue - prime } else { residue }
}

pub fn subtract(a: Residue, b: Residue) -> Residue {
  claim result == (a - b).floor_mod(prime)

  normalize(a - b)
}

pub fn multiply(a: Residue, b: Residue) -> Residue {
  claim result == (i128(a) * b) % prime

  reduce(i128(a) * b)
}

// By Fermat's little theorem, this is value^(prime - 2).
pub fn inverse(value: Residue) -> Residue {
  require value != 0

  var power: Residue = 1, square = value
  for bit in 0..61 {
    if ((prime - 2) >> bit) & 1 == 1 { power = multiply(power, square) }
    square = multiply(square, square)
  }

  power
}

pub inline fn dot(a: [Residue], b: [Residue]) -> Residue {
  require a.size == b.size

  var total: Residue = 0
  for start in 0..a.size by batch_size {
    var sum = i128(total)
    for i in start..min(start + batch_size, a.size) { sum += i128(a[i]) * b[i] }
    total = reduce(sum)
  }

  total
}

// 2^61 leaves a remainder of 1, so a number's 61-bit pieces can just be added.
inline fn reduce(value: i128) -> Residue {
  require value >= 0

  claim result == value % prime

  folded = Int(value & prime) + Int((value >> 61) & prime) + Int(value >> 122)
  normalize((folded & prime) + (folded >> 61))
}

inline fn normalize(value: Int) -> Residue {
  require -prime <= value < 2 * prime

  if value < 0 { value + prime } else if value >= prime { value - prime } else { value }
}
