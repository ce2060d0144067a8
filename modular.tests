const edges: List<Residue> = [0, 1, 2, prime / 2, prime / 2 + 1, prime - 2, prime - 1]

test "a number times its inverse is one" (value: Residue) {
  for each in edges + [value] {
    if each != 0 { expect multiply(each, inverse(each)) == 1 }
  }
}

test "a long dot product of the largest residues doesn't overflow" {
  for size in [0, 1, 16, 17, 256] {
    for value in edges {
      values = List<Residue>.filled(size, value)
      expect dot(values, values) == i128(value) * value % prime * size % prime
    }
  }
}

test "the widest coefficients survive" {
  for value in [-(1 << 56), -1, 0, 1, 1 << 56] { expect to_int(from_int(value)) == value }
}
