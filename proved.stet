// A law that compares two calls. This file is only here for its proof.

import ./arrivals
import ./swell

// Given the same packets, in any order and with any duplicates, `decode` has the same result or the
// same failure.
pub proof fn order_and_duplicates_are_ignored(a: [List<u8>], b: [List<u8>]) {
  require every bytes in a { b.has(bytes) }
  require every bytes in b { a.has(bytes) }

  claim if swell.decode(a) returns first {
    if swell.decode(b) returns second { identical(first, second) }
  }

  claim if swell.decode(a) fails first {
    if swell.decode(b) fails second { first == second }
  }

  claim if swell.decode(a) fails _ {
    if swell.decode(b) returns _ { false }
  }

  if arrivals.undamaged(a) returns packets_a {
    if arrivals.undamaged(b) returns packets_b {
      prove every each in packets_a { packets_b.has(each) }
      prove every each in packets_b { packets_a.has(each) }
      prove packets_a.is_empty() or packets_b.has(packets_a[0])
      prove packets_b.is_empty() or packets_a.has(packets_b[0])
      if arrivals.collect(packets_a) returns x {
        if arrivals.collect(packets_b) returns y {
          prove x.header == y.header
          prove every i in 0..x.bodies.size { x.bodies[i] == y.bodies[i] }
          prove identical(x, y)
        }
      }
    }
  }
}
