// Smooths the longest sea that the default options allow, but for one sample, so
// that the last row has padding too.

import math
import swell

fn main() -> u8 {
  samples = List.filled_by((3 << 22) - 1, i => {
    height = 2e9 * (math.tau * F64(i % 24) / 24.0).sin()
    i32(height.round().to_int() else panic("it fits in 32 bits"))
  })

  :estimate(found) = swell.decode_smooth(swell.encode(samples)[17..]) else {
    Log.line("17 losses were called exact")
    return 1
  }

  squares = math.sum_of_pairs(samples, found.samples, (a, b) => (F64(a) - F64(b)).powi(2))
  error = (squares / F64(samples.size)).sqrt()
  is_good_guess = 0.5 * error <= found.likely_error <= 2.0 * error
  if not (found.is_settled and error < found.plain_error / 100.0 and is_good_guess) {
    Log.line("the error is {error}, from {found.plain_error}, and the guess {found.likely_error}")
    return 1
  }

  0
}
