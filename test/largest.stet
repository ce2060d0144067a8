// Sends the longest record that's allowed, with samples at both ends of their range, through each
// kind of decoding.

import random
import swell { Options }

fn main() -> u8 {
  var rng = random.new(1)
  longest =
    List.filled_by(1 << 24, _ => if rng.chance(0.5) { i32.min_value() } else { i32.max_value() })
  if swell.decode(swell.encode(longest, Options { packets: 1 })) != :exact(longest) {
    Log.line("a record with no padding didn't come back")
    return 1
  }

  // One sample short of three quarters, so that the last row has padding too.
  samples = longest[..(3 << 22) - 1]
  packets = swell.encode(samples, Options { packets: 256 })
  if swell.decode(packets[40..]) != :exact(copy samples) {
    Log.line("40 losses weren't solved")
    return 1
  }

  :estimate(found) = swell.decode(packets[100..]) else {
    Log.line("100 losses were called exact")
    return 1
  }

  // Each lost equation costs its share of the energy, and 36 of 192 are lost.
  share = (found.rms_error / found.rms_signal).powi(2)
  if (share - 36.0 / 192.0).abs() > 0.001 or found.samples.size != samples.size {
    Log.line("the estimate lost {share} of the energy")
    return 1
  }

  0
}
