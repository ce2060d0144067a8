// Losses whose equations are so nearly dependent that an estimate's rounding errors matter.

import swell { Options }
import ../model { noise, rms_difference }

// A longer search found these. Each has a bit for each of 256 packets, which is set if it's lost.
const hard_losses: List<(Int, List<u64>)> = [
  (64, [0x44c18028ccc04044, 0x4402411c08040204, 0x2780488a0060182c, 0x80600ab171850442]),
  (128, [0x2fbba31c4ed360ad, 0x89139d7ca5ff6250, 0x43b02c15b33c7f83, 0x3eb2662ad55a5854]),
  (128, [0xeeec3780c11cf08b, 0x3240b17ffbe1ecbc, 0x53eb0d0b33235c48, 0xec32e2023da396df]),
  (128, [0xb9e9244629418d59, 0xb8eba103c23fef08, 0xe5ae7727e15eee44, 0x722d4f65dc070b66]),
]

test "one loss too many gives an estimate, whose error is as reported" {
  (spare, lost) = hard_losses[each(0..hard_losses.size)]
  samples = noise((256 - spare) * 16 - 8, 24, 1)
  var arrived = List<List<u8>>()
  for number, bytes in swell.encode(samples, Options { packets: 256, spare }) {
    if (lost[number / 64] >> (number % 64)) & 1 == 0 { arrived.push(bytes) }
  }

  :estimate(found) = swell.decode(arrived) else panic("more were lost than are spare")
  error = rms_difference(samples, found.samples.map(sample => F64(sample)))
  expect (found.rms_error - error).abs() <= 0.5 + 1e-6 * found.rms_signal
}
