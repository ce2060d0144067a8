// Helpers that decode packets, and judge the answer.

import math
import swell { DecodeError, Estimate, Options, SmoothEstimate }
import ../../model { Shape }

pub fn plain_estimate(packets: [List<u8>]) -> Estimate {
  :estimate(found) = swell.decode(packets) else panic("too much was lost for an exact record")
  found
}

pub fn smooth_estimate(packets: [List<u8>]) -> SmoothEstimate {
  :estimate(found) =
    swell.decode_smooth(packets) else panic("too much was lost for an exact record")
  found
}

// Returns both estimates, and checks what they have to share.
pub fn both_estimates(packets: [List<u8>]) -> (Estimate, SmoothEstimate) {
  plain = plain_estimate(packets)
  found = smooth_estimate(packets)
  expect found.plain_error == plain.rms_error and found.rms_signal == plain.rms_signal
  expect found.packets_lost == plain.packets_lost and found.samples.size == plain.samples.size
  expect 0.0 <= found.likely_error <= found.error_ceiling
  (plain, found)
}

pub fn expect_settled(found: SmoothEstimate, plain_error: Str, ceiling: Str) {
  expect found.is_settled
  expect found.plain_error.to_fixed(1) == plain_error
  expect found.error_ceiling.to_fixed(1) == ceiling
}

// The likely error has to be within a factor of two of the real one.
pub fn expect_good_guess(found: SmoothEstimate, sent: [i32]) {
  expect 0.5 <= found.likely_error / rms_difference(sent, found.samples) <= 2.0
}

pub fn expect_exact(batch: [List<u8>], samples: [i32], limit: Size = 1 << 24) {
  expect swell.decode(batch, limit) == :exact(samples)
  expect swell.decode_smooth(batch, limit) == :exact(samples)
}

pub fn expect_refused(batch: [List<u8>], reason: DecodeError, limit: Size = 1 << 24) {
  expect (swell.decode(batch, limit) catch e {
    expect e == reason
    none
  }) is none

  expect (swell.decode_smooth(batch, limit) catch e {
    expect e == reason
    none
  }) is none
}

pub fn rms_difference<T: Number>(samples: [i32], others: [T]) -> F64 {
  differences = List.filled_by(samples.size, i => F64(samples[i]) - F64(others[i]))
  (math.dot(differences, differences) / F64(samples.size)).sqrt()
}

// Whether a sample is within a margin of an ideal one, once that's limited to 32 bits.
pub fn is_within(sample: i32, ideal: F64, margin: F64) -> Bool {
  (F64(sample) - ideal.clamp(-2_147_483_648.0, 2_147_483_647.0)).abs() <= margin
}

// The table that the model pads a record to.
pub fn shape_for(size: Size, options: Options) -> Shape {
  Shape.shortest(size, options.packets, options.spare else (options.packets / 4))
}
