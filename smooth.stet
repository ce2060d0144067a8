// Moves the plain estimate toward the least rough record that agrees with the packets.

import math
import ./estimate { Fit }
import ./freedom { Freedom }
import ./layout { Layout }
import ./least_squares { add_multiple }
import ./roughness

// Errors and distances are root-mean-square, in the samples' own units.
pub data SmoothEstimate {
  samples: List<i32>,

  // The samples are no further than this from those that were sent, with the same allowance for
  // rounding as an Estimate's rms_error. It's plain_error, plus how far smoothing moved them.
  error_ceiling: F64,

  // False if the work ran out first. The samples are then the best so far, and the rest still
  // holds.
  is_settled: Bool,

  // These are the plain estimate's rms_error, rms_signal and packets_lost.
  plain_error: F64,
  rms_signal: F64,
  packets_lost: Int,
}

pub fn improve(fit: Fit) -> SmoothEstimate {
  claim never panics
  claim result.samples.size == fit.header.layout.sample_count

  var values = fit.centered_samples()
  found = roughness.search(values, Freedom(fit), max_steps(fit.header.layout))

  // The record that was sent is exactly rms_error away, so there's no sense in going further.
  distance = rms(found.change)
  is_too_far = distance > fit.rms_error
  add_multiple(edit values, if is_too_far { fit.rms_error / distance } else { 1.0 }, found.change)
  moved = if is_too_far { fit.rms_error } else { distance }

  mean = F64(fit.header.mean)
  SmoothEstimate {
    samples: values.map(value => estimate.nearest_sample(value + mean)),
    error_ceiling: fit.rms_error + moved,
    is_settled: found.is_settled,
    plain_error: fit.rms_error,
    rms_signal: fit.rms_signal,
    packets_lost: fit.packets_lost,
  }
}

// The steps that a search needs depend on the share of the equations that's missing, and not on the
// record's length. Past 64 packets, a step's cost for each value grows with their number.
fn max_steps(layout: Layout) -> Size { 4000 * 64 / max(layout.packet_count, 64) }

fn rms(values: [F64]) -> F64 { (math.dot(values, values) / F64(values.size)).sqrt() }
