// Moves the plain estimate toward the least rough record that agrees with the packets.

import math
import ./estimate { Fit }
import ./freedom { Freedom }
import ./layout { Layout }
import ./least_squares { add_multiple }
import ./roughness

// Errors and distances are root-mean-square, in the samples' own units.
pub data SmoothEstimate {
  samples: List<i32>,

  // The samples are no further than this from those that were sent, with the same allowance for
  // rounding as an Estimate's rms_error. It's plain_error, plus how far smoothing moved them.
  error_ceiling: F64,

  // A guess at the real error, from zero to the ceiling. It's the ceiling if too little arrived to
  // support a guess. README.md gives the rule, and its limits.
  likely_error: F64,

  // False if the work ran out first. The samples are then the best so far, and the rest still
  // holds.
  is_settled: Bool,

  // These are the plain estimate's rms_error, rms_signal and packets_lost.
  plain_error: F64,
  rms_signal: F64,
  packets_lost: Int,
}

pub spec fn are_ordered(plain_error: F64, likely_error: F64, ceiling: F64) -> Bool {
  not plain_error.is_finite()
    or (plain_error <= ceiling <= plain_error + plain_error and 0.0 <= likely_error <= ceiling)
}

pub fn improve(fit: Fit) -> SmoothEstimate {
  claim never panics
  claim result.samples.size == fit.header.layout.sample_count
  claim result.packets_lost == fit.packets_lost
  claim identical((result.plain_error, result.rms_signal), (fit.rms_error, fit.rms_signal))
  claim are_ordered(result.plain_error, result.likely_error, result.error_ceiling)

  // With so few equations, nothing lower than the ceiling is ever given as likely.
  spec equations = result.samples.size - fit.missing_equations
  claim if equations <= 4 or 8 * equations <= result.samples.size {
    identical(result.likely_error, result.error_ceiling)
  }

  var values = fit.centered_samples()
  found = roughness.search(values, Freedom(fit), max_steps(fit.header.layout))

  // The record that was sent is exactly rms_error away, so there's no sense in going further.
  distance = rms(found.change)
  is_near = distance <= fit.rms_error
  add_multiple(edit values, if is_near { 1.0 } else { fit.rms_error / distance }, found.change)
  moved = if is_near { distance } else { fit.rms_error }

  (likely_error, error_ceiling) = errors_after(moved, fit.rms_error, guessed_error(values, fit))
  mean = F64(fit.header.mean)
  SmoothEstimate {
    samples: values.map(value => estimate.nearest_sample(value + mean)),
    error_ceiling,
    likely_error,
    is_settled: found.is_settled,
    plain_error: fit.rms_error,
    rms_signal: fit.rms_signal,
    packets_lost: fit.packets_lost,
  }
}

// Returns the likely error and the ceiling. A move can't change the error by more than its length,
// so a guess is kept within that of the plain error. With no guess, the likely error is the
// ceiling.
fn errors_after(moved: F64, plain_error: F64, guess: F64?) -> (F64, F64) {
  proved require not plain_error.is_finite() or 0.0 <= moved <= plain_error

  claim are_ordered(plain_error, result.0, result.1)

  floor = plain_error - moved
  ceiling = plain_error + moved
  error = guess else return (ceiling, ceiling)

  // The ceiling comes last so that a NaN, which fails every comparison, gets the safe answer.
  likely = if error < floor { floor } else if error <= ceiling { error } else { ceiling }
  (likely, ceiling)
}

// A smooth curve can fit a few equations whatever was sent, and a cubic, which has no fourth
// differences, can fit four. So it takes more than four, and more than an eighth of the samples.
fn can_guess(equations: Int, sample_count: Size) -> Bool {
  equations > 4 and 8 * equations > sample_count
}

// Returns none if too little arrived to support a guess.
//
// Smoothing's error comes from the sent record's fourth differences, which are its roughness's
// slope. A small loss sees the square root of its share of them, and undoes that by moving a sixth
// as far. The last factor, which makes up for larger losses, was fitted to measurements.
fn guessed_error(values: [F64], fit: Fit) -> F64? {
  if not can_guess(values.size - fit.missing_equations, values.size) { return none }

  fourth_differences = List.filled_by(values.size - 4, i => {
    values[i] - 4.0 * values[i + 1] + 6.0 * values[i + 2] - 4.0 * values[i + 3] + values[i + 4]
  })

  missing = F64(fit.missing_equations) / F64(values.size)
  rms(fourth_differences) * missing.sqrt() / 6.0 / (1.0 - missing).powi(2)
}

// The steps that a search needs depend on the share of the equations that's missing, and not on the
// record's length. Past 64 packets, a step's cost for each value grows with their number.
fn max_steps(layout: Layout) -> Size { 4000 * 64 / max(layout.packet_count, 64) }

fn rms(values: [F64]) -> F64 { (math.dot(values, values) / F64(values.size)).sqrt() }
