// Compares smooth estimates with the model's, on all kinds of records and losses.

import random
import swell { Options }
import ../model { Model, are_too_few, guessed_error }
import ./helpers/answers { is_within, rms_difference, shape_for }
import ./helpers/deliveries { pick, shuffled_numbers }
import ./helpers/records { noise }

type Kind = noise | wave | ramp | extremes

// Most are so large that a millionth of the signal is the whole margin.
fn Kind.samples(self, size: Size, seed: Int) -> List<i32> {
  var rng = random.new(seed)
  bits = if rng.chance(0.7) { 32 } else { 2 + rng.below(30) }
  height = (1 << (bits - 1)) - 1
  pace = rng.float()
  match self {
    :noise => noise(size, bits, seed)
    :wave => List.filled_by(size, i => {
      i32((F64(height) * (pace * F64(i)).sin()).to_int() else panic("it fits in 32 bits"))
    })
    :ramp => List.filled_by(size, i => i32(height / size * i))
    :extremes => List.filled_by(size, _ => i32(if rng.chance(0.5) { height } else { -height - 1 }))
  }
}

// Returns whether the samples settled.
fn expect_as_modeled(samples: [i32], options: Options, numbers: [Int]) -> Bool {
  packets = swell.encode(samples, options)
  model = Model(samples, shape_for(samples.size, options), options.record_id)
  basis = model.basis(numbers)
  decoded = swell.decode_smooth(pick(packets, numbers))
  :estimate(found) = decoded else {
    expect basis.size == samples.size and decoded == :exact(copy samples)
    return true
  }

  expect basis.size < samples.size and found.samples.size == samples.size
  margin = 0.501 + 1e-6 * found.rms_signal
  error = rms_difference(samples, found.samples)
  expect error - margin <= found.error_ceiling <= 2.0 * found.plain_error
  expect 0.0 <= found.likely_error <= found.error_ceiling
  is_guess = not are_too_few(basis.size, samples.size)
  if not is_guess { expect found.likely_error == found.error_ceiling }
  if not found.is_settled { return false }

  (ideal, moved) = model.smooth_estimate(basis)
  expect (found.error_ceiling - found.plain_error - moved).abs() <= 1e-6 * found.rms_signal
  for i, sample in found.samples { expect is_within(sample, ideal[i], margin) }
  if is_guess {
    guess = guessed_error(ideal, basis.size)
    expected = min(max(guess, found.plain_error - moved), found.plain_error + moved)
    expect (found.likely_error - expected).abs() <= 1e-6 * found.rms_signal
  }

  true
}

// Records this short often leave ties.
test "every loss from eight packets is smoothed as the model says" {
  size = each(0, 1, 2, 3, 4, 5, 6, 7, 8, 9, 13, 18)
  for mask in 1..256 {
    numbers = [0, 1, 2, 3, 4, 5, 6, 7].filter(i => (mask >> i) & 1 == 1)
    samples = Kind.all[mask % 4].samples(size, mask)
    expect expect_as_modeled(samples, Options { packets: 8, spare: 0 }, numbers)
  }
}

test "other losses are smoothed as the model says" (kind: Kind, seed: u32) {
  var rng = random.new(seed)
  packets = 2 << rng.below(6)
  options = Options { packets, spare: rng.below(packets / 2), record_id: seed }
  kept = 1 + rng.below(packets - 1)
  numbers = shuffled_numbers(packets, edit rng)[..kept]
  expect expect_as_modeled(kind.samples(rng.below(80), seed), options, numbers)
}

// A few equations hardly restrain a long curve, so this is where a search could stop too soon.
test "an estimate from very few equations is right if it's said to be settled" (
  kind: Kind,
  seed: u32,
) {
  var rng = random.new(seed)
  packets = 32 << rng.below(4)
  samples = kind.samples(20 + rng.below(min(packets, 160)), seed)
  kept = 1 + rng.below(4)
  numbers = shuffled_numbers(packets, edit rng)[..kept]
  is_settled = expect_as_modeled(samples, Options { packets, spare: 0, record_id: seed }, numbers)

  // More packets get fewer steps, which may not be enough.
  expect is_settled or packets > 64
}

test "records of several blocks are smoothed as the model says" {
  (size, packets, kept) = each((300, 4, 1), (257, 4, 2), (200, 2, 1), (200, 256, 60))
  var rng = random.new(size)
  numbers = shuffled_numbers(packets, edit rng)[..kept]
  expect expect_as_modeled(Kind.wave.samples(size, kept), Options { packets, spare: 0 }, numbers)
}
