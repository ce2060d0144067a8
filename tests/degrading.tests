// How a record degrades, as a user of the package sees it.

import math
import random
import swell { Estimate }
import ./helpers/answers { plain_estimate, rms_difference }

const size = 3000

// A 12-second swell under a shorter chop, at two samples a second.
fn waves(level: Int) -> List<i32> {
  List.filled_by(size, i => {
    height = 900.0 * (math.tau * F64(i) / 24.0).sin() + 250.0 * (math.tau * F64(i) / 7.3).sin()
    i32(level + (height.round().to_int() else panic("it's small")))
  })
}

test "README.md's example gets the answers that it shows" {
  samples = List.filled_by(3000, i => i32(i % 24 * 50))
  packets = swell.encode(samples, swell.Options { packets: 64, spare: 16, record_id: 1 })
  expect swell.decode(packets[3..]) == :exact(samples)
  expect plain_estimate(packets[20..]).rms_error.round() == 99.0
}

test "each extra loss adds a little error, and the error is as reported" (seed: u32) {
  samples = waves(0)
  var rng = random.new(seed), packets = swell.encode(samples, swell.Options { record_id: seed })
  rng.shuffle(edit packets)

  var previous = 0.0
  for lost in 0..64 {
    match swell.decode(packets[lost..]) {
      :exact(found) => expect found == samples and previous == 0.0
      :estimate(found) => {
        expect (found.rms_error - rms_difference(samples, found.samples)).abs() <= 0.5

        // The samples fill 47 packets, so one loss should cost about a 47th of the energy at most.
        share = (found.rms_error / found.rms_signal).powi(2)
        expect -1e-9 <= share - previous <= 2.5 / 47.0
        previous = share
      }
    }
  }

  expect previous > 0.9
}

test "a burst of losses leaves the same noise in every minute of the record" {
  samples = waves(0)
  packets = swell.encode(samples)
  for lost in [18, 24, 40] {
    for start in 0..=64 - lost by 3 {
      found = plain_estimate(packets[..start] + packets[start + lost..])
      for at in 0..size by 120 {
        local = rms_difference(samples[at..at + 120], found.samples[at..at + 120])
        expect 0.25 * found.rms_error < local < 2.0 * found.rms_error
      }
    }
  }
}

test "one freak wave leaves faint noise everywhere, and no false waves" {
  var samples = List.filled(size, i32(0))
  peak = each(0, 1234, size - 1)
  samples[peak] = 100_000
  found = plain_estimate(swell.encode(samples)[24..])
  expect found.samples[peak] > 60_000

  // This loss passes at most about a fifth of one row to another, times the mean of 64 random
  // signs. At four standard deviations, that's a tenth of the peak.
  others = found.samples[..peak] + found.samples[peak + 1..]
  expect others.all(sample => sample.abs() < 10_000)
  for at in 0..others.size - 120 by 120 {
    expect others[at..at + 120].any(sample => sample.abs() > 100)
  }
}

test "a steady level adds no noise" {
  at_zero = plain_estimate(swell.encode(waves(0))[32..])
  at_depth = plain_estimate(swell.encode(waves(2_000_000_000))[32..])
  expect at_depth.rms_signal == at_zero.rms_signal
  expect at_depth.rms_error < 1.2 * at_zero.rms_error
}

test "a flat record is still called an estimate, if the equations don't determine it" {
  samples = List.filled(size, i32(-7))
  found = plain_estimate(swell.encode(samples)[63..])
  expect found == Estimate { samples, rms_error: 0.0, rms_signal: 0.0, packets_lost: 63 }
}
