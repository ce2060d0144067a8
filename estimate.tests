// Compares what `decode` returns with the model's least-squares estimate, on all kinds of losses.

import random
import ./encoder
import ./model { Model, Shape }
import ./swell { Options }
import ./tests/helpers/answers { is_within, rms_difference, shape_for }
import ./tests/helpers/deliveries { pick, shuffled_numbers }
import ./tests/helpers/records { noise }

fn expect_as_modeled(samples: [i32], options: Options, numbers: [Int]) {
  expected = Model(samples, shape_for(samples.size, options), options.record_id)
  expect_decoded_as(expected, samples, swell.encode(samples, options), numbers)
}

fn expect_decoded_as(expected: Model, samples: [i32], packets: [List<u8>], numbers: [Int]) {
  basis = expected.basis(numbers)
  match swell.decode(pick(packets, numbers)) {
    :exact(decoded) => expect basis.size == samples.size and decoded == samples
    :estimate(found) => {
      expect basis.size < samples.size
      expect found.samples.size == samples.size
      expect found.packets_lost == packets.size - numbers.size

      ideal = expected.estimate(basis)
      for i, sample in found.samples { expect is_within(sample, ideal[i], 0.501) }

      signal = rms_difference(samples, List.filled(samples.size, F64(expected.mean)))
      expect (found.rms_signal - signal).abs() <= 1e-12 * signal

      // The error is found from a difference of squares, so that's where it's accurate.
      error = rms_difference(samples, ideal)
      expect (found.rms_error.powi(2) - error.powi(2)).abs() <= 1e-12 * signal.powi(2)
    }
  }
}

// These lengths leave from 0 to 8 rows of padding, and last rows that are full and partly full.
test "every loss from eight packets is decoded as the model says" {
  size = each(0, 1, 2, 3, 4, 5, 6, 7, 8, 9, 13, 18)
  for mask in 1..256 {
    numbers = [0, 1, 2, 3, 4, 5, 6, 7].filter(i => (mask >> i) & 1 == 1)
    expect_as_modeled(noise(size, 32, mask), Options { packets: 8, spare: 0 }, numbers)
  }
}

test "other losses are decoded as the model says" (seed: u32) {
  var rng = random.new(seed)
  packets = 2 << rng.below(6)
  options = Options { packets, spare: rng.below(packets / 2), record_id: seed }
  samples = noise(rng.below(80), 1 + rng.below(32), seed)

  // Half of the losses are near the most that the padding could make up for.
  needed = packets - swell.plan(samples.size, options).spare
  kept = if rng.chance(0.5) { needed + rng.below(3) } else { rng.below(packets) }
  expect_as_modeled(samples, options, shuffled_numbers(packets, edit rng).first_items(max(kept, 1)))
}

// The format allows rows that are longer than they need to be, though `encode` never makes them.
test "layouts with far more room than samples are decoded as the model says" (seed: u32) {
  var rng = random.new(seed)
  packet_count = 1 << rng.below(3)
  row_size = 1 << rng.below(8)
  sample_count = rng.below(min(packet_count * row_size, 140) + 1)
  samples = noise(sample_count, 1 + rng.below(32), seed)
  version = each(1, 2)
  expect_decoded_as(
    Model(samples, Shape { sample_count, packet_count, row_size }, seed, version),
    samples,
    encoder.encode(
      samples,
      layout.Layout { sample_count, packet_count, row_size },
      seed,
      u8(version),
    ),
    shuffled_numbers(packet_count, edit rng)[rng.below(packet_count)..],
  )
}

test "estimates of several blocks are as the model says" {
  for (size, packets) in [(300, 4), (257, 4), (200, 2)] {
    for kept in 1..packets {
      var rng = random.new(size)
      expect_as_modeled(
        noise(size, 16, kept),
        Options { packets, spare: 0 },
        shuffled_numbers(packets, edit rng)[..kept],
      )
    }
  }
}

// With about as many losses as equations, and many of each, rounding errors are at their worst.
test "estimates from 256 packets are as the model says" {
  kept = each(1, 60, 125, 126, 127, 128)
  var rng = random.new(kept)
  expect_as_modeled(
    noise(128, 32, kept),
    Options { packets: 256 },
    shuffled_numbers(256, edit rng)[..kept],
  )
}

// Rows that are close to one row have nearly dependent equations, which random losses seldom do.
test "the error is as reported when the lost rows are closely related" (seed: u32) {
  var rng = random.new(seed)
  options = Options { packets: 256, spare: rng.below(256), record_id: seed }
  samples = noise(2 * (256 - (options.spare else 0)) - rng.below(2), 24, seed)
  rows = shape_for(samples.size, options).sending_order()
  center = rng.below(256)
  numbers =
    shuffled_numbers(256, edit rng).sorted_by(number => (rows[number] ^ center).count_ones())
  lost = ((options.spare else 0) + rng.below(9) - 4).clamp(0, 255)
  match swell.decode(pick(swell.encode(samples, options), numbers[lost..])) {
    :exact(found) => expect found == samples
    :estimate(found) => {
      error = rms_difference(samples, found.samples)
      expect (found.rms_error - error).abs() <= 0.5 + 1e-6 * found.rms_signal
    }
  }
}
