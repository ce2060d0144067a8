// Records that come back exactly, with no loss or with one that the padding makes up for.

import random
import swell { Options }
import ./helpers/deliveries { pick, shuffled_numbers }
import ./helpers/records { noise }

test "when every packet arrives, the samples come back exactly" (
  samples: List<i32>,
  packet_bits: u8,
  spare: u8,
  record_id: u32,
) {
  packets = 1 << (packet_bits % 9)
  options = Options { packets, spare: Int(spare) % packets, record_id }
  expect swell.decode(swell.encode(samples, options)) == :exact(samples)
}

test "lengths around the edges of rows and blocks come back exactly" {
  for packets in [1, 4, 64] {
    for size in [0, 1, 2, 3, 47, 48, 49, 191, 192, 193, 321, 385, 3072, 3073, 5000] {
      samples = noise(size, 32, size)
      expect swell.decode(swell.encode(samples, Options { packets })) == :exact(samples)
    }
  }
}

test "the most extreme samples come back exactly" {
  low = i32.min_value()
  high = i32.max_value()
  for (usual, rare) in [(low, low), (high, high), (low, high), (high, low)] {
    for period in [2, 500] {
      samples = List.filled_by(500, i => if i % period == 0 { rare } else { usual })
      expect swell.decode(swell.encode(samples)) == :exact(samples)
    }
  }
}

// Eight is well past the guarantee of three. Elimination in fractions finds the same four bursts
// whose equations are dependent.
test "most bursts of eight losses are solved by 16 spare packets" {
  samples = noise(3072, 32, 1)
  packets = swell.encode(samples)
  for start in 0..=56 {
    decoded = swell.decode(packets[..start] + packets[start + 8..])
    expect if start is 5 | 31 | 32 | 47 {
      decoded is :estimate(_)
    } else {
      decoded == :exact(samples)
    }
  }
}

test "a hundred losses are solved, in a record of several blocks" {
  samples = noise(16_300, 32, 1)
  packets = swell.encode(samples, Options { packets: 256, spare: 128 })
  var rng = random.new(1)
  expect swell.decode(pick(packets, shuffled_numbers(256, edit rng)[100..])) == :exact(samples)
}
