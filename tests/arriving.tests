// Packets that arrive damaged, twice, out of order or not at all.

import random
import swell { Options }
import ./helpers/deliveries { pick, shuffled_numbers }
import ./helpers/records { noise }

test "there's no record without a packet" {
  expect swell.decode([]) fails :no_packets
  expect swell.decode([[], [1, 2, 3]]) fails :no_packets
}

test "a damaged packet counts as lost" {
  samples = noise(100, 12, 1)
  var packets = swell.encode(samples, Options { packets: 8 })
  packets[2][33] ^= 4
  expect swell.decode(packets) == :exact(samples)
}

test "order and duplicates change nothing" (seed: u32) {
  var rng = random.new(seed)
  samples = noise(rng.below(300), 16, seed)
  var arrived = pick(
    swell.encode(samples, Options { packets: 16 }),
    shuffled_numbers(16, edit rng)[rng.below(16)..],
  )
  expected = swell.decode(arrived)

  for _ in 0..rng.below(40) { arrived.push(arrived[rng.below(arrived.size)]) }
  rng.shuffle(edit arrived)
  expect swell.decode(arrived) == expected
}
