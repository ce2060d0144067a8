// Packets that arrive damaged, twice, out of order or not at all.

import random
import swell { Options }
import ./helpers/answers { both_estimates, expect_refused }
import ./helpers/deliveries { forged, in_unknown_version, pick, shuffled_numbers }
import ./helpers/records { noise, record_w, w_options }

test "there's no record without a packet" {
  expect swell.decode([]) fails :no_packets
  expect swell.decode([[], [1, 2, 3]]) fails :no_packets
}

test "a damaged packet counts as lost" {
  samples = noise(100, 12, 1)
  var packets = swell.encode(samples, Options { packets: 8 })
  packets[2][33] ^= 4
  expect swell.decode(packets) == :exact(samples)
}

test "a packet in an unknown version counts as lost" {
  packets = swell.encode(record_w(), w_options)
  unknown = in_unknown_version(packets[0])
  expect both_estimates([unknown] + packets[1..]) == both_estimates(packets[1..])
  expect_refused([unknown], :no_packets)
  expect "{swell.DecodeError.no_packets}" == "no undamaged packet arrived"
}

fn damage_to(bytes: [u8]) -> Text? {
  _ = swell.inspect(bytes) catch damage { return "{damage}" }
  none
}

test "inspecting a damaged packet says what's wrong with it" {
  bytes = swell.encode(record_w(), w_options)[0]
  expect damage_to(bytes[..31]) == "the packet is too short to have a header"
  expect damage_to(bytes[..bytes.size - 1]) == "the packet's checksum is wrong"
  expect damage_to(in_unknown_version(bytes))
    == "the packet is in a format that this version doesn't know"

  // This makes its number 4, and there are only four packets.
  expect damage_to(forged(bytes, at: 1, bits: 4))
    == "the packet's checksum is right, but its contents are impossible"
}

test "order and duplicates change nothing" (seed: u32) {
  var rng = random.new(seed)
  samples = noise(rng.below(300), 16, seed)
  var arrived = pick(
    swell.encode(samples, Options { packets: 16 }),
    shuffled_numbers(16, edit rng)[rng.below(16)..],
  )
  expected = swell.decode(arrived)

  for _ in 0..rng.below(40) { arrived.push(arrived[rng.below(arrived.size)]) }
  rng.shuffle(edit arrived)
  expect swell.decode(arrived) == expected
}
