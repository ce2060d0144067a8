import crc
import random
import ./blocks
import ./model { Model, Shape }
import ./tests/helpers/answers { is_within, rms_difference }
import ./tests/helpers/deliveries { forged, pick, shuffled_numbers }
import ./tests/helpers/records { noise }

fn shape_for(size: Size, options: Options) -> Shape {
  Shape.shortest(size, options.packets, options.spare else (options.packets / 4))
}

fn coefficients_in(bytes: [u8]) -> List<Int> {
  parsed = packet.parse(bytes)
  shape = parsed.header.layout
  var values = List.filled(shape.row_size, 0), rest = parsed.body
  for start in 0..values.size by shape.block_size() {
    size = blocks.unpack(rest, edit values[start..start + shape.block_size()])
    rest = rest[size..]
  }

  values
}

test "packets hold one Hadamard transform of the padded, scrambled record" {
  for (size, packet_count) in [(0, 4), (1, 1), (5, 2), (37, 8), (100, 256), (192, 64), (300, 4)] {
    samples = noise(size, 32, size)
    options = Options { packets: packet_count, record_id: 9 }
    expected = Model(samples, shape_for(size, options), 9)
    packets = encode(samples, options)
    expect packets.size == packet_count
    for number, bytes in packets {
      expect coefficients_in(bytes) == expected.dealt[number].map(at => expected.coefficient(at))
      expect bytes.size <= plan(size, options).max_packet_size
    }

    header = packet.parse(packets[0]).header
    var energy = i128(0)
    for value in expected.centered { energy += i128(value) * value }
    expect header.mean == expected.mean and header.energy() == F64(energy)
  }
}

test "options that make no sense are refused" {
  for packets in [Int.min_value(), -4, 0, 3, 48, 512] {
    expect encode([1], Options { packets }) fails :bad_packet_count
  }

  for spare in [-1, 64, Int.max_value()] { expect encode([1], Options { spare }) fails :bad_spare }
  expect plan(12_582_912).spare == 16
  expect plan(12_582_913) fails :too_many_samples
}

test "a plan counts the padding that rounding up adds" {
  expect plan(3072)
    == Plan { spare: 16, guaranteed_losses: 3, max_packet_size: 489, padded_size: 4096 }
  expect plan(2048)
    == Plan { spare: 32, guaranteed_losses: 7, max_packet_size: 489, padded_size: 4096 }
  expect plan(2048, Options { spare: 0 }).spare == 0
}

// Whether a loss is solved depends on which rows are padding, and on which packet has each row.
test "every count of packets and of spare ones has the model's rows" {
  for packet_bits in 0..=8 {
    packets = 1 << packet_bits
    for spare in 0..packets {
      options = Options { packets, spare }
      for size in [packets - spare, 4 * (packets - spare) + 1] {
        expected = shape_for(size, options)
        data_rows = expected.data_rows()
        found = layout_for(size, options)
        expect found.row_size == expected.row_size
        expect found.data_rows().map(row => Int(row)) == data_rows
        expect found.sending_order().map(row => Int(row)) == expected.sending_order()
        expect found.padding_rows().all(row => not data_rows.has(row))
        expect plan(size, options).spare == packets - data_rows.size
      }
    }
  }
}

test "when every packet arrives, the samples come back exactly" (
  samples: List<i32>,
  packet_bits: u8,
  spare: u8,
  record_id: u32,
) {
  packets = 1 << (packet_bits % 9)
  options = Options { packets, spare: Int(spare) % packets, record_id }
  expect decode(encode(samples, options)) == :exact(samples)
}

test "lengths around the edges of rows and blocks come back exactly" {
  for packets in [1, 4, 64] {
    for size in [0, 1, 2, 3, 47, 48, 49, 191, 192, 193, 321, 385, 3072, 3073, 5000] {
      samples = noise(size, 32, size)
      expect decode(encode(samples, Options { packets })) == :exact(samples)
    }
  }
}

test "the most extreme samples come back exactly" {
  low = i32.min_value()
  high = i32.max_value()
  for (usual, rare) in [(low, low), (high, high), (low, high), (high, low)] {
    for period in [2, 500] {
      samples = List.filled_by(500, i => if i % period == 0 { rare } else { usual })
      expect decode(encode(samples)) == :exact(samples)
    }
  }
}

test "a packet says where it belongs" {
  packets = encode(noise(100, 12, 1), Options { packets: 8, record_id: 41 })
  key = inspect(packets[0]).key
  expected = PacketInfo { key, record_id: 41, number: 5, packet_count: 8, sample_count: 100 }
  expect inspect(packets[5]) == expected
  expect inspect(packets[5][1..]) fails :bad_checksum
}

test "there's no record without a packet" {
  expect decode([]) fails :no_packets
  expect decode([[], [1, 2, 3]]) fails :no_packets
}

test "records aren't mixed, even if they have the same id, length, mean and energy" {
  first = encode([1, 2, 3, 4], Options { packets: 4 })
  second = encode([4, 3, 2, 1], Options { packets: 4 })
  expect decode(first + [second[0]]) == :exact([1, 2, 3, 4])
  expect decode([second[0]] + first) == :exact([1, 2, 3, 4])
  expect decode(first[..2] + [second[2]]) == decode(first[..2])
  expect decode(first[..2] + second[2..]) fails :mixed_records
}

test "a packet that's wrong despite its checksum never makes an exact record" {
  packets = encode(noise(100, 20, 1), Options { packets: 8 })
  wrong = forged(packets[0], 30, 0x80)
  expect decode([wrong] + packets[1..]) fails :inconsistent
  expect decode([wrong] + packets) fails :inconsistent
  expect decode(packets + [wrong]) fails :inconsistent
}

fn expect_as_modeled(samples: [i32], options: Options, numbers: [Int]) {
  expected = Model(samples, shape_for(samples.size, options), options.record_id)
  expect_decoded_as(expected, samples, encode(samples, options), numbers)
}

fn expect_decoded_as(expected: Model, samples: [i32], packets: [List<u8>], numbers: [Int]) {
  basis = expected.basis(numbers)
  match decode(pick(packets, numbers)) {
    :exact(decoded) => expect basis.size == samples.size and decoded == samples
    :estimate(found) => {
      expect basis.size < samples.size
      expect found.samples.size == samples.size
      expect found.packets_lost == packets.size - numbers.size

      ideal = expected.estimate(basis)
      for i, sample in found.samples { expect is_within(sample, ideal[i], 0.501) }

      signal = rms_difference(samples, List.filled(samples.size, F64(expected.mean)))
      expect (found.rms_signal - signal).abs() <= 1e-12 * signal

      // The error is found from a difference of squares, so that's where it's accurate.
      error = rms_difference(samples, ideal)
      expect (found.rms_error.powi(2) - error.powi(2)).abs() <= 1e-12 * signal.powi(2)
    }
  }
}

// These lengths leave from 0 to 8 rows of padding, and last rows that are full and partly full.
test "every loss from eight packets is decoded as the model says" {
  size = each(0, 1, 2, 3, 4, 5, 6, 7, 8, 9, 13, 18)
  for mask in 1..256 {
    numbers = [0, 1, 2, 3, 4, 5, 6, 7].filter(i => (mask >> i) & 1 == 1)
    expect_as_modeled(noise(size, 32, mask), Options { packets: 8, spare: 0 }, numbers)
  }
}

test "other losses are decoded as the model says" (seed: u32) {
  var rng = random.new(seed)
  packets = 2 << rng.below(6)
  options = Options { packets, spare: rng.below(packets / 2), record_id: seed }
  samples = noise(rng.below(80), 1 + rng.below(32), seed)

  // Half of the losses are near the most that the padding could make up for.
  needed = packets - plan(samples.size, options).spare
  kept = if rng.chance(0.5) { needed + rng.below(3) } else { rng.below(packets) }
  expect_as_modeled(samples, options, shuffled_numbers(packets, edit rng).first_items(max(kept, 1)))
}

// The format allows rows that are longer than they need to be, though `encode` never makes them.
test "layouts with far more room than samples are decoded as the model says" (seed: u32) {
  var rng = random.new(seed)
  packet_count = 1 << rng.below(3)
  row_size = 1 << rng.below(8)
  sample_count = rng.below(min(packet_count * row_size, 140) + 1)
  samples = noise(sample_count, 1 + rng.below(32), seed)
  version = each(1, 2)
  expect_decoded_as(
    Model(samples, Shape { sample_count, packet_count, row_size }, seed, version),
    samples,
    encoder.encode(samples, Layout { sample_count, packet_count, row_size }, seed, u8(version)),
    shuffled_numbers(packet_count, edit rng)[rng.below(packet_count)..],
  )
}

test "any loss within the guarantee is solved" {
  // Every pattern of loss from 16 packets is tried, against each amount of padding that first
  // guarantees more.
  (spare, guaranteed) = each((1, 1), (5, 3), (11, 7), (15, 15))
  shape = layout_for(16 - spare, Options { packets: 16, spare })
  expect shape.guaranteed_losses() == guaranteed

  all_rows = shape.sending_order()
  for mask in 0..1 << 16 {
    if mask.count_ones() != guaranteed { continue }
    expect Equations(all_rows.filter(row => (mask >> row) & 1 == 1), shape).is_determined()
  }
}

// Eight is well past the guarantee of three. Elimination in fractions finds the same four bursts
// whose equations are dependent.
test "most bursts of eight losses are solved by 16 spare packets" {
  samples = noise(3072, 32, 1)
  packets = encode(samples)
  for start in 0..=56 {
    decoded = decode(packets[..start] + packets[start + 8..])
    expect if start is 5 | 31 | 32 | 47 {
      decoded is :estimate(_)
    } else {
      decoded == :exact(samples)
    }
  }
}

test "a hundred losses are solved, in a record of several blocks" {
  samples = noise(16_300, 32, 1)
  packets = encode(samples, Options { packets: 256, spare: 128 })
  var rng = random.new(1)
  expect decode(pick(packets, shuffled_numbers(256, edit rng)[100..])) == :exact(samples)
}

test "a damaged packet counts as lost" {
  samples = noise(100, 12, 1)
  var packets = encode(samples, Options { packets: 8 })
  packets[2][33] ^= 4
  expect decode(packets) == :exact(samples)
}

test "estimates of several blocks are as the model says" {
  for (size, packets) in [(300, 4), (257, 4), (200, 2)] {
    for kept in 1..packets {
      var rng = random.new(size)
      expect_as_modeled(
        noise(size, 16, kept),
        Options { packets, spare: 0 },
        shuffled_numbers(packets, edit rng)[..kept],
      )
    }
  }
}

// With about as many losses as equations, and many of each, rounding errors are at their worst.
test "estimates from 256 packets are as the model says" {
  kept = each(1, 60, 125, 126, 127, 128)
  var rng = random.new(kept)
  expect_as_modeled(
    noise(128, 32, kept),
    Options { packets: 256 },
    shuffled_numbers(256, edit rng)[..kept],
  )
}

// Rows that are close to one row have nearly dependent equations, which random losses seldom do.
test "the error is as reported when the lost rows are closely related" (seed: u32) {
  var rng = random.new(seed)
  options = Options { packets: 256, spare: rng.below(256), record_id: seed }
  samples = noise(2 * (256 - (options.spare else 0)) - rng.below(2), 24, seed)
  rows = shape_for(samples.size, options).sending_order()
  center = rng.below(256)
  numbers =
    shuffled_numbers(256, edit rng).sorted_by(number => (rows[number] ^ center).count_ones())
  lost = ((options.spare else 0) + rng.below(9) - 4).clamp(0, 255)
  match decode(pick(encode(samples, options), numbers[lost..])) {
    :exact(found) => expect found == samples
    :estimate(found) => {
      error = rms_difference(samples, found.samples)
      expect (found.rms_error - error).abs() <= 0.5 + 1e-6 * found.rms_signal
    }
  }
}

test "order and duplicates change nothing" (seed: u32) {
  var rng = random.new(seed)
  samples = noise(rng.below(300), 16, seed)
  var arrived =
    pick(encode(samples, Options { packets: 16 }), shuffled_numbers(16, edit rng)[rng.below(16)..])
  expected = decode(arrived)

  for _ in 0..rng.below(40) { arrived.push(arrived[rng.below(arrived.size)]) }
  rng.shuffle(edit arrived)
  expect decode(arrived) == expected
}

test "forged packets can't crash the receiver, or make a wrong exact record" (
  changes: List<(u8, u8)>,
  lost: u8,
  in_every_packet: Bool,
) {
  samples = noise(21, 20, 1)
  var packets = encode(samples, Options { packets: 8 })[lost % 8..].map(bytes => bytes)
  for number, edit bytes in packets {
    if number > 0 and not in_every_packet { break }
    for (at, change) in changes.first_items(3) {
      bytes = forged(bytes, at % (bytes.size - 4), change)
    }
  }

  decoded = decode(packets) catch _ { return }
  match decoded {
    :exact(found) => expect found == samples
    :estimate(found) => expect found.rms_error.is_finite()
  }
}

test "the largest coefficients that a packet can hold are refused, at any loss" {
  shape = Layout { sample_count: 12_000, packet_count: 256, row_size: 64 }
  header = packet.Header {
    version: 2,
    layout: shape,
    record_id: 0,
    fingerprint: 0,
    mean: 0,
    energy_bits: 0,
  }

  value = each(-(1 << 56), (1 << 56) - 1)
  packets = List.filled_by(256, number => {
    var bytes = packet.begin(header, u8(number))
    blocks.pack([value; 64], edit bytes)
    packet.seal(edit bytes)
    bytes
  })

  for lost in [0, 5, 255] { expect decode(packets[lost..]) fails :inconsistent }
}

// The hardest losses are rows that differ in only a few bits. One short of a whole such group has
// to be solved, however many packets there are.
test "the guarantee holds for closely related rows" (seed: u32) {
  var rng = random.new(seed)
  packets = 32 << rng.below(4)
  shape = layout_for(1 + rng.below(packets), Options { packets, spare: 0 })
  corner = u8(rng.below(packets))
  lost = shape.sending_order().sorted_by(row => row ^ corner)[..shape.guaranteed_losses()]
  expect Equations(lost, shape).is_determined()
}

// This notices a change that would stop older packets from being read, even if it's made to the
// model too.
test "version 2's bytes haven't changed" {
  samples = List.filled_by(20_000, i => i32(i * i % 1009))
  packets = encode(samples, Options { packets: 256, record_id: 7 })
  expect crc.crc32(0, packets.flat_map(bytes => bytes)) == 3_058_401_492
}
