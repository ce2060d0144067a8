import ./blocks
import ./model { Model, noise }

fn coefficients_in(bytes: [u8]) -> List<Int> {
  parsed = packet.parse(bytes)
  shape = parsed.header.layout
  var values = List.filled(shape.row_size, 0), rest = parsed.body
  for start in 0..values.size by shape.block_size() {
    size = blocks.unpack(rest, edit values[start..start + shape.block_size()])
    rest = rest[size..]
  }

  values
}

test "packets hold one Hadamard transform of the padded, scrambled record" {
  for (size, packet_count) in [(0, 4), (1, 1), (5, 2), (37, 8), (100, 256), (192, 64), (300, 4)] {
    samples = noise(size, 32, size)
    options = Options { packets: packet_count, record_id: 9 }
    expected = Model(samples, layout_for(size, options), 9)
    packets = encode(samples, options)
    expect packets.size == packet_count
    for number, bytes in packets {
      expect coefficients_in(bytes) == expected.dealt[number].map(at => expected.coefficient(at))
      expect bytes.size <= plan(size, options).max_packet_size
    }

    header = packet.parse(packets[0]).header
    var energy = i128(0)
    for value in expected.centered { energy += i128(value) * value }
    expect header.mean == expected.mean and header.energy() == F64(energy)
  }
}

test "options that make no sense are refused" {
  for packets in [Int.min_value(), -4, 0, 3, 48, 512] {
    expect encode([1], Options { packets }) fails :bad_packet_count
  }

  for spare in [-1, 64, Int.max_value()] { expect encode([1], Options { spare }) fails :bad_spare }
  expect plan(12_582_912).spare == 16
  expect plan(12_582_913) fails :too_many_samples
}

test "a plan counts the padding that rounding up adds" {
  expect plan(3072) == Plan { spare: 16, guaranteed_losses: 3, max_packet_size: 489 }
  expect plan(2048) == Plan { spare: 32, guaranteed_losses: 7, max_packet_size: 489 }
  expect plan(2048, Options { spare: 0 }).spare == 0
}

test "when every packet arrives, the samples come back exactly" (
  samples: List<i32>,
  packet_bits: u8,
  spare: u8,
  record_id: u32,
) {
  packets = 1 << (packet_bits % 9)
  options = Options { packets, spare: Int(spare) % packets, record_id }
  expect decode(encode(samples, options)) == :exact(samples)
}

test "lengths around the edges of rows and blocks come back exactly" {
  for packets in [1, 4, 64] {
    for size in [0, 1, 2, 3, 47, 48, 49, 191, 192, 193, 321, 385, 3072, 3073, 5000] {
      samples = noise(size, 32, size)
      expect decode(encode(samples, Options { packets })) == :exact(samples)
    }
  }
}

test "the most extreme samples come back exactly" {
  low = i32.min_value()
  high = i32.max_value()
  for (usual, rare) in [(low, low), (high, high), (low, high), (high, low)] {
    for period in [2, 500] {
      samples = List.filled_by(500, i => if i % period == 0 { rare } else { usual })
      expect decode(encode(samples)) == :exact(samples)
    }
  }
}

test "a packet says where it belongs" {
  packets = encode(noise(100, 12, 1), Options { packets: 8, record_id: 41 })
  expected = PacketInfo { record_id: 41, number: 5, packet_count: 8, sample_count: 100 }
  expect inspect(packets[5]) == expected
  expect inspect(packets[5][1..]) fails :bad_checksum
}

test "there's no record without a packet" {
  expect decode([]) fails :no_packets
  expect decode([[], [1, 2, 3]]) fails :no_packets
}

test "records aren't mixed, even if they have the same id, length, mean and energy" {
  first = encode([1, 2, 3, 4], Options { packets: 4 })
  second = encode([4, 3, 2, 1], Options { packets: 4 })
  expect decode(first + [second[0]]) fails :mixed_records
  expect decode([second[0]] + first) fails :mixed_records
}

// Changes a byte, and mends the checksum.
fn forged(bytes: [u8], at: Size, change: u8) -> List<u8> {
  var result_bytes = copy bytes[..bytes.size - 4]
  result_bytes[at] ^= change
  packet.seal(edit result_bytes)
  result_bytes
}

test "a packet that's wrong despite its checksum never makes an exact record" {
  packets = encode(noise(100, 20, 1), Options { packets: 8 })
  wrong = forged(packets[0], 30, 0x80)
  expect decode([wrong] + packets[1..]) fails :inconsistent
  expect decode([wrong] + packets) fails :inconsistent
  expect decode(packets + [wrong]) fails :inconsistent
}
