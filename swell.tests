import ./blocks
import ./model { Model, noise }

fn coefficients_in(bytes: [u8]) -> List<Int> {
  parsed = packet.parse(bytes)
  shape = parsed.header.layout
  var values = List.filled(shape.row_size, 0), rest = parsed.body
  for start in 0..values.size by shape.block_size() {
    size = blocks.unpack(rest, edit values[start..start + shape.block_size()])
    rest = rest[size..]
  }

  values
}

test "packets hold one Hadamard transform of the padded, scrambled record" {
  for (size, packet_count) in [(0, 4), (1, 1), (5, 2), (37, 8), (100, 256), (192, 64), (300, 4)] {
    samples = noise(size, 32, size)
    options = Options { packets: packet_count, record_id: 9 }
    expected = Model(samples, layout_for(size, options), 9)
    packets = encode(samples, options)
    expect packets.size == packet_count
    for number, bytes in packets {
      expect coefficients_in(bytes) == expected.dealt[number].map(at => expected.coefficient(at))
      expect bytes.size <= plan(size, options).max_packet_size
    }

    header = packet.parse(packets[0]).header
    var energy = i128(0)
    for value in expected.centered { energy += i128(value) * value }
    expect header.mean == expected.mean and header.energy() == F64(energy)
  }
}

test "options that make no sense are refused" {
  for packets in [Int.min_value(), -4, 0, 3, 48, 512] {
    expect encode([1], Options { packets }) fails :bad_packet_count
  }

  for spare in [-1, 64, Int.max_value()] { expect encode([1], Options { spare }) fails :bad_spare }
  expect plan(12_582_912).spare == 16
  expect plan(12_582_913) fails :too_many_samples
}

test "a plan counts the padding that rounding up adds" {
  expect plan(3072) == Plan { spare: 16, guaranteed_losses: 3, max_packet_size: 489 }
  expect plan(2048) == Plan { spare: 32, guaranteed_losses: 7, max_packet_size: 489 }
  expect plan(2048, Options { spare: 0 }).spare == 0
}
