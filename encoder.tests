// The bytes that the sender writes.

import codec
import ./model { Model }
import ./swell { Options }
import ./tests/helpers/answers { shape_for }
import ./tests/helpers/records { noise, record_w, w_options }

fn coefficients_in(bytes: [u8]) -> List<Int> {
  parsed = packet.parse(bytes)
  shape = parsed.header.layout
  var values = List.filled(shape.row_size, 0), rest = parsed.body
  for start in 0..values.size by shape.block_size() {
    size = blocks.unpack(rest, edit values[start..start + shape.block_size()])
    rest = rest[size..]
  }

  values
}

test "packets hold one Hadamard transform of the padded, scrambled record" {
  for (size, packet_count) in [(0, 4), (1, 1), (5, 2), (37, 8), (100, 256), (192, 64), (300, 4)] {
    samples = noise(size, 32, size)
    options = Options { packets: packet_count, record_id: 9 }
    expected = Model(samples, shape_for(size, options), 9)
    packets = swell.encode(samples, options)
    expect packets.size == packet_count
    for number, bytes in packets {
      expect coefficients_in(bytes) == expected.dealt[number].map(at => expected.coefficient(at))
      expect bytes.size <= swell.plan(size, options).max_packet_size
    }

    header = packet.parse(packets[0]).header
    var energy = i128(0)
    for value in expected.centered { energy += i128(value) * value }
    expect header.mean == expected.mean and header.energy() == F64(energy)
  }
}

// This notices a change that would stop older packets from being read, even if it's made to the
// model too.
test "version 2's bytes haven't changed" {
  samples = List.filled_by(20_000, i => i32(i * i % 1009))
  packets = swell.encode(samples, Options { packets: 256, record_id: 7 })
  expect crc.crc32(0, packets.flat_map(bytes => bytes)) == 3_058_401_492
}

test "a short record's first packet has the bytes that were recorded" {
  expect codec.hex(swell.encode(record_w(), w_options)[0])
    == "020002020d00000007000000b33a70af2600000000000000954851410dfed9e82b693b04d68040fe"
}
