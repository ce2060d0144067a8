import ./tests/helpers/deliveries { sealed }

fn sample_header() -> Header {
  Header {
    version: 2,
    layout: Layout { sample_count: 5, packet_count: 4, row_size: 2 },
    record_id: 7,
    fingerprint: 0x0403_0201,
    mean: -2,
    energy_bits: F64(2).bits(),
  }
}

fn unsealed_sample() -> List<u8> {
  var bytes = begin(sample_header(), 3)
  blocks.pack([5, -1], edit bytes)
  bytes
}

fn with_byte(at: Size, value: u8) -> List<u8> {
  var bytes = unsealed_sample()
  bytes[at] = value
  sealed(bytes)
}

test "a packet worked by hand" {
  expect unsealed_sample() == concat([
    [2, 3, 2, 1],
    [5, 0, 0, 0],
    [7, 0, 0, 0],
    [1, 2, 3, 4],
    [254, 255, 255, 255],
    [0, 0, 0, 0, 0, 0, 0, 64],
    [4, 0xf5],
  ])

  var bytes = unsealed_sample()
  seal(edit bytes)
  expect bytes == sealed(unsealed_sample())

  packet = parse(bytes)
  expect packet.header == sample_header() and packet.number == 3 and packet.body == [4, 0xf5]
}

test "a flipped bit or a missing end is noticed" {
  bytes = sealed(unsealed_sample())
  for bit in 0..8 * bytes.size {
    var damaged = copy bytes
    damaged[bit / 8] ^= u8(1) << (bit % 8)
    expect parse(damaged) fails :bad_checksum
  }

  for size in 0..32 { expect parse(bytes[..size]) fails :too_short }
  for size in 32..bytes.size { expect parse(bytes[..size]) fails :bad_checksum }
}

test "a right checksum doesn't excuse impossible contents" {
  for version in [0, 3, 255] {
    expect parse(with_byte(0, u8(version))) fails :unknown_version
  }

  expect parse(with_byte(1, 4)) fails :malformed   // There are only four packets.
  expect parse(with_byte(2, 9)) fails :malformed   // 512 packets
  expect parse(with_byte(3, 23)) fails :malformed  // 2^25 coefficients
  expect parse(with_byte(3, 255)) fails :malformed
  expect parse(with_byte(4, 9)) fails :malformed      // More samples than coefficients
  expect parse(with_byte(27, 0xc0)) fails :malformed  // Negative energy
  expect parse(with_byte(28, 5)) fails :malformed     // The block runs past the end.
  expect parse(sealed(unsealed_sample() + [0])) fails :malformed

  for energy in [F64.nan(), F64.infinity()] {
    var bytes = unsealed_sample()
    bytes.store_le64(20, energy.bits())
    expect parse(sealed(bytes)) fails :malformed
  }
}
