// A packet's bytes. Numbers are little-endian, and every packet repeats all that's needed to decode
// its record, since it may be the only one that arrives.
//
//   offset  size
//        0     1  the format's version, which is 1
//        1     1  this packet's number, from 0
//        2     1  log2 of the number of packets
//        3     1  log2 of the number of coefficients in each
//        4     4  the number of samples
//        8     4  the record's id
//       12     4  the fingerprint: a CRC-32C of the samples
//       16     4  the mean of the samples, rounded down
//       20     8  the energy: the sum of the squares of the samples less that mean, as a float
//       28        the coefficients, in blocks of 64 or one shorter block (blocks.stet)
//     last     4  a CRC-32C of all the bytes before it

import crc
import ./blocks
import ./layout { Layout, max_packets, max_padded_size }

const version = 1
const header_size = 28
const checksum_size = 4

// What all the packets of a record have in common.
pub data Header {
  layout: Layout,
  record_id: u32,
  fingerprint: u32,
  mean: i32,
  energy_bits: u64,  // As bits, so that every header is equal to itself.
}

pub data Packet { header: Header, number: u8, body: [u8] } where number < header.layout.packet_count

// Why some bytes aren't a packet.
pub type Damage = too_short | bad_checksum | unknown_version | malformed

Damage is Shown {
  fn text(self) -> Text {
    match self {
      :too_short => "the packet is too short to have a header"
      :bad_checksum => "the packet's checksum is wrong"
      :unknown_version => "the packet is in a format that this version doesn't know"
      :malformed => "the packet's checksum is right, but its contents are impossible"
    }
  }
}

pub fn Header.energy(self) -> F64 { F64.from_bits(@energy_bits) }

// Returns the start of a packet, to which the caller appends its blocks, before calling `seal`.
pub fn begin(header: Header, number: u8) -> List<u8> {
  layout = header.layout
  var bytes: List<u8> = [version, number, log2(layout.packet_count), log2(layout.row_size)]
  bytes.put_le32(u32(layout.sample_count))
  bytes.put_le32(header.record_id)
  bytes.put_le32(header.fingerprint)
  bytes.put_le32(u32.wrap(header.mean))
  bytes.put_le64(header.energy_bits)
  bytes
}

pub fn seal(edit bytes: List<u8>) { bytes.put_le32(crc.crc32c(0, bytes)) }

// The most bytes that a packet of this layout can have, whatever the samples are.
pub fn max_size(layout: Layout) -> Size {
  header_size + layout.block_count() * blocks.max_size(layout.block_size()) + checksum_size
}

pub fn parse(bytes: [u8]) -> Packet fails Damage {
  claim never panics

  // Nothing is believed unless its checksum is right.
  claim if succeeds {
    bytes.size >= 32 and bytes.load_le32(bytes.size - 4) == crc.crc32c(0, bytes[..bytes.size - 4])
  }

  if bytes.size < header_size + checksum_size { fail :too_short }
  end = bytes.size - checksum_size
  if bytes.load_le32(end) != crc.crc32c(0, bytes[..end]) { fail :bad_checksum }
  if bytes[0] != version { fail :unknown_version }

  layout = parse_layout(bytes[2], bytes[3], bytes.load_le32(4)) else fail :malformed
  header = Header {
    layout,
    record_id: bytes.load_le32(8),
    fingerprint: bytes.load_le32(12),
    mean: i32.wrap(bytes.load_le32(16)),
    energy_bits: bytes.load_le64(20),
  }

  number = bytes[1]
  body = bytes[header_size..end]
  if number >= layout.packet_count or not is_whole_row(body, layout) { fail :malformed }
  if not header.energy().is_finite() or header.energy() < 0.0 { fail :malformed }
  Packet { header, number, body }
}

fn parse_layout(packet_bits: u8, row_bits: u8, sample_count: u32) -> Layout? {
  if packet_bits > log2(max_packets) or row_bits > log2(max_padded_size) { return none }
  packet_count = 1 << packet_bits
  row_size = 1 << row_bits
  if not (sample_count <= packet_count * row_size <= max_padded_size) { return none }
  Layout { sample_count, packet_count, row_size }
}

fn is_whole_row(body: [u8], layout: Layout) -> Bool {
  var rest = body
  for _ in 0..layout.block_count() {
    size = blocks.measure(rest, layout.block_size()) else return false
    rest = rest[size..]
  }

  rest.is_empty()
}

fn log2(power_of_two: Size) -> u8 { u8(u64(power_of_two).trailing_zeros()) }
