// A packet's bytes. Numbers are little-endian, and every packet repeats all that's needed to decode
// its record, since it may be the only one that arrives.
//
//   offset  size
//        0     1  the format's version, 1 or 2, which says where the samples go (places.stet)
//        1     1  this packet's number, from 0
//        2     1  log2 of the number of packets
//        3     1  log2 of the number of coefficients in each
//        4     4  the number of samples
//        8     4  the record's id
//       12     4  the fingerprint: a CRC-32C of the samples
//       16     4  the mean of the samples, rounded down
//       20     8  the energy: the sum of the squares of the samples less that mean, as a float
//       28        the coefficients, in blocks of 64 or one shorter block (blocks.stet)
//     last     4  a CRC-32C of all the bytes before it

part proofs/packet

import crc
import ./blocks
import ./layout { Layout, max_packets, max_padded_size }

pub type Version = u8 where 1 <= it <= latest_version

pub const latest_version = 2
pub const header_size = 28
const checksum_size = 4

// What all the packets of a record have in common.
pub data Header {
  version: Version,
  layout: Layout,
  record_id: u32,
  fingerprint: u32,
  mean: i32,
  energy_bits: u64,  // As bits, so that every header is equal to itself.
}

pub type Packet { pub readonly header: Header, pub readonly number: u8, pub readonly body: [u8] }
  where number < header.layout.packet_count
  claim is_row(@body, @header.layout)

// Why some bytes aren't a packet.
pub type Damage = too_short | bad_checksum | unknown_version | malformed

Damage is Shown {
  fn text(self) -> Text {
    match self {
      :too_short => "the packet is too short to have a header"
      :bad_checksum => "the packet's checksum is wrong"
      :unknown_version => "the packet is in a format that this version doesn't know"
      :malformed => "the packet's checksum is right, but its contents are impossible"
    }
  }
}

pub fn Header.energy(self) -> F64 { F64.from_bits(@energy_bits) }

// Where the format's pseudo-random choices start from. It depends on the record's contents, so no
// shape of wave is always unlucky.
pub fn Header.seed(self) -> u64 { (u64(@record_id) << 32) | u64(@fingerprint) }

// Whether these bytes are the packet with this header and number, as the format above has it.
pub spec fn is_packet(bytes: [u8], header: Header, number: u8) -> Bool {
  bytes.size >= header_size + checksum_size
    and starts_with_header(bytes, header, number)
    and number < header.layout.packet_count
    and header.has_possible_energy()
    and is_row(body_of(bytes), header.layout)
    and bytes.load_le32(bytes.size - 4) == crc.crc32c_of(0, bytes[..bytes.size - 4])
}

pub spec fn Header.has_possible_energy(self) -> Bool { @energy().is_finite() and @energy() >= 0.0 }

pub spec fn starts_with_header(bytes: [u8], header: Header, number: u8) -> Bool {
  bytes.size >= header_size
    and bytes[0] == header.version
    and bytes[1] == number
    and bytes[2] <= 8
    and 1 << bytes[2] == header.layout.packet_count
    and bytes[3] <= 24
    and 1 << bytes[3] == header.layout.row_size
    and bytes.load_le32(4) == header.layout.sample_count
    and bytes.load_le32(8) == header.record_id
    and bytes.load_le32(12) == header.fingerprint
    and i32.wrap(bytes.load_le32(16)) == header.mean
    and bytes.load_le64(20) == header.energy_bits
}

pub spec fn body_of(bytes: [u8]) -> [u8] {
  if bytes.size < header_size + checksum_size {
    []
  } else {
    bytes[header_size..bytes.size - checksum_size]
  }
}

pub spec fn is_row(body: [u8], layout: Layout) -> Bool {
  has_blocks(body, layout.block_size(), layout.block_count())
}

// Whether the body is this many whole blocks, and nothing else.
pub spec fn has_blocks(body: [u8], block_size: blocks.Count, count: Int) -> Bool {
  opaque

  offset_of(body, block_size, count) == body.size
    and every block in 0..count { is_block_at(body, block_size, block) }
}

pub spec fn is_block_at(body: [u8], block_size: blocks.Count, block: Int) -> Bool {
  blocks.size_of(body[offset_of(body, block_size, block)..], block_size) > 0
}

pub spec fn offset_of(body: [u8], block_size: blocks.Count, block: Int) -> Int {
  opaque

  decreases block
  claim 0 <= result <= body.size
  claim if block <= 0 { result == 0 }

  if block <= 0 { return 0 }
  earlier = offset_of(body, block_size, block - 1)
  earlier + blocks.size_of(body[earlier..], block_size)
}

// The coefficients in one of a body's blocks.
pub spec fn run_in(body: [u8], block_size: blocks.Count, block: Int) -> [Int] {
  opaque

  claim result.size == block_size

  blocks.values_in(body[offset_of(body, block_size, block)..], block_size)
}

// Returns the start of a packet, to which the caller appends its blocks, before calling `seal`.
pub fn begin(header: Header, number: u8) -> List<u8> {
  claim never panics
  claim result.size == header_size and starts_with_header(result, header, number)

  layout = header.layout
  var bytes: List<u8> = [header.version, number, log2(layout.packet_count), log2(layout.row_size)]
  bytes.put_le32(u32(layout.sample_count))
  bytes.put_le32(header.record_id)
  bytes.put_le32(header.fingerprint)
  bytes.put_le32(u32.wrap(header.mean))
  bytes.put_le64(header.energy_bits)
  bytes
}

pub fn seal(edit bytes: List<u8>) {
  claim bytes.size == old bytes.size + checksum_size and bytes[..old bytes.size] == old bytes
  claim bytes.load_le32(old bytes.size) == crc.crc32c_of(0, old bytes)

  bytes.put_le32(crc.crc32c(0, bytes))
}

// The most bytes that a packet of this layout can have, whatever the samples are.
pub fn max_size(layout: Layout) -> Size {
  claim never panics

  header_size + layout.block_count() * blocks.max_size(layout.block_size()) + checksum_size
}

pub fn parse(bytes: [u8]) -> Packet fails Damage {
  claim never panics

  // Nothing is believed unless its checksum is right.
  claim if succeeds {
    bytes.size >= 32 and bytes.load_le32(bytes.size - 4) == crc.crc32c(0, bytes[..bytes.size - 4])
  }

  // It accepts all that the format allows, and nothing else.
  claim if succeeds {
    is_packet(bytes, result.header, result.number) and result.body == body_of(bytes)
  }

  claim every sent: Header {
    every place: u8 {
      if is_packet(bytes, sent, place) {
        succeeds and result.header == sent and result.number == place
      }
    }
  }

  if bytes.size < header_size + checksum_size { fail :too_short }
  end = bytes.size - checksum_size
  if bytes.load_le32(end) != crc.crc32c(0, bytes[..end]) { fail :bad_checksum }
  version = Version.of(bytes[0]) else fail :unknown_version

  layout = parse_layout(bytes[2], bytes[3], bytes.load_le32(4)) else fail :malformed
  header = Header {
    version,
    layout,
    record_id: bytes.load_le32(8),
    fingerprint: bytes.load_le32(12),
    mean: i32.wrap(bytes.load_le32(16)),
    energy_bits: bytes.load_le64(20),
  }

  number = bytes[1]
  body = bytes[header_size..end]
  if number >= layout.packet_count or not is_whole_row(body, layout) { fail :malformed }
  if not header.energy().is_finite() or header.energy() < 0.0 { fail :malformed }
  Packet { header, number, body }
}

fn parse_layout(packet_bits: u8, row_bits: u8, sample_count: u32) -> Layout? {
  if packet_bits > log2(max_packets) or row_bits > log2(max_padded_size) { return none }
  packet_count = 1 << packet_bits
  row_size = 1 << row_bits
  if not (sample_count <= packet_count * row_size <= max_padded_size) { return none }
  Layout { sample_count, packet_count, row_size }
}

fn is_whole_row(body: [u8], layout: Layout) -> Bool {
  claim result == is_row(body, layout)

  spec block_size = layout.block_size()
  var rest = body
  for block in 0..layout.block_count() {
    invariant rest == body[offset_of(body, block_size, block)..]
    invariant every earlier in 0..block { is_block_at(body, block_size, earlier) }

    size = blocks.measure(rest, layout.block_size()) else return false
    rest = rest[size..]
  }

  rest.is_empty()
}

fn log2(power_of_two: Size) -> u8 { u8(u64(power_of_two).trailing_zeros()) }
