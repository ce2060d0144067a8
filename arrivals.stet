// Puts the packets that arrived in their places. The rest of the receiver only sees the result, so
// it can't depend on their order, or on how often each came.

import ./blocks
import ./packet { Header, Packet }

// The body of each packet, by its number, or none if it was lost.
pub data Arrivals { header: Header, bodies: List<[u8]?> }
  where bodies.size == header.layout.packet_count

pub type DecodeError = no_packets | mixed_records | inconsistent

DecodeError is Shown {
  fn text(self) -> Text {
    match self {
      :no_packets => "no undamaged packet arrived"
      :mixed_records => "the packets are from more than one record"
      :inconsistent => "the packets have the right checksums, but no record would produce them"
    }
  }
}

pub fn undamaged(packets: [List<u8>]) -> List<Packet> {
  claim every bytes in packets {
    if parsed(bytes) is some(found) { result.has(found) }
  }

  claim every found in result {
    any bytes in packets { parsed(bytes) == found }
  }

  packets.filter_map(bytes => parsed(bytes))
}

fn parsed(bytes: [u8]) -> Packet? {
  packet.parse(bytes) catch _ { none }
}

// Where packets disagree, all of them are refused, since keeping the first or the last would let
// their order decide.
pub fn collect(packets: [Packet]) -> Arrivals fails DecodeError {
  claim if packets.is_empty() {
    fails :no_packets
  } else if not is_one_record(packets) {
    fails :mixed_records
  } else if not copies_agree(packets) {
    fails :inconsistent
  } else {
    succeeds
  }

  // Every packet is in its place, and nothing else is.
  claim if succeeds {
    every each in packets {
      result.header == each.header and result.bodies[each.number] == each.body
    }
  }

  claim if succeeds {
    every number, body in result.bodies {
      body is none or any each in packets { each.number == number }
    }
  }

  header = packets.first()?.header else fail :no_packets
  if packets.any(each => each.header != header) { fail :mixed_records }

  var bodies = List<[u8]?>.filled(header.layout.packet_count, none)
  for each in packets {
    if bodies[each.number] is some(earlier) and earlier != each.body { fail :inconsistent }
    bodies[each.number] = each.body
  }

  Arrivals { header, bodies }
}

spec fn is_one_record(packets: [Packet]) -> Bool {
  every a in packets {
    every b in packets { a.header == b.header }
  }
}

spec fn copies_agree(packets: [Packet]) -> Bool {
  every a in packets {
    every b in packets { a.number != b.number or a.body == b.body }
  }
}

// The rows of the transformed table that no packet brought.
pub fn Arrivals.lost_rows(self) -> List<u8> {
  var lost = List<u8>()
  for number, row in @header.layout.sending_order() {
    if @bodies[number] is none { lost.push(row) }
  }

  lost
}

// Calls `visit` with each block of columns in turn, as a tile that has a row for each packet. Lost
// rows are zeros.
pub inline fn Arrivals.each_tile(self, visit: fn(Size, edit [Int])) {
  layout = @header.layout
  width = layout.block_size()
  sending_order = layout.sending_order()
  var tile = List.filled(layout.packet_count * width, 0), offsets = List.filled(@bodies.size, 0)
  for block in 0..layout.block_count() {
    for number, row in sending_order {
      edit run = tile[Int(row) * width..][..width]
      if @bodies[number] is some(body) {
        offsets[number] += blocks.unpack(body[offsets[number]..], edit run)
      } else {
        run.fill(0)
      }
    }

    visit(block, edit tile)
  }
}
