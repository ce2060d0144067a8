// Puts the packets that arrived in their places. The rest of the receiver only sees the result, so
// it can't depend on their order, or on how often each came.

import ./blocks
import ./layout { are_rows }
import ./packet { Header, Packet }
import ./sent
import ./tables { row_of, zeros }

// The body of each packet, by its number, or none if it was lost.
pub type Arrivals { pub readonly header: Header, pub readonly bodies: List<[u8]?> }
  where bodies.size == header.layout.packet_count
  claim every body in @bodies {
    if body is some(bytes) { packet.is_row(bytes, @header.layout) }
  }

pub type DecodeError = no_packets | mixed_records | inconsistent | too_large

DecodeError is Shown {
  fn text(self) -> Text {
    match self {
      :no_packets => "no undamaged packet arrived"
      :mixed_records => "two or more records tie for the most packets"
      :inconsistent => "the packets have the right checksums, but no record would produce them"
      :too_large => "the record has more values with its padding than max_padded_size allows"
    }
  }
}

pub fn undamaged(packets: [List<u8>]) -> List<Packet> {
  claim every bytes in packets {
    if parsed(bytes) is some(found) { result.has(found) }
  }

  claim every found in result {
    any bytes in packets { parsed(bytes) == found }
  }

  packets.filter_map(bytes => parsed(bytes))
}

fn parsed(bytes: [u8]) -> Packet? {
  packet.parse(bytes) catch _ { none }
}

// Takes the packets of one record. Where they disagree, all of them are refused, since keeping the
// first or the last would let their order decide.
pub fn collect(packets: [Packet]) -> Arrivals fails DecodeError {
  proved require is_one_record(packets)

  claim if packets.is_empty() {
    fails :no_packets
  } else if not copies_agree(packets) {
    fails :inconsistent
  } else {
    succeeds
  }

  // Every packet is in its place, and nothing else is.
  claim if succeeds {
    every each in packets {
      result.header == each.header and result.bodies[each.number] == each.body
    }
  }

  claim if succeeds {
    every number, body in result.bodies {
      body is none or any each in packets { each.number == number }
    }
  }

  header = packets.first()?.header else fail :no_packets
  var bodies = List<[u8]?>.filled(header.layout.packet_count, none)
  for each in packets {
    if bodies[each.number] is some(earlier) and earlier != each.body { fail :inconsistent }
    bodies[each.number] = each.body
  }

  Arrivals { header, bodies }
}

pub spec fn is_one_record(packets: [Packet]) -> Bool {
  every a in packets {
    every b in packets { a.header == b.header }
  }
}

spec fn copies_agree(packets: [Packet]) -> Bool {
  every a in packets {
    every b in packets { a.number != b.number or a.body == b.body }
  }
}

// Whether these samples satisfy every equation that arrived.
pub spec fn Arrivals.agree_with(self, samples: [i32]) -> Bool {
  layout = @header.layout
  samples.size == layout.sample_count and every number, row in layout.sending_order() {
    if @bodies[number] is some(body) {
      sent.carries(body, samples, @header, row, layout.block_count())
    }
  }
}

// Whether these are the rows of the transformed table that no packet brought.
pub spec fn Arrivals.lack(self, rows: [u8]) -> Bool {
  every number, row in @header.layout.sending_order() { rows.has(row) == (@bodies[number] is none) }
}

// The rows of the transformed table that no packet brought.
pub fn Arrivals.lost_rows(self) -> List<u8> {
  claim are_rows(result, @bodies.size) and result.size == @bodies.count(body => body is none)
  claim @lack(result)

  var lost = List<u8>()
  for number, row in @header.layout.sending_order() {
    invariant every other, body in @bodies {
      lost.has(@header.layout.sending_order()[other]) == (other < number and body is none)
    }

    if @bodies[number] is none { lost.push(row) }
  }

  lost
}

// Fills a tile with one block of columns, and a row for each packet. Lost rows are zeros. The
// blocks have to be read in order, since `offsets` keeps each packet's place, starting from zero.
pub inline fn Arrivals.read_tile(self, block: Size, edit offsets: [Size], edit tile: [Int]) {
  proved require block < @header.layout.block_count(), @are_offsets(offsets, block)
  proved require tile.size == @bodies.size * @header.layout.block_size()

  claim never panics
  claim @are_offsets(offsets, block + 1) and @is_tile(tile, block)

  width = @header.layout.block_size()
  order = @header.layout.sending_order()
  for number, row in order {
    invariant every other in 0..offsets.size {
      offsets[other] == @offset_of(other, if other < number { block + 1 } else { block })
    }

    invariant every done in 0..number { row_of(tile, width, order[done]) == @run_of(done, block) }

    spec before = tile
    edit run = tile[Int(row) * width..Int(row) * width + width]
    if @bodies[number] is some(body) {
      proof packet.next_block(body, width, @header.layout.block_count(), block)
      offsets[number] += blocks.unpack(body[offsets[number]..], edit run)
    } else {
      run.fill(0)
    }

    prove run == @run_of(number, block)
    proof tables.other_rows_are_kept(before, tile, width, order.size, row)
  }
}

pub spec fn Arrivals.are_offsets(self, offsets: [Size], block: Int) -> Bool {
  offsets.size == @bodies.size
    and every number, offset in offsets { offset == @offset_of(number, block) }
}

pub spec fn Arrivals.is_tile(self, tile: [Int], block: Int) -> Bool {
  every number, row in @header.layout.sending_order() {
    row_of(tile, @header.layout.block_size(), row) == @run_of(number, block)
  }
}

spec fn Arrivals.offset_of(self, number: Int, block: Int) -> Int {
  some(some(body)) = @bodies.get(number) else return 0
  packet.offset_of(body, @header.layout.block_size(), block)
}

pub spec fn Arrivals.run_of(self, number: Int, block: Int) -> [Int] {
  width = @header.layout.block_size()
  some(some(body)) = @bodies.get(number) else return zeros(width)
  packet.run_in(body, width, block)
}
