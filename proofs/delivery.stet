// That the packets which `encode` wrote are put back in their places.

part of proved

spec fn are_packets(packets: [List<u8>], samples: [i32], header: packet.Header) -> Bool {
  samples.size == header.layout.sample_count
    and packets.size == header.layout.packet_count
    and every number, bytes in packets { sent.is_packet(bytes, samples, header, u8(number)) }
}

spec fn are_parsed(
  parsed: [packet.Packet],
  received: [List<u8>],
  packets: [List<u8>],
  header: packet.Header,
) -> Bool {
  (every each in parsed {
    each.header == header
      and each.number < packets.size
      and received.has(packets[each.number])
      and each.body == packet.body_of(packets[each.number])
  })
    and every number, bytes in packets {
      if received.has(bytes) {
        any each in parsed { each.number == number }
      }
    }
}

proof fn packet_is_parsed(
  packets: [List<u8>],
  samples: [i32],
  header: packet.Header,
  number: Size,
) {
  require are_packets(packets, samples, header), number < packets.size

  spec bytes = packets[number]
  claim packet.parse(bytes) succeeds
  claim packet.parse(bytes).header == header and packet.parse(bytes).number == number
  claim packet.parse(bytes).body == packet.body_of(bytes)
}

proof fn parsed_as_sent(
  parsed: [packet.Packet],
  received: [List<u8>],
  packets: [List<u8>],
  samples: [i32],
  header: packet.Header,
) {
  require are_packets(packets, samples, header), is_delivery(received, packets)
  require arrivals.undamaged(received) returns _, identical(arrivals.undamaged(received), parsed)

  claim are_parsed(parsed, received, packets, header) and not parsed.is_empty()

  prove every number, bytes in packets {
    packet.parse(bytes) succeeds
      and packet.parse(bytes).header == header
      and packet.parse(bytes).number == number
      and packet.parse(bytes).body == packet.body_of(bytes)
  } by {
    // Taking one packet at a time keeps the search short.
    packet_is_parsed(packets, samples, header, number)
  }
}

proof fn collected_as_sent(
  arrived: arrivals.Arrivals,
  parsed: [packet.Packet],
  received: [List<u8>],
  packets: [List<u8>],
  samples: [i32],
  header: packet.Header,
) {
  require are_packets(packets, samples, header), are_parsed(parsed, received, packets, header)
  require arrivals.collect(parsed) returns found and identical(found, arrived)

  claim arrived.header == header and arrived.agree_with(samples)
  claim every number, bytes in packets {
    (arrived.bodies[number] is none) == not received.has(bytes)
  }

  prove parsed[0].header == header
  prove every number, bytes in packets {
    arrived.bodies[number] == if received.has(bytes) { some(packet.body_of(bytes)) } else { none }
  }
}

proof fn same_losses(
  arrived: arrivals.Arrivals,
  rows: [u8],
  packets: [List<u8>],
  received: [List<u8>],
) {
  require packets.size == arrived.bodies.size, arrived.lack(rows)
  require every number, bytes in packets {
    (arrived.bodies[number] is none) == not received.has(bytes)
  }

  spec shape = arrived.header.layout
  claim arrived.bodies.count(body => body is none) == lost_count(packets, received)
  claim equations.are_determined(rows, shape) == is_determined(packets, received, shape)

  prove every row in shape.sending_order() {
    lost_rows(packets, received, shape).has(row) == rows.has(row)
  }

  equations.only_rows_matter(rows, lost_rows(packets, received, shape), shape)
}

// The receiver sees the record that was sent, with just the losses that really happened.
proof fn delivery_is_collected(
  received: [List<u8>],
  packets: [List<u8>],
  samples: [i32],
  header: Header,
) {
  require are_packets(packets, samples, header), is_delivery(received, packets)

  spec shape = header.layout
  spec lost = lost_count(packets, received)
  spec determined = is_determined(packets, received, shape)
  claim if arrivals.undamaged(received) returns parsed {
    arrivals.is_one_record(parsed)
      and (arrivals.collect(parsed) succeeds)
      and if arrivals.collect(parsed) returns arrived {
        arrived.header == header
          and arrived.agree_with(samples)
          and if arrived.lost_rows() returns rows {
            rows.size == lost and equations.are_determined(rows, shape) == determined
          }
      }
  }

  claim if lost <= shape.guaranteed_losses() { determined }
  claim if lost > shape.padding_rows().size { not determined }

  if arrivals.undamaged(received) returns parsed {
    parsed_as_sent(parsed, received, packets, samples, header)
    if arrivals.collect(parsed) returns arrived {
      collected_as_sent(arrived, parsed, received, packets, samples, header)
      if arrived.lost_rows() returns rows {
        same_losses(arrived, rows, packets, received)

        // This is what ties the plan's numbers to the losses, even if the record is too large.
        if equations.Equations(rows, shape) returns known { prove known.layout == shape }
      }
    }
  }
}
