// That the packets which `encode` wrote are put back in their places.

part of proved

spec fn are_packets(packets: [List<u8>], samples: [i32], header: packet.Header) -> Bool {
  samples.size == header.layout.sample_count
    and packets.size == header.layout.packet_count
    and every number, bytes in packets { sent.is_packet(bytes, samples, header, u8(number)) }
}

spec fn are_parsed(
  parsed: [packet.Packet],
  received: [List<u8>],
  packets: [List<u8>],
  header: packet.Header,
) -> Bool {
  (every each in parsed {
    each.header == header
      and each.number < packets.size
      and received.has(packets[each.number])
      and each.body == packet.body_of(packets[each.number])
  })
    and every number, bytes in packets {
      if received.has(bytes) {
        any each in parsed { each.number == number }
      }
    }
}

proof fn packet_is_parsed(
  packets: [List<u8>],
  samples: [i32],
  header: packet.Header,
  number: Size,
) {
  require are_packets(packets, samples, header), number < packets.size

  spec bytes = packets[number]
  claim packet.parse(bytes) succeeds
  claim packet.parse(bytes).header == header and packet.parse(bytes).number == number
  claim packet.parse(bytes).body == packet.body_of(bytes)
}

proof fn parsed_as_sent(
  parsed: [packet.Packet],
  received: [List<u8>],
  packets: [List<u8>],
  samples: [i32],
  header: packet.Header,
) {
  require are_packets(packets, samples, header), is_delivery(received, packets)
  require arrivals.undamaged(received) returns _, identical(arrivals.undamaged(received), parsed)

  claim are_parsed(parsed, received, packets, header) and not parsed.is_empty()

  prove every number, bytes in packets {
    packet.parse(bytes) succeeds
      and packet.parse(bytes).header == header
      and packet.parse(bytes).number == number
      and packet.parse(bytes).body == packet.body_of(bytes)
  } by {
    // Taking one packet at a time keeps the search short.
    packet_is_parsed(packets, samples, header, number)
  }
}

proof fn collected_as_sent(
  arrived: arrivals.Arrivals,
  parsed: [packet.Packet],
  received: [List<u8>],
  packets: [List<u8>],
  samples: [i32],
  header: packet.Header,
) {
  require are_packets(packets, samples, header), are_parsed(parsed, received, packets, header)
  require arrivals.collect(parsed) returns found and identical(found, arrived)

  claim arrived.header == header and arrived.agree_with(samples)
  claim every number, bytes in packets {
    (arrived.bodies[number] is none) == not received.has(bytes)
  }

  prove parsed[0].header == header
  prove every number, bytes in packets {
    arrived.bodies[number] == if received.has(bytes) { some(packet.body_of(bytes)) } else { none }
  }
}

proof fn same_losses(
  arrived: arrivals.Arrivals,
  rows: [u8],
  packets: [List<u8>],
  received: [List<u8>],
) {
  require packets.size == arrived.bodies.size, arrived.lack(rows)
  require every number, bytes in packets {
    (arrived.bodies[number] is none) == not received.has(bytes)
  }

  spec shape = arrived.header.layout
  claim arrived.bodies.count(body => body is none) == lost_count(packets, received)
  claim equations.are_determined(rows, shape) == is_determined(packets, received, shape)

  prove every row in shape.sending_order() {
    lost_rows(packets, received, shape).has(row) == rows.has(row)
  }

  equations.only_rows_matter(rows, lost_rows(packets, received, shape), shape)
}

spec fn are_same_packets(a: [packet.Packet], b: [packet.Packet]) -> Bool {
  (every each in a { b.has(each) }) and every each in b { a.has(each) }
}

proof fn collected_alike(a: [packet.Packet], b: [packet.Packet]) {
  require are_same_packets(a, b), arrivals.is_one_record(a)

  claim (arrivals.collect(a) succeeds) == (arrivals.collect(b) succeeds)
  claim if arrivals.collect(a) fails first {
    if arrivals.collect(b) fails second { first == second }
  }

  claim if arrivals.collect(a) returns x {
    if arrivals.collect(b) returns y { identical(x, y) }
  }

  prove a.is_empty() or b.has(a[0])

  if arrivals.collect(a) returns x {
    if arrivals.collect(b) returns y {
      prove x.header == y.header
      prove every i in 0..x.bodies.size { x.bodies[i] == y.bodies[i] }
    }
  }
}

proof fn counted_as_heard(parsed: [packet.Packet], batch: [List<u8>]) {
  require arrivals.undamaged(batch) returns _, identical(arrivals.undamaged(batch), parsed)

  claim every header: Header { strays.count_of(parsed, header) == heard(batch, header) }

  prove every header: Header { strays.count_of(parsed, header) == heard(batch, header) } by {
    unfold strays.count_of(parsed, header)
    count_same(
      range_list(0, 256),
      number => strays.has_number(parsed, header, number),
      number => any bytes in batch { is_from(bytes, header) and bytes[1] == number },
    )
  }
}

proof fn heard_as_sent(
  batch: [List<u8>],
  received: [List<u8>],
  packets: [List<u8>],
  samples: [i32],
  header: Header,
) {
  require are_packets(packets, samples, header)
  require every bytes in received { packets.has(bytes) and batch.has(bytes) }

  claim every bytes in received { is_from(bytes, header) }
  claim heard(batch, header) >= packets.count(bytes => received.has(bytes))

  prove every number, bytes in packets { is_from(bytes, header) and bytes[1] == number }
  prove packets.all_distinct(bytes => number_on(bytes))

  pigeonhole(
    packets.filter(bytes => received.has(bytes)),
    bytes => number_on(bytes),
    numbers_heard(batch, header),
  )
}

proof fn heard_among(batch: [List<u8>], header: Header, others: [List<u8>]) {
  require every bytes in batch { others.has(bytes) or not is_from(bytes, header) }

  claim heard(batch, header) <= others.size

  pigeonhole(numbers_heard(batch, header), number => number, others.map(bytes => number_on(bytes)))
}

spec fn number_on(bytes: [u8]) -> Int { bytes.get(1) else 0 }

spec fn numbers_heard(batch: [List<u8>], header: Header) -> [Int] {
  claim result.size == heard(batch, header) and result.all_distinct(number => number)

  range_list(0, 256)
    .filter(number => any bytes in batch { is_from(bytes, header) and bytes[1] == number })
}
