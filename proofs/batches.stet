// That the packets which are kept from a batch only depend on which records were heard most.

part of proved

spec fn are_same_packets(a: [packet.Packet], b: [packet.Packet]) -> Bool {
  (every each in a { b.has(each) }) and every each in b { a.has(each) }
}

spec fn are_collected_alike(a: [packet.Packet], b: [packet.Packet]) -> Bool {
  arrivals.is_one_record(a)
    and arrivals.is_one_record(b)
    and (arrivals.collect(a) succeeds) == (arrivals.collect(b) succeeds)
    and (if arrivals.collect(a) fails first {
      if arrivals.collect(b) fails second { first == second }
    })
    and if arrivals.collect(a) returns x {
      if arrivals.collect(b) returns y { identical(x, y) }
    }
}

proof fn collected_alike(a: [packet.Packet], b: [packet.Packet]) {
  require are_same_packets(a, b), arrivals.is_one_record(a)

  claim are_collected_alike(a, b)

  prove a.is_empty() or b.has(a[0])

  if arrivals.collect(a) returns x {
    if arrivals.collect(b) returns y {
      prove x.header == y.header
      prove every i in 0..x.bodies.size { x.bodies[i] == y.bodies[i] }
    }
  }
}

proof fn counted_as_heard(parsed: [packet.Packet], batch: [List<u8>]) {
  require arrivals.undamaged(batch) returns _, identical(arrivals.undamaged(batch), parsed)

  claim every header: Header { strays.count_of(parsed, header) == heard(batch, header) }

  prove every header: Header { strays.count_of(parsed, header) == heard(batch, header) } by {
    unfold strays.count_of(parsed, header)
    count_same(
      range_list(0, 256),
      number => strays.has_number(parsed, header, number),
      number => any bytes in batch { is_from(bytes, header) and bytes[1] == number },
    )
  }
}

proof fn heard_as_sent(
  batch: [List<u8>],
  received: [List<u8>],
  packets: [List<u8>],
  samples: [i32],
  header: Header,
) {
  require are_packets(packets, samples, header)
  require every bytes in received { packets.has(bytes) and batch.has(bytes) }

  claim every bytes in received { is_from(bytes, header) }
  claim heard(batch, header) >= packets.count(bytes => received.has(bytes))

  prove every number, bytes in packets { is_from(bytes, header) and bytes[1] == number }
  prove packets.all_distinct(bytes => number_on(bytes))

  pigeonhole(
    packets.filter(bytes => received.has(bytes)),
    bytes => number_on(bytes),
    numbers_heard(batch, header),
  )
}

proof fn heard_among(batch: [List<u8>], header: Header, others: [List<u8>]) {
  require every bytes in batch { others.has(bytes) or not is_from(bytes, header) }

  claim heard(batch, header) <= others.size

  pigeonhole(numbers_heard(batch, header), number => number, others.map(bytes => number_on(bytes)))
}

spec fn number_on(bytes: [u8]) -> Int { bytes.get(1) else 0 }

spec fn numbers_heard(batch: [List<u8>], header: Header) -> [Int] {
  claim result.size == heard(batch, header) and result.all_distinct(number => number)

  range_list(0, 256)
    .filter(number => any bytes in batch { is_from(bytes, header) and bytes[1] == number })
}

// Whether two batches are both ties, or else the packets that are kept from them are the same.
spec fn are_kept_alike(a: [List<u8>], b: [List<u8>]) -> Bool {
  if arrivals.undamaged(a) returns parsed_a {
    if arrivals.undamaged(b) returns parsed_b {
      strays.is_tie(parsed_a) == strays.is_tie(parsed_b)
        and if strays.filter_out(parsed_a) returns kept_a {
          if strays.filter_out(parsed_b) returns kept_b { are_collected_alike(kept_a, kept_b) }
        }
    }
  }
}

proof fn same_packets_are_kept(a: [List<u8>], b: [List<u8>]) {
  require every bytes in a { b.has(bytes) }
  require every bytes in b { a.has(bytes) }

  claim are_kept_alike(a, b)

  if arrivals.undamaged(a) returns packets_a {
    if arrivals.undamaged(b) returns packets_b {
      strays.order_is_ignored(packets_a, packets_b)
      if strays.filter_out(packets_a) returns kept_a {
        if strays.filter_out(packets_b) returns kept_b { collected_alike(kept_a, kept_b) }
      }
    }
  }
}

proof fn own_packets_are_kept(batch: [List<u8>], own: [List<u8>], header: Header) {
  require every bytes in own { batch.has(bytes) and is_from(bytes, header) }
  require every bytes in batch { own.has(bytes) or not is_from(bytes, header) }
  require outnumbers_the_rest(batch, header)

  claim are_kept_alike(batch, own)

  if arrivals.undamaged(batch) returns parsed {
    if arrivals.undamaged(own) returns parsed_own {
      counted_as_heard(parsed, batch)
      prove every each in parsed_own { parsed.has(each) and each.header == header }
      prove every each in parsed { each.header != header or parsed_own.has(each) }
      strays.only_one_has_most(parsed, header)
      if strays.filter_out(parsed) returns kept {
        if strays.filter_out(parsed_own) returns kept_own {
          prove every each in kept { kept_own.has(each) }
          prove every each in kept_own { kept.has(each) }
          collected_alike(kept, kept_own)
        }
      }
    }
  }
}

proof fn ties_are_as_heard(batch: [List<u8>]) {
  claim if arrivals.undamaged(batch) returns parsed {
    strays.is_tie(parsed) == any a: Header {
      any b: Header {
        a != b and is_most_heard(batch, a) and is_most_heard(batch, b)
      }
    }
  }

  if arrivals.undamaged(batch) returns parsed {
    counted_as_heard(parsed, batch)
    prove every header: Header {
      is_most_heard(batch, header)
        == (strays.has_most(parsed, header) and any each in parsed { each.header == header })
    }
  }
}

proof fn kept_record_outnumbers_the_rest(batch: [List<u8>]) {
  claim if arrivals.undamaged(batch) returns parsed {
    if strays.filter_out(parsed) returns kept {
      kept.is_empty() or outnumbers_the_rest(batch, kept[0].header)
    }
  }

  if arrivals.undamaged(batch) returns parsed {
    counted_as_heard(parsed, batch)
    if strays.filter_out(parsed) returns kept {
      if not kept.is_empty() {
        prove parsed.has(kept[0]) and strays.has_most(parsed, kept[0].header)
        prove every each in parsed {
          each.header == kept[0].header or heard(batch, each.header) < heard(batch, kept[0].header)
        }
      }
    }
  }
}

proof fn fewer_strays_are_outnumbered(
  batch: [List<u8>],
  received: [List<u8>],
  others: [List<u8>],
  packets: [List<u8>],
  samples: [i32],
  header: Header,
) {
  require are_packets(packets, samples, header)
  require every bytes in received { packets.has(bytes) and batch.has(bytes) }
  require every bytes in batch { received.has(bytes) or others.has(bytes) }
  require others.size < packets.count(bytes => received.has(bytes))

  claim every bytes in received { is_from(bytes, header) }
  claim outnumbers_the_rest(batch, header)

  heard_as_sent(batch, received, packets, samples, header)
  prove every other: Header { other == header or heard(batch, other) <= others.size } by {
    if other != header { heard_among(batch, other, others) }
  }
}
