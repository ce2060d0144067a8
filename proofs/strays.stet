// That a count goes up by one for each new packet number, and depends on nothing else.

part of strays

proof fn one_more(packets: [Packet], at: Size, header: Header) {
  require at < packets.size

  spec each = packets[at]
  claim count_of(packets[..at + 1], header)
    == count_of(packets[..at], header)
      + Int(header == each.header and not has_number(packets[..at], header, each.number))

  count_differs_at(
    range_list(0, max_packets),
    each.number,
    number => has_number(packets[..at + 1], header, number),
    number => has_number(packets[..at], header, number),
  )
}

// Two batches that have the same packets from a record have the same count for it.
pub proof fn counts_match(a: [Packet], b: [Packet], header: Header) {
  require every each in a { each.header != header or b.has(each) }
  require every each in b { each.header != header or a.has(each) }

  claim count_of(a, header) == count_of(b, header)

  count_same(
    range_list(0, max_packets),
    number => has_number(a, header, number),
    number => has_number(b, header, number),
  )
}

pub proof fn order_is_ignored(a: [Packet], b: [Packet]) {
  require every each in a { b.has(each) }
  require every each in b { a.has(each) }

  claim every each in a { has_most(a, each.header) == has_most(b, each.header) }
  claim is_tie(a) == is_tie(b)

  prove every header: Header { count_of(a, header) == count_of(b, header) } by {
    counts_match(a, b, header)
  }
}

pub proof fn only_one_has_most(packets: [Packet], header: Header) {
  require every other: Header {
    other == header or count_of(packets, other) < count_of(packets, header)
  }

  claim every each in packets { has_most(packets, each.header) == (each.header == header) }
}
