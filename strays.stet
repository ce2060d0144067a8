// Chooses a record from a batch that has packets from several. Packets are from the same record if
// they have the same header.

part proofs/strays

import ./arrivals { DecodeError }
import ./layout { max_packets }
import ./packet { Header, Packet }

// Keeps only the packets of the record that has the most. A tie is refused, since there's no
// telling which record was wanted.
pub fn filter_out(take packets: List<Packet>) -> List<Packet> fails DecodeError {
  spec batch = old packets
  claim never panics
  claim if is_tie(batch) { fails :mixed_records } else { succeeds }
  claim if succeeds {
    (every each in result { batch.has(each) and has_most(batch, each.header) })
      and every each in batch {
        if has_most(batch, each.header) { result.has(each) }
      }
  }

  claim if succeeds {
    arrivals.is_one_record(result) and result.is_empty() == batch.is_empty()
  }

  claim if arrivals.is_one_record(batch) { succeeds and identical(result, batch) }

  // A batch from a single record doesn't pay for counting.
  first = packets.first()?.header else return packets
  if packets.all(each => each.header == first) { return packets }

  counts = count_by_record(packets)
  leader = packets.max_by(each => counts[each.header])?.header else panic("there are packets")
  most = counts[leader]
  is_tied = packets.any(each => each.header != leader and counts[each.header] == most)
  if is_tied { fail :mixed_records }
  packets.into_filtered(each => each.header == leader)
}

// Each packet number counts once, or duplicates could change which record is chosen.
fn count_by_record(packets: [Packet]) -> Map<Header, Int> {
  claim never panics
  claim every each in packets { result.get(each.header) == count_of(packets, each.header) }

  var seen = Set<(Header, u8)>(), counts = Map<Header, Int>()
  for at, each in packets {
    invariant every header: Header {
      every number: u8 {
        seen.has((header, number)) == has_number(packets[..at], header, number)
      }
    }

    invariant every header: Header {
      (counts.get(header) else 0) == count_of(packets[..at], header)
    }

    invariant every earlier in packets[..at] { counts.has(earlier.header) }

    prove every header: Header {
      count_of(packets[..at + 1], header)
        == count_of(packets[..at], header)
          + Int(header == each.header and not has_number(packets[..at], header, each.number))
    } by {
      one_more(packets, at, header)
    }

    if seen.add((each.header, each.number)) { counts.increment(each.header) }
  }

  counts
}

// Whether two records both have the most packets.
pub spec fn is_tie(packets: [Packet]) -> Bool {
  any a in packets {
    any b in packets {
      a.header != b.header and has_most(packets, a.header) and has_most(packets, b.header)
    }
  }
}

pub spec fn has_most(packets: [Packet], header: Header) -> Bool {
  every other in packets { count_of(packets, other.header) <= count_of(packets, header) }
}

// How many of a record's packet numbers are in the batch.
pub spec fn count_of(packets: [Packet], header: Header) -> Int {
  opaque

  claim 0 <= result <= max_packets
  claim (result > 0) == any each in packets { each.header == header }

  prove every each in packets { range_list(0, max_packets)[each.number] == each.number }

  range_list(0, max_packets).count(number => has_number(packets, header, number))
}

pub spec fn has_number(packets: [Packet], header: Header, number: Int) -> Bool {
  any each in packets { each.header == header and each.number == number }
}
