// Chooses a record from a batch that has packets from several. Packets are from the same record if
// they have the same header.

import ./packet { Header, Packet }

// Keeps only the packets of the record that has the most. If several tie, it keeps all of theirs,
// so the batch is still mixed.
pub fn drop(edit packets: List<Packet>) {
  // A batch from a single record doesn't pay for counting.
  first = packets.first()?.header else return
  if packets.all(each => each.header == first) { return }

  counts = count_by_record(packets)
  most = counts.values().max() else panic("there are packets")
  packets.retain(each => counts[each.header] == most)
}

// Each packet number counts once, or duplicates could change which record is chosen.
fn count_by_record(packets: [Packet]) -> Map<Header, Int> {
  var seen = Set<(Header, u8)>(), counts = Map<Header, Int>()
  for each in packets {
    if seen.add((each.header, each.number)) { counts.increment(each.header) }
  }

  counts
}
