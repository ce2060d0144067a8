// Sorting a batch by its packets' labels, as a user of the package does.

import random
import swell { Options, PacketInfo, RecordKey }
import ./helpers/answers { expect_exact, expect_refused, plain_estimate }
import ./helpers/deliveries { damaged, forged, in_unknown_version, similar_records }
import ./helpers/records { later_sea, noise, record_w, sea, w_options }

test "a packet says where it belongs" {
  packets = swell.encode(noise(100, 12, 1), Options { packets: 8, record_id: 41 })
  key = swell.inspect(packets[0]).key
  expected = PacketInfo { key, record_id: 41, number: 5, packet_count: 8, sample_count: 100 }
  expect swell.inspect(packets[5]) == expected
  expect swell.inspect(packets[5][1..]) fails :bad_checksum
}

// This is README.md's way.
fn sorted_by_key(batch: [List<u8>]) -> List<List<List<u8>>> {
  var records = Map<RecordKey, List<List<u8>>>()
  for bytes in batch {
    label = swell.inspect(bytes) catch _ { continue }
    records.get_or_insert(label.key, []).push(bytes)
  }

  records.values()
}

test "two whole records tie, and both come back once they're sorted" {
  var rng = random.new(1), batch = swell.encode(sea()) + swell.encode(later_sea())
  rng.shuffle(edit batch)
  expect swell.decode(batch) fails :mixed_records

  groups = sorted_by_key(batch)
  expect groups.map(group => group.size) == [64, 64]
  decoded = groups.map(group => swell.decode(group))
  expect decoded.has(:exact(sea())) and decoded.has(:exact(later_sea()))
}

test "sorting saves the records that another outnumbers" {
  part_of_b = swell.encode(later_sea(), Options { packets: 256 })[..65]
  batch = swell.encode(sea()) + swell.encode([]) + part_of_b
  b = plain_estimate(batch)
  expect b.packets_lost == 191 and swell.decode(part_of_b) == :estimate(b)
  expect sorted_by_key(batch).map(group => swell.decode(group))
    == [:exact(sea()), :exact([]), :estimate(b)]
}

test "a group that's refused doesn't harm the others" {
  w = swell.encode(record_w(), w_options)
  spoiled = [forged(w[0]), in_unknown_version(w[0])]
  groups = sorted_by_key(w + spoiled + swell.encode(sea())[8..] + swell.encode([])[63..])
  expect groups.map(group => group.size) == [5, 56, 1]
  expect_refused(groups[0], :inconsistent, limit: 4096)
  expect_exact(groups[1], sea(), limit: 4096)
  expect_exact(groups[2], [], limit: 4096)
}

// The test knows which record each packet came from, so it never compares headers.
test "sorting any batch gives each record's packets, and nothing else" (seed: u32) {
  var rng = random.new(seed), batch = List<List<u8>>(), expected = List<List<List<u8>>>()
  for packets in similar_records() {
    var heard = List<List<u8>>()
    for _ in 0..rng.below(12) { heard.push(packets[rng.below(packets.size)]) }
    batch.extend(heard + [damaged(packets[0])])
    if not heard.is_empty() { expected.push(heard.sorted()) }
  }

  rng.shuffle(edit batch)
  expect sorted_by_key(batch).map(group => group.sorted()).sorted() == expected.sorted()
}

test "a label can be printed" {
  label = swell.inspect(swell.encode(sea())[5])
  expect "{label}".ends_with("record_id: 0, number: 5, packet_count: 64, sample_count: 3000 }")
}
