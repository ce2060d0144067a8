// Batches with packets from several records, as a user of the package sees them.

import random
import swell { Options }
import ../version_1
import ./helpers/answers { both_estimates, expect_exact, expect_refused }
import ./helpers/deliveries { damaged, forged, similar_records }
import ./helpers/records { later_sea, longer_sea, one_wave, sea }

fn encode_in(version: Int, samples: [i32], options: Options = Options {}) -> List<List<u8>> {
  if version == 1 { version_1.encode(samples, options) } else { swell.encode(samples, options) }
}

// What these packets give alone is recorded in smoothing.tests, and for version 1 in
// old_packets.tests.
fn expect_estimates_as_alone(batch: [List<u8>], alone: [List<u8>]) {
  expect both_estimates(batch) == both_estimates(alone)
}

test "one stray doesn't cost a whole record" {
  expect sea()[..3] == [283, 424, 499] and later_sea()[..3] == [23, 242, 414]
  expect_exact([swell.encode(later_sea())[5]] + swell.encode(sea()), sea())
}

test "strays don't stand in for lost packets, in either version" {
  version = each(1, 2)
  own = encode_in(version, sea())[24..]
  expect_estimates_as_alone(own + encode_in(version, later_sea())[..10], own)
}

test "the record with the most packets is chosen, and not the first" {
  expect_exact(swell.encode(sea())[..2] + swell.encode(later_sea())[8..], later_sea())
}

test "records aren't mixed, even if they have the same id, length, mean and energy" {
  first = swell.encode([1, 2, 3, 4], Options { packets: 4 })
  second = swell.encode([4, 3, 2, 1], Options { packets: 4 })
  expect swell.decode(first + [second[0]]) == :exact([1, 2, 3, 4])
  expect swell.decode([second[0]] + first) == :exact([1, 2, 3, 4])
  expect swell.decode(first[..2] + [second[2]]) == swell.decode(first[..2])
  expect swell.decode(first[..2] + second[2..]) fails :mixed_records
}

test "a damaged packet counts for no record, in either version" {
  own = encode_in(each(1, 2), one_wave(), Options { packets: 8, spare: 2 })[3..]
  a = swell.encode(sea())
  expect_estimates_as_alone(own + a[..3] + a[3..13].map(bytes => damaged(bytes)), own)
}

test "only the chosen record has to be within the limit, and no other is tried" {
  a = swell.encode(sea())
  c = swell.encode(longer_sea())
  expect swell.plan(6000).padded_size == 8192
  expect_exact(a + [c[0]], sea(), limit: 4096)
  expect_refused(a[..3] + c[..40], :too_large, limit: 4096)
}

test "only the chosen record's packets have to agree, and no other is tried" {
  a = swell.encode(sea())
  b = swell.encode(later_sea())
  expect_exact(a + [b[5], forged(b[5])], sea())
  expect_refused(a + [b[5], forged(a[5])], :inconsistent)
}

test "20,000 other records change nothing, in either version" {
  var batch = List<List<u8>>()
  for id in 1..=20_000 {
    batch.push(swell.encode([1, 2, 3], Options { record_id: u32(id) })[0])
  }

  own = encode_in(each(1, 2), sea())[24..]
  expect_estimates_as_alone(batch + own, own)
}

test "copies of a stray count once, even if they differ, in either version" {
  version = each(1, 2)
  own = encode_in(version, sea())[24..]
  stray = encode_in(version, later_sea())[5]
  expect_estimates_as_alone(own + List.filled(100, stray), own)
  expect_estimates_as_alone(own + List.filled_by(100, i => forged(stray, bits: u8(i))), own)
}

test "a tie for the most is refused as mixed, and a tie among strays doesn't matter" {
  a = swell.encode(sea())
  b = swell.encode(later_sea())
  c = swell.encode(longer_sea())
  expect_refused(a + b, :mixed_records)
  expect_refused(b + a + a + c[..5], :mixed_records)
  expect_refused(a + c, :mixed_records, limit: 4096)
  expect_refused(a + b + [forged(b[5])], :mixed_records)
  expect_exact(b[1..] + c[1..] + a, sea())
}

test "the message for a tie says that it's a tie" {
  var rng = random.new(1), batch = swell.encode(sea()) + swell.encode(later_sea())
  rng.shuffle(edit batch)
  expect_refused(batch, :mixed_records)
  expect "{swell.DecodeError.mixed_records}" == "two or more records tie for the most packets"
}

test "strays that outnumber a complete record are chosen over it" {
  a = swell.encode(sea())
  complete = swell.encode([1, 2, 3], Options { packets: 4 })
  expect swell.decode(complete + a[..5]) == swell.decode(a[..5])
  expect_exact(complete + a[..3], [1, 2, 3])
}

test "a record can have 256 packets to another's 255" {
  options = Options { packets: 256 }
  batch = swell.encode(later_sea(), options)[1..] + swell.encode(sea(), options)
  expect_exact(batch, sea())
}

test "the same samples in two versions of the format are two records" {
  older = version_1.encode(sea())
  newer = swell.encode(sea())
  expect older[0][0] == 1 and newer[0][0] == 2
  expect_refused(older + newer, :mixed_records)
  expect_estimates_as_alone(newer[..24] + older[24..], older[24..])
}

fn message_for(batch: [List<u8>], limit: Size) -> Text? {
  _ = swell.decode(batch, limit) catch reason { return "{reason}" }
  none
}

// The test knows which record each packet came from, so it never compares headers.
test "any batch gets the answer of the record that has the most packets" (seed: u32) {
  var rng = random.new(seed), batch = List<List<u8>>()
  var most = 0, leaders = List<List<List<u8>>>()
  for packets in similar_records() {
    var heard = List<List<u8>>(), count = 0
    share = rng.float()
    for bytes in packets {
      if rng.chance(0.3) { batch.push(damaged(bytes)) }
      if not rng.chance(share) { continue }
      count += 1
      for _ in 0..=rng.below(3) {
        heard.push(if rng.chance(0.03) { forged(bytes) } else { bytes })
      }
    }

    batch.extend(heard)
    if count > most { leaders.clear() }
    most = max(most, count)
    if count == most { leaders.push(heard) }
  }

  rng.shuffle(edit batch)
  limit = if rng.chance(0.5) { 8 } else { 16 }

  // A refusal's message names a cause just when the batch has it.
  message = message_for(batch, limit) else ""
  expect message.contains("no undamaged packet") == (most == 0)
  expect message.contains("tie for the most") == (most > 0 and leaders.size > 1)

  [alone] = leaders else {
    expect_refused(batch, if most == 0 { :no_packets } else { :mixed_records }, limit)
    return
  }

  expected = swell.decode(alone, limit) catch reason {
    expect_refused(batch, reason, limit)
    return
  }

  expect swell.decode(batch, limit) == expected
  expect swell.decode_smooth(batch, limit) == swell.decode_smooth(alone, limit)
}
