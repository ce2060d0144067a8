// Batches with packets from several records, as a user of the package sees them.

import random
import swell { Options }
import ../version_1
import ./helpers/answers { both_estimates, expect_exact, expect_refused, plain_estimate }
import ./helpers/deliveries { damaged, forged, similar_records }
import ./helpers/records { later_sea, longer_sea, one_wave, sea }

fn expect_sea_with_24_lost(batch: [List<u8>]) {
  alone = version_1.encode(sea())[24..]
  (plain, found) = both_estimates(batch)
  expect plain.packets_lost == 24 and plain.rms_error.to_fixed(1) == "182.3"
  expect swell.decode(alone) == :estimate(plain)

  expect found.samples[..4] == [285, 416, 504, 544] and found.error_ceiling.to_fixed(1) == "363.8"
  expect swell.decode_smooth(alone) == :estimate(found)
}

test "one stray doesn't cost a whole record" {
  expect sea()[..3] == [283, 424, 499] and later_sea()[..3] == [23, 242, 414]
  expect_exact([swell.encode(later_sea())[5]] + swell.encode(sea()), sea())
}

test "strays don't stand in for lost packets" {
  expect_sea_with_24_lost(version_1.encode(sea())[24..] + version_1.encode(later_sea())[..10])
}

test "the record with the most packets is chosen, and not the first" {
  expect_exact(swell.encode(sea())[..2] + swell.encode(later_sea())[8..], later_sea())
}

test "a damaged packet counts for no record" {
  a = swell.encode(sea())
  wave = version_1.encode(one_wave(), Options { packets: 8, spare: 2 })
  batch = wave[3..] + a[..3] + a[3..13].map(bytes => damaged(bytes))
  found = plain_estimate(batch)
  expect found.samples == [50, 500, 850, 900, 650, 250]
  expect found.packets_lost == 3 and found.rms_error.to_fixed(1) == "40.8"
}

test "only the chosen record has to be within the limit, and no other is tried" {
  a = swell.encode(sea())
  c = swell.encode(longer_sea())
  expect swell.plan(6000).padded_size == 8192
  expect_exact(a + [c[0]], sea(), limit: 4096)
  expect_refused(a[..3] + c[..40], :too_large, limit: 4096)
}

test "only the chosen record's packets have to agree, and no other is tried" {
  a = swell.encode(sea())
  b = swell.encode(later_sea())
  expect_exact(a + [b[5], forged(b[5])], sea())
  expect_refused(a + [b[5], forged(a[5])], :inconsistent)
}

test "20,000 other records change nothing" {
  var batch = List<List<u8>>()
  for id in 1..=20_000 {
    batch.push(swell.encode([1, 2, 3], Options { record_id: u32(id) })[0])
  }

  expect_sea_with_24_lost(batch + version_1.encode(sea())[24..])
}

test "copies of a stray count once, even if they differ" {
  a = version_1.encode(sea())
  stray = version_1.encode(later_sea())[5]
  expect_sea_with_24_lost(a[24..] + List.filled(100, stray))
  expect_sea_with_24_lost(a[24..] + List.filled_by(100, i => forged(stray, bits: u8(i))))
}

test "a tie for the most is refused as mixed, and a tie among strays doesn't matter" {
  a = swell.encode(sea())
  b = swell.encode(later_sea())
  c = swell.encode(longer_sea())
  expect_refused(a + b, :mixed_records)
  expect_refused(b + a + a + c[..5], :mixed_records)
  expect_refused(a + c, :mixed_records, limit: 4096)
  expect_refused(a + b + [forged(b[5])], :mixed_records)
  expect_exact(b[1..] + c[1..] + a, sea())
}

test "the message for a tie says that it's a tie" {
  var rng = random.new(1), batch = swell.encode(sea()) + swell.encode(later_sea())
  rng.shuffle(edit batch)
  expect_refused(batch, :mixed_records)
  expect "{swell.DecodeError.mixed_records}" == "two or more records tie for the most packets"
}

test "strays that outnumber a complete record are chosen over it" {
  a = swell.encode(sea())
  complete = swell.encode([1, 2, 3], Options { packets: 4 })
  expect swell.decode(complete + a[..5]) == swell.decode(a[..5])
  expect_exact(complete + a[..3], [1, 2, 3])
}

test "a record can have 256 packets to another's 255" {
  options = Options { packets: 256 }
  batch = swell.encode(later_sea(), options)[1..] + swell.encode(sea(), options)
  expect_exact(batch, sea())
}

test "the same samples in two versions of the format are two records" {
  older = version_1.encode(sea())
  newer = swell.encode(sea())
  expect older[0][0] == 1 and newer[0][0] == 2
  expect_refused(older + newer, :mixed_records)
  expect_sea_with_24_lost(newer[..24] + older[24..])
}

fn message_for(batch: [List<u8>], limit: Size) -> Text? {
  _ = swell.decode(batch, limit) catch reason { return "{reason}" }
  none
}

// The test knows which record each packet came from, so it never compares headers.
test "any batch gets the answer of the record that has the most packets" (seed: u32) {
  var rng = random.new(seed), batch = List<List<u8>>()
  var most = 0, leaders = List<List<List<u8>>>()
  for packets in similar_records() {
    var heard = List<List<u8>>(), count = 0
    share = rng.float()
    for bytes in packets {
      if rng.chance(0.3) { batch.push(damaged(bytes)) }
      if not rng.chance(share) { continue }
      count += 1
      for _ in 0..=rng.below(3) {
        heard.push(if rng.chance(0.03) { forged(bytes) } else { bytes })
      }
    }

    batch.extend(heard)
    if count > most { leaders.clear() }
    most = max(most, count)
    if count == most { leaders.push(heard) }
  }

  rng.shuffle(edit batch)
  limit = if rng.chance(0.5) { 8 } else { 16 }

  // A refusal's message names a cause just when the batch has it.
  message = message_for(batch, limit) else ""
  expect message.contains("no undamaged packet") == (most == 0)
  expect message.contains("tie for the most") == (most > 0 and leaders.size > 1)

  [alone] = leaders else {
    expect_refused(batch, if most == 0 { :no_packets } else { :mixed_records }, limit)
    return
  }

  expected = swell.decode(alone, limit) catch reason {
    expect_refused(batch, reason, limit)
    return
  }

  expect swell.decode(batch, limit) == expected
  expect swell.decode_smooth(batch, limit) == swell.decode_smooth(alone, limit)
}
