// Batches with packets from several records, as a user of the package sees them.

import crc
import random
import swell { Options }
import ../model { sea_from }
import ../version_1

fn record_a() -> List<i32> { sea_from(0, 3000) }
fn record_b() -> List<i32> { sea_from(3000, 3000) }
fn record_c() -> List<i32> { sea_from(0, 6000) }

pub fn damaged(bytes: [u8]) -> List<u8> { bytes[..bytes.size - 1] + [~bytes[bytes.size - 1]] }

// Changes the first coefficient, and mends the checksum.
fn forged(bytes: [u8], change: u8 = 1) -> List<u8> {
  var forgery = copy bytes[..bytes.size - 4]
  forgery[29] ^= change
  forgery.put_le32(crc.crc32c(0, forgery))
  forgery
}

fn expect_exact(batch: [List<u8>], samples: [i32], limit: Size = 1 << 24) {
  expect swell.decode(batch, limit) == :exact(samples)
  expect swell.decode_smooth(batch, limit) == :exact(samples)
}

fn expect_refused(batch: [List<u8>], reason: swell.DecodeError, limit: Size = 1 << 24) {
  expect (swell.decode(batch, limit) catch e {
    expect e == reason
    none
  }) is none

  expect (swell.decode_smooth(batch, limit) catch e {
    expect e == reason
    none
  }) is none
}

fn expect_a_with_24_lost(batch: [List<u8>]) {
  alone = version_1.encode(record_a())[24..]
  :estimate(plain) = swell.decode(batch) else panic("too much was lost for an exact record")
  expect plain.packets_lost == 24 and plain.rms_error.to_fixed(1) == "182.3"
  expect swell.decode(alone) == :estimate(plain)

  :estimate(found) = swell.decode_smooth(batch) else panic("smoothing changed the label")
  expect found.samples[..4] == [285, 416, 504, 544] and found.error_ceiling.to_fixed(1) == "363.8"
  expect swell.decode_smooth(alone) == :estimate(found)
}

test "one stray doesn't cost a whole record" {
  expect record_a()[..3] == [283, 424, 499] and record_b()[..3] == [23, 242, 414]
  expect_exact([swell.encode(record_b())[5]] + swell.encode(record_a()), record_a())
}

test "strays don't stand in for lost packets" {
  expect_a_with_24_lost(version_1.encode(record_a())[24..] + version_1.encode(record_b())[..10])
}

test "the record with the most packets is chosen, and not the first" {
  expect_exact(swell.encode(record_a())[..2] + swell.encode(record_b())[8..], record_b())
}

test "a damaged packet counts for no record" {
  a = swell.encode(record_a())
  wave = version_1.encode([0, 500, 800, 900, 700, 300], Options { packets: 8, spare: 2 })
  batch = wave[3..] + a[..3] + a[3..13].map(bytes => damaged(bytes))
  :estimate(found) = swell.decode(batch) else panic("too much was lost for an exact record")
  expect found.samples == [50, 500, 850, 900, 650, 250]
  expect found.packets_lost == 3 and found.rms_error.to_fixed(1) == "40.8"
}

test "only the chosen record has to be within the limit, and no other is tried" {
  a = swell.encode(record_a())
  c = swell.encode(record_c())
  expect swell.plan(6000).padded_size == 8192
  expect_exact(a + [c[0]], record_a(), limit: 4096)
  expect_refused(a[..3] + c[..40], :too_large, limit: 4096)
}

test "only the chosen record's packets have to agree, and no other is tried" {
  a = swell.encode(record_a())
  b = swell.encode(record_b())
  expect_exact(a + [b[5], forged(b[5])], record_a())
  expect_refused(a + [b[5], forged(a[5])], :inconsistent)
}

test "20,000 other records change nothing" {
  var batch = List<List<u8>>()
  for id in 1..=20_000 {
    batch.push(swell.encode([1, 2, 3], Options { record_id: u32(id) })[0])
  }

  expect_a_with_24_lost(batch + version_1.encode(record_a())[24..])
}

test "copies of a stray count once, even if they differ" {
  a = version_1.encode(record_a())
  stray = version_1.encode(record_b())[5]
  expect_a_with_24_lost(a[24..] + List.filled(100, stray))
  expect_a_with_24_lost(a[24..] + List.filled_by(100, i => forged(stray, u8(i))))
}

test "a tie for the most is refused as mixed, and a tie among strays doesn't matter" {
  a = swell.encode(record_a())
  b = swell.encode(record_b())
  c = swell.encode(record_c())
  expect_refused(a + b, :mixed_records)
  expect_refused(b + a + a + c[..5], :mixed_records)
  expect_refused(a + c, :mixed_records, limit: 4096)
  expect_refused(a + b + [forged(b[5])], :mixed_records)
  expect_exact(b[1..] + c[1..] + a, record_a())
}

test "the message for a tie says that it's a tie" {
  var rng = random.new(1), batch = swell.encode(record_a()) + swell.encode(record_b())
  rng.shuffle(edit batch)
  expect_refused(batch, :mixed_records)
  expect "{swell.DecodeError.mixed_records}" == "two or more records tie for the most packets"
}

test "strays that outnumber a complete record are chosen over it" {
  a = swell.encode(record_a())
  complete = swell.encode([1, 2, 3], Options { packets: 4 })
  expect swell.decode(complete + a[..5]) == swell.decode(a[..5])
  expect_exact(complete + a[..3], [1, 2, 3])
}

test "a record can have 256 packets to another's 255" {
  options = Options { packets: 256 }
  batch = swell.encode(record_b(), options)[1..] + swell.encode(record_a(), options)
  expect_exact(batch, record_a())
}

test "the same samples in two versions of the format are two records" {
  older = version_1.encode(record_a())
  newer = swell.encode(record_a())
  expect older[0][0] == 1 and newer[0][0] == 2
  expect_refused(older + newer, :mixed_records)
  expect_a_with_24_lost(newer[..24] + older[24..])
}

// Each of these differs from the first in just one thing that its sender chose.
pub fn similar_records() -> List<List<List<u8>>> {
  [
    swell.encode([10, 20, 30, 40, 50], Options { packets: 8 }),
    swell.encode([50, 40, 30, 20, 10], Options { packets: 8 }),
    swell.encode([10, 20, 30, 40, 50, 30], Options { packets: 8 }),
    swell.encode([10, 20, 30, 40, 50], Options { packets: 8, record_id: 1 }),
    swell.encode([10, 20, 30, 40, 50], Options { packets: 8, spare: 4 }),
    swell.encode([10, 20, 30, 40, 50], Options { packets: 4 }),
    version_1.encode([10, 20, 30, 40, 50], Options { packets: 8 }),
  ]
}

fn message_for(batch: [List<u8>], limit: Size) -> Text? {
  _ = swell.decode(batch, limit) catch reason { return "{reason}" }
  none
}

// The test knows which record each packet came from, so it never compares headers.
test "any batch gets the answer of the record that has the most packets" (seed: u32) {
  var rng = random.new(seed), batch = List<List<u8>>()
  var most = 0, leaders = List<List<List<u8>>>()
  for packets in similar_records() {
    var heard = List<List<u8>>(), count = 0
    share = rng.float()
    for bytes in packets {
      if rng.chance(0.3) { batch.push(damaged(bytes)) }
      if not rng.chance(share) { continue }
      count += 1
      for _ in 0..=rng.below(3) {
        heard.push(if rng.chance(0.03) { forged(bytes) } else { bytes })
      }
    }

    batch.extend(heard)
    if count > most { leaders.clear() }
    most = max(most, count)
    if count == most { leaders.push(heard) }
  }

  rng.shuffle(edit batch)
  limit = if rng.chance(0.5) { 8 } else { 16 }

  // A refusal's message names a cause just when the batch has it.
  message = message_for(batch, limit) else ""
  expect message.contains("no undamaged packet") == (most == 0)
  expect message.contains("tie for the most") == (most > 0 and leaders.size > 1)

  [alone] = leaders else {
    expect_refused(batch, if most == 0 { :no_packets } else { :mixed_records }, limit)
    return
  }

  expected = swell.decode(alone, limit) catch reason {
    expect_refused(batch, reason, limit)
    return
  }

  expect swell.decode(batch, limit) == expected
  expect swell.decode_smooth(batch, limit) == swell.decode_smooth(alone, limit)
}
