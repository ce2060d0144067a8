// Packets that no sender wrote, with their checksums right: real ones that were changed, and ones
// made by hand from the format.

import crc
import random
import sim
import swell { Options }
import ./helpers/answers { expect_refused, smooth_estimate }
import ./helpers/deliveries { forged, sealed }
import ./helpers/records { noise, record_w, w_options }

test "a packet that's wrong despite its checksum never makes an exact record" {
  packets = swell.encode(noise(100, 20, 1), Options { packets: 8 })
  wrong = forged(packets[0], 30, 0x80)
  expect swell.decode([wrong] + packets[1..]) fails :inconsistent
  expect swell.decode([wrong] + packets) fails :inconsistent
  expect swell.decode(packets + [wrong]) fails :inconsistent
}

test "copies that differ are noticed before the limit is, and a lone forgery after it" {
  packets = swell.encode(record_w(), w_options)
  forgery = forged(packets[0])
  expect_refused(packets + [forgery], :inconsistent, limit: 15)
  expect_refused([forgery] + packets[1..], :too_large, limit: 15)
  expect_refused([forgery] + packets[1..], :inconsistent, limit: 16)
  expect "{swell.DecodeError.inconsistent}"
    == "the packets have the right checksums, but no record would produce them"
  expect "{swell.DecodeError.too_large}"
    == "the record has more values with its padding than max_padded_size allows"
}

test "forged packets can't crash the receiver, or make a wrong exact record" (
  changes: List<(u8, u8)>,
  lost: u8,
  in_every_packet: Bool,
) {
  samples = noise(21, 20, 1)
  var packets = swell.encode(samples, Options { packets: 8 })[lost % 8..].map(bytes => bytes)
  for number, edit bytes in packets {
    if number > 0 and not in_every_packet { break }
    for (at, change) in changes.first_items(3) {
      bytes = forged(bytes, at % (bytes.size - 4), change)
    }
  }

  decoded = swell.decode(packets) catch _ { return }
  match decoded {
    :exact(found) => expect found == samples
    :estimate(found) => expect found.rms_error.is_finite()
  }
}

data Forgery {
  version: u8,
  packet_bits: u8,
  row_bits: u8,
  sample_count: Int,
  record_id: u32 = 7,
  fingerprint: u32,
  mean: i32,
  energy: F64,
}

// The layout is any that the header can describe, and seldom one that `encode` would choose.
fn any_forgery(max_padded_bits: Int = 15) -> Forgery {
  packet_bits = Sim.below(9)
  row_bits = Sim.below(min(10, max_padded_bits + 1 - packet_bits))
  row_size = 1 << row_bits
  room = row_size << packet_bits
  full_rows = Sim.below(1 << packet_bits) * row_size
  Forgery {
    version: u8(1 + Sim.below(2)),
    packet_bits: u8(packet_bits),
    row_bits: u8(row_bits),
    sample_count: sim.one_of([0, 1, full_rows, full_rows + 1, Sim.below(room), room - 1, room]),
    fingerprint: u32(Sim.below(2)),
    mean: sim.one_of([i32.min_value(), 0, i32.max_value()]),
    energy: sim.one_of([0.0, -0.0, 1e-320, 1e30, F64.max_value(), F64.max_value()]),
  }
}

fn Forgery.header(self, number: Int) -> List<u8> {
  var bytes: List<u8> = [@version, u8(number), @packet_bits, @row_bits]
  for word in [u32(@sample_count), @record_id, @fingerprint, u32.wrap(@mean)] {
    bytes.put_le32(word)
  }

  bytes.put_le64(@energy.bits())
  bytes
}

// Each block has a width of its own, and every byte of it is noise or one pattern.
fn Forgery.packet(self, number: Int, edit rng: random.Rng) -> List<u8> {
  var bytes = @header(number)
  row_size = 1 << @row_bits
  for _ in 0..row_size by 64 {
    width = if rng.chance(0.5) { 57 } else { 1 + rng.below(57) }
    pattern = [0, 0x55, 0xff].get(rng.below(6))
    bytes.push(u8(width))
    for _ in 0..(min(row_size, 64) * width).ceil_div(8) {
      bytes.push(u8(pattern else rng.below(256)))
    }
  }

  sealed(bytes)
}

// Returns the packets that arrive, and how many are lost.
fn Forgery.delivery(self, seed: u32) -> (List<List<u8>>, Int) {
  count = 1 << @packet_bits
  var rng = random.new(seed), packets = List<List<u8>>()
  for number in 0..count { packets.push(@packet(number, edit rng)) }
  for bytes in packets { expect swell.inspect(bytes).sample_count == @sample_count }

  rng.shuffle(edit packets)
  lost = sim.one_of([0, min(3, count - 1), Sim.below(count), count - 1])
  (packets.split_off(lost), lost)
}

test "forged packets of any layout get a sound answer, or are refused" (seed: u32) {
  forgery = any_forgery()
  (arrived, lost) = forgery.delivery(seed)
  decoded = swell.decode(arrived) catch :inconsistent { return }
  match decoded {
    :exact(found) => {
      var bytes = List<u8>()
      for sample in found { bytes.put_le32(u32.wrap(sample)) }
      expect found.size == forgery.sample_count and crc.crc32c(0, bytes) == forgery.fingerprint
    }
    :estimate(found) => {
      expect found.samples.size == forgery.sample_count and found.packets_lost == lost
      expect found.rms_signal.is_finite() and 0.0 <= found.rms_error <= found.rms_signal
    }
  }
}

// These are shorter, since each may take thousands of steps.
test "smoothing forged packets changes no label or failure, and gives sound numbers" (seed: u32) {
  (arrived, _) = any_forgery(max_padded_bits: 9).delivery(seed)
  decoded = swell.decode(arrived) catch :inconsistent {
    expect swell.decode_smooth(arrived) fails :inconsistent
    return
  }

  match decoded {
    :exact(samples) => expect swell.decode_smooth(arrived) == :exact(samples)
    :estimate(plain) => {
      found = smooth_estimate(arrived)
      expect found.samples.size == plain.samples.size
      expect plain.rms_error <= found.error_ceiling <= 2.0 * plain.rms_error
      expect 0.0 <= found.likely_error <= found.error_ceiling
    }
  }
}

test "the largest coefficients that a packet can hold are refused, at any loss" {
  forgery = Forgery {
    version: 2,
    packet_bits: 8,
    row_bits: 6,
    sample_count: 12_000,
    record_id: 0,
    fingerprint: 0,
    mean: 0,
    energy: 0.0,
  }

  // One block, with 64 copies of a value that's 57 bits wide.
  value = each(-(1 << 56), (1 << 56) - 1)
  var block = List.filled(64 * 57 / 8, u8(0))
  for bit in 0..64 * 57 { block[bit / 8] |= u8((value >> (bit % 57)) & 1) << (bit % 8) }
  packets = List.filled_by(256, number => sealed(concat([forgery.header(number), [57], block])))
  for lost in [0, 5, 255] { expect swell.decode(packets[lost..]) fails :inconsistent }
}

// With no limit, the first two would take seconds to decode, and the last would take 200 MB.
test "a small packet that describes a huge record is refused, however few samples it has" {
  sample_count = each(0, 1, 1 << 24)
  forgery = Forgery {
    version: u8(each(1, 2)),
    packet_bits: 8,
    row_bits: 16,
    sample_count,
    fingerprint: 0,
    mean: 0,
    energy: 0.0,
  }

  var bytes = forgery.header(0)
  for _ in 0..1024 { bytes.extend([1, 0, 0, 0, 0, 0, 0, 0, 0]) }
  bytes = sealed(bytes)
  expect swell.inspect(bytes).sample_count == sample_count
  expect swell.decode([bytes], swell.plan(3000).padded_size) fails :too_large
  expect swell.decode_smooth([bytes], swell.plan(3000).padded_size) fails :too_large
}

test "a limit lets in the record that it was planned for, and no longer rows" {
  limit = swell.plan(3000).padded_size
  longest = List.filled_by(3072, i => i32(i))
  expect swell.decode(swell.encode(longest), limit) == :exact(longest)
  expect swell.decode(swell.encode(longest)[40..], limit) is :estimate(_)
  expect swell.decode(swell.encode(longest), limit - 1) fails :too_large
  expect swell.decode(swell.encode(longest + [0]), limit) fails :too_large
}
