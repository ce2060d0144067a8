// The facts about a whole record that each of its packets carries.

import crc
import ./layout { Layout }
import ./packet { Header, Version }

pub fn header_for(samples: [i32], layout: Layout, record_id: u32, version: Version) -> Header {
  require samples.size == layout.sample_count

  claim never panics
  claim terminates
  claim result.layout == layout and result.record_id == record_id and result.has_possible_energy()
  claim result.version == version and result.fingerprint == fingerprint(samples)

  mean = mean_of(samples)
  energy_bits = energy_of(samples, mean).bits()
  Header { version, layout, record_id, fingerprint: fingerprint(samples), mean, energy_bits }
}

// Returns the CRC-32C of the samples' little-endian bytes.
pub simd fn fingerprint(samples: [i32]) -> u32 {
  claim never panics
  claim terminates

  var checksum = u32(0), buffer = [u8(0); 4096]
  for chunk in samples.chunks(1024) {
    for i, sample in chunk { buffer.store_le32(4 * i, u32.wrap(sample)) }
    checksum = crc.crc32c(checksum, buffer[..4 * chunk.size])
  }

  checksum
}

// An estimate's error grows with the size of what's transformed, so the mean is sent separately.
// Otherwise a pressure gauge's steady 101,325 Pa would drown its waves.
simd fn mean_of(samples: [i32]) -> i32 {
  require samples.size <= layout.max_padded_size

  claim never panics

  if samples.is_empty() { return 0 }
  var total = 0
  for sample in samples { total += sample }

  i32(total.floor_div(samples.size))
}

// Each square fills 64 bits, so their halves are added separately, which keeps both sums exact.
simd fn energy_of(samples: [i32], mean: i32) -> F64 {
  require samples.size <= layout.max_padded_size

  claim never panics
  claim result.is_finite() and result >= 0.0

  var high = u64(0), low = u64(0)
  for sample in samples {
    distance = u64(u32.wrap(max(sample, mean) -% min(sample, mean)))
    square = distance * distance
    high += square >> 32
    low += square & 0xffff_ffff
  }

  // Both parts convert exactly, so this only rounds once, as `F64(total)` would. The prover knows
  // nothing about that conversion.
  total = (i128(high) << 32) + low
  F64(Int(total >> 48)) * F64(1 << 48) + F64(Int(total & ((1 << 48) - 1)))
}
