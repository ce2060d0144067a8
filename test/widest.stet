// Sends the record whose first coefficient is as large as real samples can make one: the longest,
// with every sample at the end of its range that its scrambling turns positive.

import crc
import splitmix
import swell { Options }

const size = 1 << 24

// The signs come from the fingerprint, so the last sample is spent on making that zero. With an
// id of zero too, the table starts at the first sample.
fn aligned_samples(low: i32, high: i32) -> List<i32> {
  var samples = List.filled_by(size - 1, i => {
    signs = splitmix.mix(u64(264 * (i / 64) + 9) *% splitmix.increment)
    if (signs >> (i % 64)) & 1 == 1 { low } else { high }
  })

  var bytes = List<u8>()
  for sample in samples { bytes.put_le32(u32.wrap(sample)) }

  // Runs CRC-32C's register back through one word, from the value that it has to end with.
  var register = u32.max_value()
  for _ in 0..32 {
    register = if register >> 31 == 1 {
      ((register ^ 0x82f6_3b78) <<% 1) | 1
    } else {
      register << 1
    }
  }

  samples.push(i32.wrap(register ^ ~crc.crc32c(0, bytes)))
  samples
}

fn main() -> u8 {
  options = Options { packets: 1 }
  for (low, high) in [(i32.min_value(), i32.max_value()), (i32.max_value(), i32.min_value())] {
    samples = aligned_samples(low, high)
    packets = swell.encode(samples, options)

    // 2^24 distances of about 2^31 add up to just under 2^55, where random signs give 2^45.
    if packets[0][28] != 56 {
      Log.line("the first block is {packets[0][28]} bits wide, so this isn't the worst case")
      return 1
    }

    if swell.decode(packets) != :exact(samples) {
      Log.line("the widest coefficient didn't come back")
      return 1
    }
  }

  0
}
