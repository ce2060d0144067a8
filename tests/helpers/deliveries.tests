// Helpers that make packets, and lose, damage or forge them.

import crc
import random
import swell { Options }
import ../../version_1

// Each of these differs from the first in just one thing that its sender chose.
pub fn similar_records() -> List<List<List<u8>>> {
  [
    swell.encode([10, 20, 30, 40, 50], Options { packets: 8 }),
    swell.encode([50, 40, 30, 20, 10], Options { packets: 8 }),
    swell.encode([10, 20, 30, 40, 50, 30], Options { packets: 8 }),
    swell.encode([10, 20, 30, 40, 50], Options { packets: 8, record_id: 1 }),
    swell.encode([10, 20, 30, 40, 50], Options { packets: 8, spare: 4 }),
    swell.encode([10, 20, 30, 40, 50], Options { packets: 4 }),
    version_1.encode([10, 20, 30, 40, 50], Options { packets: 8 }),
  ]
}

pub fn shuffled_numbers(count: Size, edit rng: random.Rng) -> List<Int> {
  var numbers = List.filled_by(count, i => i)
  rng.shuffle(edit numbers)
  numbers
}

pub fn pick(packets: [List<u8>], numbers: [Int]) -> List<List<u8>> { numbers.map(i => packets[i]) }

// Spoils the checksum.
pub fn damaged(bytes: [u8]) -> List<u8> { bytes[..bytes.size - 1] + [~bytes[bytes.size - 1]] }

// Adds the right checksum.
pub fn sealed(bytes: [u8]) -> List<u8> { bytes + crc.crc32c(0, bytes).le_bytes()[..] }

// Flips some bits of a byte, and mends the checksum. Byte 29 starts the first coefficient.
pub fn forged(bytes: [u8], at: Size = 29, bits: u8 = 1) -> List<u8> {
  var forgery = copy bytes[..bytes.size - 4]
  forgery[at] ^= bits
  sealed(forgery)
}

// Turns a packet in version 2 into one that says it's in version 3.
pub fn in_unknown_version(bytes: [u8]) -> List<u8> { forged(bytes, at: 0, bits: 2 ^ 3) }
