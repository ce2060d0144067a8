// Packets in version 1 of the format. The numbers here were recorded from the package as it was
// when it sent them.

import crc
import ./encoder
import ./layout
import ./swell { Options }
import ./tests/helpers/answers { both_estimates }
import ./tests/helpers/records { noisy_sea }

pub fn encode(samples: [i32], options: Options = Options {}) -> List<List<u8>> {
  packet_count = layout.PacketCount(options.packets)
  shape = layout.plan(samples.size, packet_count, options.spare else (packet_count / 4))
    else panic("the tests' records aren't too long")
  encoder.encode(samples, shape, options.record_id, version: 1)
}

fn checksum_of(samples: [i32]) -> u32 {
  crc.crc32(0, samples.flat_map(sample => copy u32.wrap(sample).le_bytes()[..]))
}

// The checksums of the packets and of both estimates, and then the plain error, the likely error
// and the ceiling.
fn outcome(size: Size, packets: Int, spare: Int, lost: Size) -> Text {
  samples = noisy_sea(size, size)
  sent = encode(samples, Options { packets, spare, record_id: 5 })
  expect swell.decode(sent[swell.plan(size, Options { packets, spare }).guaranteed_losses..])
    == :exact(samples)

  (plain, smooth) = both_estimates(sent[lost..])
  errors = [plain.rms_error, smooth.likely_error, smooth.error_ceiling]
  "{crc.crc32(0, sent.flat_map(bytes => bytes))} {checksum_of(plain.samples)} "
    + "{checksum_of(smooth.samples)} {errors.map(error => error.to_fixed(1)).join(" ")}"
}

// The last rows are from nearly empty to full, and from one to many blocks long.
test outcome {
  3100, 8, 2, 4      => "3648790167 47139353 2972672615 39.3 2.5 78.5"
  1060, 2, 0, 1      => "3486101005 1092114921 3299539127 91.9 4.9 183.8"
  3600, 16, 4, 11    => "1995383243 3034073672 4112207497 248.2 18.4 496.4"
  3072, 64, 16, 30   => "2383061691 1556492171 1380977001 248.9 17.3 495.1"
  1001, 256, 0, 40   => "1283795710 1665231583 2259505932 186.3 10.9 372.6"
  700, 128, 100, 115 => "4133095334 3040343773 3194983308 297.0 22.9 589.3"
  37, 8, 2, 5        => "2634639079 1728732857 1172757320 245.8 17.5 482.1"
}
