// Guards the packets that older senders wrote, in version 1 of the format. These figures were
// recorded, and mustn't change. They aren't what a user gets from `encode` now.

import crc
import swell { Options, SmoothEstimate }
import ../version_1
import ./helpers/answers { both_estimates, expect_good_guess, expect_settled, rms_difference }
import ./helpers/records { noisy_sea, one_wave, record_w, rough_readings, sea, sea_from, w_options }

// This notices a change to the format, even if it's made to the model too.
test "version 1's bytes haven't changed" {
  samples = List.filled_by(20_000, i => i32(i * i % 1009))
  packets = version_1.encode(samples, Options { packets: 256, record_id: 7 })
  expect crc.crc32(0, packets.flat_map(bytes => bytes)) == 1_672_744_918
}

fn checksum_of(samples: [i32]) -> u32 {
  crc.crc32(0, samples.flat_map(sample => copy u32.wrap(sample).le_bytes()[..]))
}

// The checksums of the packets and of both estimates, and then the plain error, the likely error
// and the ceiling.
fn version_1_outcome(size: Size, packets: Int, spare: Int, lost: Size) -> Text {
  samples = noisy_sea(size, size)
  sent = version_1.encode(samples, Options { packets, spare, record_id: 5 })
  expect swell.decode(sent[swell.plan(size, Options { packets, spare }).guaranteed_losses..])
    == :exact(samples)

  (plain, smooth) = both_estimates(sent[lost..])
  errors = [plain.rms_error, smooth.likely_error, smooth.error_ceiling]
  "{crc.crc32(0, sent.flat_map(bytes => bytes))} {checksum_of(plain.samples)} "
    + "{checksum_of(smooth.samples)} {errors.map(error => error.to_fixed(1)).join(" ")}"
}

// The last rows are from nearly empty to full, and from one to many blocks long.
test version_1_outcome {
  3100, 8, 2, 4      => "3648790167 47139353 2972672615 39.3 2.5 78.5"
  1060, 2, 0, 1      => "3486101005 1092114921 3299539127 91.9 4.9 183.8"
  3600, 16, 4, 11    => "1995383243 3034073672 4112207497 248.2 18.4 496.4"
  3072, 64, 16, 30   => "2383061691 1556492171 1380977001 248.9 17.3 495.1"
  1001, 256, 0, 40   => "1283795710 1665231583 2259505932 186.3 10.9 372.6"
  700, 128, 100, 115 => "4133095334 3040343773 3194983308 297.0 22.9 589.3"
  37, 8, 2, 5        => "2634639079 1728732857 1172757320 245.8 17.5 482.1"
}

test "in version 1, a sea that lost 24 packets is off by 3, and not by 182" {
  expect sea()[..5] == [283, 424, 499, 543, 582]
  arrived = version_1.encode(sea())[24..]
  (_, found) = both_estimates(arrived)
  expect_settled(found, "182.3", "363.8")
  expect found.packets_lost == 24 and found.samples[..4] == [285, 416, 504, 544]
  expect rms_difference(sea(), found.samples).to_fixed(1) == "3.0"
  expect_good_guess(found, sea())
  expect swell.decode_smooth(arrived.reversed().flat_map(bytes => [bytes, bytes]))
    == :estimate(found)
}

test "in version 1, a sea that lost 48 packets is off by 45" {
  (_, found) = both_estimates(version_1.encode(sea())[48..])
  expect_settled(found, "374.8", "742.0")
  expect rms_difference(sea(), found.samples).to_fixed(1) == "45.0"
  expect_good_guess(found, sea())
}

test "in version 1, a burst of eight is exact if it's solved, and otherwise nearly so" {
  packets = version_1.encode(sea())
  expect swell.decode_smooth(packets[8..]) == :exact(sea())

  (_, found) = both_estimates(packets[..5] + packets[13..])
  expect found.is_settled and found.packets_lost == 8 and found.plain_error.to_fixed(1) == "56.1"
  expect rms_difference(sea(), found.samples).to_fixed(1) == "0.7"
}

test "in version 1, smoothing makes rough readings worse, and the likely error shows it" {
  (_, found) = both_estimates(version_1.encode(rough_readings())[24..])
  expect_settled(found, "118.4", "230.7")
  expect rms_difference(rough_readings(), found.samples).to_fixed(1) == "163.8"
  expect found.likely_error > found.plain_error
}

test "in version 1, a short record that lost a packet has both estimates as recorded" {
  (plain, found) = both_estimates(version_1.encode(record_w(), w_options)[1..])
  expect plain.samples == [225, 500, 575, 450, 475, 750, 25, -375, -900, -1025, -275, -100, 175]
  expect found.samples == [7, 500, 793, 886, 693, 314, -193, -593, -900, -807, -493, -100, 393]
  expect_settled(found, "249.6", "491.7")
  expect found.likely_error.to_fixed(1) == "12.8"
}

fn wave_packets() -> List<List<u8>> {
  version_1.encode(one_wave(), Options { packets: 8, spare: 2 })
}

test "in version 1, a short record becomes the least rough one" {
  (plain, found) = both_estimates(wave_packets()[3..])
  expect plain.packets_lost == 3 and plain.samples == [50, 500, 850, 900, 650, 250]
  expect found.samples == [22, 500, 822, 900, 678, 278]
  expect_settled(found, "40.8", "63.5")
}

test "in version 1, smoothing stops at the plain error, and a lucky answer is still an estimate" {
  (plain, found) = both_estimates(wave_packets()[..5])
  expect plain.samples == [100, 500, 700, 900, 800, 200]
  expect found.samples == [0, 500, 800, 900, 700, 300]
  expect_settled(found, "81.6", "163.3")
}

test "in version 1, of many straight lines, the nearest is taken" {
  packets = version_1.encode([100, 400, 200, 900], Options { packets: 4, spare: 0 })
  (plain, found) = both_estimates(packets[3..])
  expect plain.samples == [150, 150, 150, 650]
  expect found.samples == [-100, 114, 329, 543]
  expect_settled(found, "180.3", "343.9")

  // A line fits so few equations whatever was sent, so its smoothness is no comfort.
  expect found.likely_error == found.error_ceiling
}

test "in version 1, two samples have no roughness, so they stay where they are" {
  (plain, found) =
    both_estimates(version_1.encode([100, 700], Options { packets: 2, spare: 0 })[..1])
  expect plain.samples == [400, 400] and found.samples == [400, 400]
  expect_settled(found, "300.0", "300.0")
}

fn expect_no_guess(found: SmoothEstimate, plain_error: Str, ceiling: Str) {
  expect found.plain_error.to_fixed(1) == plain_error
  expect found.error_ceiling.to_fixed(1) == ceiling
  expect found.likely_error == found.error_ceiling
}

test "in version 1, one packet doesn't support a guess, however smooth it looks" {
  (_, longer) = both_estimates([version_1.encode(sea_from(0, 600), Options { record_id: 82 })[0]])
  expect_no_guess(longer, "455.8", "896.0")

  (_, shorter) = both_estimates([version_1.encode(sea_from(0, 96))[16]])
  expect_no_guess(shorter, "455.0", "910.0")
}

test "in version 1, an eighth of the equations doesn't support a guess, and more do" {
  for id in 0..100 {
    packets = version_1.encode(sea_from(0, 96), Options { record_id: u32(id) })
    (_, found) = both_estimates(packets[..6])
    expect found.likely_error == found.error_ceiling
  }

  (_, found) = both_estimates(version_1.encode(sea_from(0, 96))[..7])
  expect found.likely_error.to_fixed(1) == "145.6" and found.error_ceiling.to_fixed(1) == "785.9"
}

test "in version 1, four equations don't support a guess, and five do" {
  (_, from_four) = both_estimates(wave_packets()[4..])
  expect_no_guess(from_four, "248.3", "473.8")

  (_, found) = both_estimates(wave_packets()[3..])
  expect found.likely_error.to_fixed(1) == "18.1" and found.error_ceiling.to_fixed(1) == "63.5"
}
