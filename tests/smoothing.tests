// Smooth estimates, as a user of the package sees them. Most of the exact figures are from
// version 1's packets, whose answers mustn't change.

import swell { Options, SmoothEstimate }
import ../version_1
import ./helpers/answers { both_estimates, rms_difference }
import ./helpers/records { noisy_sea, one_wave, rough_readings, sea, sea_from }

fn expect_settled(found: SmoothEstimate, plain_error: Str, ceiling: Str) {
  expect found.is_settled
  expect found.plain_error.to_fixed(1) == plain_error
  expect found.error_ceiling.to_fixed(1) == ceiling
}

fn expect_good_guess(found: SmoothEstimate, sent: [i32]) {
  expect 0.5 <= found.likely_error / rms_difference(sent, found.samples) <= 2.0
}

test "a sea that lost 24 packets is off by 3, and not by 182" {
  expect sea()[..5] == [283, 424, 499, 543, 582]
  arrived = version_1.encode(sea())[24..]
  (_, found) = both_estimates(arrived)
  expect_settled(found, "182.3", "363.8")
  expect found.samples[..4] == [285, 416, 504, 544]
  expect rms_difference(sea(), found.samples).to_fixed(1) == "3.0"
  expect_good_guess(found, sea())
  expect swell.decode_smooth(arrived.reversed().flat_map(bytes => [bytes, bytes]))
    == :estimate(found)
}

test "the same loss in version 2 has README.md's figures" {
  (_, found) = both_estimates(swell.encode(sea())[24..])
  expect_settled(found, "192.0", "383.6")
  expect rms_difference(sea(), found.samples).to_fixed(1) == "3.0"
    and found.likely_error.to_fixed(1) == "3.2"
}

test "a sea that lost 48 packets is off by 45" {
  (_, found) = both_estimates(version_1.encode(sea())[48..])
  expect_settled(found, "374.8", "742.0")
  expect rms_difference(sea(), found.samples).to_fixed(1) == "45.0"
  expect_good_guess(found, sea())
}

test "a burst of eight is exact if it's solved, and otherwise nearly so" {
  packets = version_1.encode(sea())
  expect swell.decode_smooth(packets[8..]) == :exact(sea())

  (_, found) = both_estimates(packets[..5] + packets[13..])
  expect found.is_settled and found.packets_lost == 8 and found.plain_error.to_fixed(1) == "56.1"
  expect rms_difference(sea(), found.samples).to_fixed(1) == "0.7"
}

test "smoothing makes rough readings worse, and the likely error shows it" {
  (_, found) = both_estimates(version_1.encode(rough_readings())[24..])
  expect_settled(found, "118.4", "230.7")
  expect rms_difference(rough_readings(), found.samples).to_fixed(1) == "163.8"
  expect found.likely_error > found.plain_error
}

test "the likely error is a good guess for smooth, noisy and rough readings" {
  samples = each(sea(), noisy_sea(3000, 1), rough_readings())
  lost = each(18, 32, 44, 54)
  (_, found) = both_estimates(swell.encode(samples, Options { record_id: u32(lost) })[lost..])
  expect_good_guess(found, samples)
}

fn wave_packets() -> List<List<u8>> {
  version_1.encode(one_wave(), Options { packets: 8, spare: 2 })
}

test "a short record becomes the least rough one" {
  (plain, found) = both_estimates(wave_packets()[3..])
  expect plain.samples == [50, 500, 850, 900, 650, 250]
  expect found.samples == [22, 500, 822, 900, 678, 278]
  expect_settled(found, "40.8", "63.5")
}

test "smoothing goes no further than the plain error, and a lucky answer is still an estimate" {
  (plain, found) = both_estimates(wave_packets()[..5])
  expect plain.samples == [100, 500, 700, 900, 800, 200]
  expect found.samples == [0, 500, 800, 900, 700, 300]
  expect_settled(found, "81.6", "163.3")
}

test "of many straight lines, the nearest is taken" {
  packets = version_1.encode([100, 400, 200, 900], Options { packets: 4, spare: 0 })
  (plain, found) = both_estimates(packets[3..])
  expect plain.samples == [150, 150, 150, 650]
  expect found.samples == [-100, 114, 329, 543]
  expect_settled(found, "180.3", "343.9")

  // A line fits so few equations whatever was sent, so its smoothness is no comfort.
  expect found.likely_error == found.error_ceiling
}

test "two samples have no roughness, so they stay where they are" {
  (plain, found) =
    both_estimates(version_1.encode([100, 700], Options { packets: 2, spare: 0 })[..1])
  expect plain.samples == [400, 400] and found.samples == [400, 400]
  expect_settled(found, "300.0", "300.0")
}

fn expect_no_guess(found: SmoothEstimate, plain_error: Str, ceiling: Str) {
  expect found.plain_error.to_fixed(1) == plain_error
  expect found.error_ceiling.to_fixed(1) == ceiling
  expect found.likely_error == found.error_ceiling
}

test "one packet doesn't support a guess, however smooth it looks" {
  (_, longer) = both_estimates([version_1.encode(sea_from(0, 600), Options { record_id: 82 })[0]])
  expect_no_guess(longer, "455.8", "896.0")

  (_, shorter) = both_estimates([version_1.encode(sea_from(0, 96))[16]])
  expect_no_guess(shorter, "455.0", "910.0")
}

test "an eighth of the equations doesn't support a guess, and more do" {
  for id in 0..100 {
    packets = version_1.encode(sea_from(0, 96), Options { record_id: u32(id) })
    (_, found) = both_estimates(packets[..6])
    expect found.likely_error == found.error_ceiling
  }

  (_, found) = both_estimates(version_1.encode(sea_from(0, 96))[..7])
  expect found.likely_error.to_fixed(1) == "145.6" and found.error_ceiling.to_fixed(1) == "785.9"
}

test "four equations don't support a guess, and five do" {
  (_, from_four) = both_estimates(wave_packets()[4..])
  expect_no_guess(from_four, "248.3", "473.8")

  (_, found) = both_estimates(wave_packets()[3..])
  expect found.likely_error.to_fixed(1) == "18.1" and found.error_ceiling.to_fixed(1) == "63.5"
}

test "one packet of a sea runs out of work, and is still within its ceiling" {
  arrived = swell.encode(sea())[..1]
  (_, found) = both_estimates(arrived)
  expect found.samples.size == 3000 and found.packets_lost == 63 and not found.is_settled
  expect rms_difference(sea(), found.samples) <= found.error_ceiling <= 2.0 * found.plain_error
  expect swell.decode_smooth(arrived, 4095) fails :too_large
}

test "a flat record stays flat, and is still an estimate" {
  samples = List.filled(3000, i32(-7))
  (_, found) = both_estimates(swell.encode(samples)[63..])
  expect found.samples == samples
  expect_settled(found, "0.0", "0.0")
}
