// Smooth estimates, as a user of the package gets them from the packets that `encode` writes.

import swell { Options }
import ./helpers/answers { both_estimates, expect_good_guess, expect_settled, rms_difference }
import ./helpers/records { noisy_sea, one_wave, record_w, rough_readings, sea, sea_from, w_options }

// Several of the plain samples are halves before rounding, such as 440.5 and 859.5, so this notices
// even a tiny change to the arithmetic.
test "a short record that lost a packet has both estimates as recorded" {
  (plain, found) = both_estimates(swell.encode(record_w(), w_options)[1..])
  expect plain.samples == [-119, 440, 860, 900, 760, 419, -140, -600, -840, -740, -500, -40, 340]
  expect found.samples == [-27, 486, 814, 900, 714, 327, -186, -600, -886, -786, -500, -86, 386]
  expect_settled(found, "66.0", "117.0")
  expect found.likely_error.to_fixed(1) == "15.0"
}

// The plain error, the smooth one, the likely error and the ceiling, when the first packets are
// lost.
fn errors_in_readme(samples: [i32], lost: Size) -> Text {
  (_, found) = both_estimates(swell.encode(samples)[lost..])
  expect found.is_settled
  error = rms_difference(samples, found.samples)
  errors = [found.plain_error, error, found.likely_error, found.error_ceiling]
  errors.map(each => each.to_fixed(1)).join(" ")
}

test errors_in_readme {
  sea(), 18            => "102.5 1.3 1.4 204.9"
  sea(), 24            => "192.0 3.0 3.2 383.6"
  sea(), 36            => "294.9 10.7 12.4 587.3"
  sea(), 48            => "370.7 50.2 49.4 733.7"
  sea(), 56            => "421.7 180.6 94.8 799.3"
  sea(), 60            => "441.1 527.6 882.2 882.2"
  rough_readings(), 18 => "71.2 94.3 101.2 135.4"
  rough_readings(), 24 => "119.9 169.4 179.7 239.8"
  rough_readings(), 48 => "233.6 332.2 467.1 467.1"
}

test "the likely error is a good guess for smooth, noisy and rough readings" {
  samples = each(sea(), noisy_sea(3000, 1), rough_readings())
  lost = each(18, 32, 44, 54)
  (_, found) = both_estimates(swell.encode(samples, Options { record_id: u32(lost) })[lost..])
  expect_good_guess(found, samples)
}

// Each packet of these records brings one equation, or two for the sea.
test "four equations, or an eighth of them, don't support a guess, and more do" {
  (packets, too_few) = each(
    (swell.encode(one_wave(), Options { packets: 8, spare: 2 }), 4),
    (swell.encode(sea_from(0, 96)), 6),
  )
  (_, unsupported) = both_estimates(packets.last_items(too_few))
  expect unsupported.likely_error == unsupported.error_ceiling

  (_, supported) = both_estimates(packets.last_items(too_few + 1))
  expect supported.likely_error < supported.error_ceiling
}

test "one packet of a sea runs out of work, and is still within its ceiling" {
  arrived = swell.encode(sea())[..1]
  (_, found) = both_estimates(arrived)
  expect found.samples.size == 3000 and found.packets_lost == 63 and not found.is_settled
  expect rms_difference(sea(), found.samples) <= found.error_ceiling <= 2.0 * found.plain_error
  expect swell.decode_smooth(arrived, 4095) fails :too_large
}

test "a flat record stays flat, and is still an estimate" {
  samples = List.filled(3000, i32(-7))
  (_, found) = both_estimates(swell.encode(samples)[63..])
  expect found.samples == samples
  expect_settled(found, "0.0", "0.0")
}
