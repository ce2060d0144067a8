// Sends 25 minutes of a buoy's readings over a link that gets worse and worse, and draws the first
// three waves of what arrives, as both kinds of estimate have them.

import math
import random
import swell

const columns = 72
const half_height = 4
const millimeters_per_line = 300

// Heights in millimeters, twice a second: a 12-second swell under a shorter chop.
fn buoy_record() -> List<i32> {
  List.filled_by(3000, i => {
    seconds = F64(i) / 2.0
    height = 950.0 * (math.tau * seconds / 12.0).sin() + 150.0 * (math.tau * seconds / 4.7).sin()
    i32(height.round().to_int() else panic("a wave is about a meter high"))
  })
}

fn draw(samples: [i32]) {
  for line in reverse -half_height..=half_height {
    var text = "  "
    for sample in samples[..columns] {
      level = (Int(sample) + millimeters_per_line / 2).floor_div(millimeters_per_line)
      text.push(if level.clamp(-half_height, half_height) == line { '*' } else { ' ' })
    }

    Console.print(text.trim_end())
  }
}

fn main() {
  var packets = swell.encode(buoy_record())
  Console.print("Sent 3000 samples in {packets.size} packets of about {packets[0].size} bytes.")

  var rng = random.new(1)
  rng.shuffle(edit packets)
  for lost in [10, 18, 24, 36] {
    match swell.decode(packets[lost..]) {
      :exact(samples) => {
        Console.print("\n{lost} lost: exact")
        draw(samples)
      }
      :estimate(found) => {
        error = found.rms_error.to_fixed(0)
        signal = found.rms_signal.to_fixed(0)
        Console.print(
          "\n{lost} lost: a plain estimate, with {error} mm of noise on {signal} mm of waves"
        )
        draw(found.samples)
      }
    }

    if swell.decode_smooth(packets[lost..]) is :estimate(found) {
      likely = found.likely_error.to_fixed(0)
      ceiling = found.error_ceiling.to_fixed(0)
      kind = if found.is_settled { "a smooth estimate" } else { "an unsettled smooth estimate" }
      Console.print("{lost} lost: {kind}, likely off by {likely} mm, and at most by {ceiling} mm")
      draw(found.samples)
    }
  }
}
