// The sample records that tests send.

import math
import random
import swell { Options }

// Samples of up to this many bits.
pub fn noise(size: Size, bits: Int, seed: Int) -> List<i32> {
  var rng = random.new(seed)
  List.filled_by(size, _ => i32(rng.below(1 << bits) - (1 << (bits - 1))))
}

// A stretch of a sea that has three waves.
pub fn sea_from(start: Int, size: Size) -> List<i32> {
  List.filled_by(size, i => {
    turn = math.tau * F64(start + i)
    height = 600.0 * (turn / 24.0).sin()
      + 250.0 * (turn / 15.4 + 1.0).sin()
      + 80.0 * (turn / 7.3 + 2.0).sin()
    i32(height.round().to_int() else panic("it's small"))
  })
}

pub fn sea() -> List<i32> { sea_from(0, 3000) }
pub fn later_sea() -> List<i32> { sea_from(3000, 3000) }
pub fn longer_sea() -> List<i32> { sea_from(0, 6000) }

// The sea, with a little noise on top.
pub fn noisy_sea(size: Size, seed: Int) -> List<i32> {
  heights = sea_from(0, size)
  static = noise(size, 6, seed)
  List.filled_by(size, i => heights[i] + static[i])
}

// These are like white noise.
pub fn rough_readings() -> List<i32> { List.filled_by(3000, i => i32(7919 * i * i % 1009 - 504)) }

pub fn one_wave() -> List<i32> { [0, 500, 800, 900, 700, 300] }

// The record of the worked examples, which is short enough to give in full.
pub fn record_w() -> List<i32> {
  [0, 500, 800, 900, 700, 300, -200, -600, -900, -800, -500, -100, 400]
}

pub const w_options = Options { packets: 4, spare: 0, record_id: 7 }
