// Times each path through the package, from a buoy's record up to the longest that's allowed, and
// checks each of `decode`'s answers. It exits with 1 if one is wrong.

import math
import random
import swell { Decoded, Options }

// Takes the best of as many calls as fit in a fifth of a second, in nanoseconds for each sample.
fn time(name: Str, sample_count: Size, work: fn() -> Size) {
  start = Clock.monotonic()
  var best = 24h
  while Clock.monotonic() - start < 200ms {
    before = Clock.monotonic()
    if work() == 0 { panic("there was no work") }
    best = min(best, Clock.monotonic() - before)
  }

  each_sample = best.float_seconds() * 1e9 / F64(sample_count)
  Console.print("  {name.pad_end(28)} {each_sample.to_fixed(1).pad_start(6)} ns a sample, {best}")
}

fn is_right(decoded: Decoded, sent: [i32], should_be_exact: Bool) -> Bool {
  match decoded {
    :exact(samples) => should_be_exact and samples == sent
    :estimate(found) => {
      squares = math.sum_of_pairs(sent, found.samples, (a, b) => (F64(a) - F64(b)).powi(2))
      not should_be_exact and ((squares / F64(sent.size)).sqrt() - found.rms_error).abs() <= 0.5
    }
  }
}

fn run(sample_count: Size, packet_count: Size, bits: Int) -> Bool {
  var rng = random.new(1)
  samples = List.filled_by(sample_count, _ => i32(rng.below(1 << bits) - (1 << (bits - 1))))
  options = Options { packets: packet_count }
  var packets = swell.encode(samples, options)
  rng.shuffle(edit packets)
  Console.print(
    "{sample_count} samples of {bits} bits, in {packet_count} packets of about {packets[0].size} bytes"
  )
  time("encode", sample_count, () => (swell.encode(samples, options) catch e { panic("{e}") }).size)

  var all_right = true
  for (lost, is_exact) in [(0, true), (packet_count / 8, true), (packet_count / 2, false)] {
    if not is_right(swell.decode(packets[lost..]), samples, is_exact) {
      Log.line("the record is wrong with {lost} packets lost")
      all_right = false
    }

    time("decode, {lost} lost, {if is_exact { "exact" } else { "estimate" }}", sample_count, () => {
      match swell.decode(packets[lost..]) catch e { panic("{e}") } {
        :exact(found) => found.size
        :estimate(found) => found.samples.size
      }
    })
  }

  all_right
}

// Smoothing takes more steps the more is lost, and with one packet it takes all that it may.
fn time_smoothing(sample_count: Size, packet_count: Size) {
  var rng = random.new(1)
  samples = List.filled_by(sample_count, _ => i32(rng.below(4096)))
  packets = swell.encode(samples, Options { packets: packet_count })
  Console.print("{sample_count} samples in {packet_count} packets, smoothed")
  for lost in [packet_count / 2, packet_count * 3 / 4, packet_count - 1] {
    time("decode_smooth, {lost} lost", sample_count, () => {
      match swell.decode_smooth(packets[lost..]) catch e { panic("{e}") } {
        :exact(found) => found.size
        :estimate(found) => found.samples.size
      }
    })
  }
}

// Each stray is from a record of its own, which makes the most to count.
fn time_strays(stray_count: Size) {
  var batch = swell.encode(List.filled_by(3000, i => i32(i)))
  for id in 1..=stray_count {
    batch.push(swell.encode([1, 2, 3], Options { record_id: u32(id) })[0])
  }

  Console.print("3000 samples in 64 packets, and {stray_count.with_noun("stray", "strays")}")
  time("decode, 0 lost, exact", 3000, () => {
    :exact(found) = swell.decode(batch) catch e { panic("{e}") } else panic("nothing was lost")
    found.size
  })
}

fn main() -> u8 {
  results = [
    run(3000, 64, 12),
    run(48_000, 256, 16),
    run(750_000, 64, 16),
    run(12_582_911, 256, 30),
  ]

  time_smoothing(3000, 64)
  time_smoothing(48_000, 256)
  time_strays(1)
  time_strays(20_000)
  if results.has(false) { 1 } else { 0 }
}
