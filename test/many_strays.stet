// Times decoding among one packet each of 200,000 other records. That's enough to show up any work
// that grows with the square of their number, even on a busy machine.

import swell { Options }

// This is half a second for each 20,000, and about fifty times what it takes.
const time_limit = 5s

fn main() -> u8 {
  own = swell.encode(List.filled_by(3000, i => i32(i % 24 * 50)))[24..]
  var batch = copy own
  for id in 1..=200_000 {
    batch.push(swell.encode([1, 2, 3], Options { record_id: u32(id) })[0])
  }

  start = Clock.monotonic()
  plain = swell.decode(batch)
  smooth = swell.decode_smooth(batch)
  elapsed = Clock.monotonic() - start
  if plain != swell.decode(own) or smooth != swell.decode_smooth(own) {
    Log.line("the strays changed the answer")
    return 1
  }

  if elapsed > time_limit {
    Log.line("decoding both ways took {elapsed}")
    return 1
  }

  0
}
