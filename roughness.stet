// Finds the least rough record that agrees with the packets, by conjugate gradients.
//
// A bend is a - 2b + c for three neighbors, and roughness is the sum of the bends' squares. Adding
// a straight line changes no bend, so if the packets allow one to be added, there's a tie. But no
// slope has a part along such a line, so the search ends at the record that's nearest its start.

import math
import ./freedom { Freedom }
import ./least_squares { add_multiple }

// A long, gentle curve hardly changes the roughness, so short steps or a small slope can hide a
// large error. The search therefore goes on almost until rounding, at about 1e-15, is all that's
// left. It mustn't go further, since it would then follow that noise away from the packets.
const tolerance = 1e-13

pub data Search { change: List<F64>, is_settled: Bool }

// Returns what to add to `start`. Each step makes the sum less rough, and keeps it in agreement
// with the packets, so a search that runs out of steps still has its best so far.
pub fn search(start: [F64], take freedom: Freedom, max_steps: Size) -> Search {
  proved require start.size == freedom.header.layout.sample_count

  claim never panics
  claim result.change.size == start.size
  claim Freedom.restrict.calls.size <= max_steps

  var allowed = freedom
  var change = List.filled(start.size, 0.0), direction = copy change, slope = copy change
  var bends = List.filled(start.size + 2, 0.0), direction_bends = copy bends
  find_bends(start, edit bends)
  first_roughness = math.dot(bends, bends)
  var last_steepness = F64.infinity()
  for _ in 0..max_steps {
    // The slope is worked out afresh, since updating it would square the effect of rounding.
    second_differences(bends, edit slope)
    allowed.restrict(edit slope)
    steepness = math.dot(slope, slope)
    roughness = math.dot(bends, bends)
    if is_negligible(steepness, roughness) or is_negligible(roughness, first_roughness) {
      return Search { change, is_settled: true }
    }

    turn(edit direction, steepness / last_steepness, slope)
    last_steepness = steepness
    find_bends(direction, edit direction_bends)
    length = steepness / math.dot(direction_bends, direction_bends)
    add_multiple(edit change, length, direction)
    add_multiple(edit bends, length, direction_bends)
  }

  Search { change, is_settled: false }
}

fn is_negligible(square: F64, other_square: F64) -> Bool {
  square <= tolerance * tolerance * other_square
}

// The bends keep two zeros at each end. Their own second differences are then the slope of half
// the roughness, even for the first and last samples.
fn find_bends(values: [F64], edit bends: [F64]) {
  require bends.size == values.size + 2

  if values.size > 2 { second_differences(values, edit bends[2..values.size]) }
}

// Subtracting neighbors first is exact wherever they're close.
simd fn second_differences(values: [F64], edit differences: [F64]) {
  require values.size == differences.size + 2

  for i in 0..differences.size {
    differences[i] = (values[i] - values[i + 1]) + (values[i + 2] - values[i + 1])
  }
}

simd fn turn(edit direction: [F64], kept: F64, slope: [F64]) {
  require slope.size == direction.size

  for i in 0..direction.size { direction[i] = kept * direction[i] - slope[i] }
}
