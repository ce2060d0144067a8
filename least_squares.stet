// Finds the smallest lost coefficients that satisfy the padding's equations. The transform keeps
// lengths, so those give the smallest record that agrees with every packet that arrived, which is
// the least-squares estimate.

import math
import ./hadamard
import ./layout { Layout, are_rows, max_block_size, tile_is_table }
import ./tables

// One equation, made orthogonal to those before it by Gram-Schmidt.
type Step {
  padding_row: u8,
  overlaps: List<F64>,  // How much of each earlier direction the equation had.
  length: F64,          // The length of what was left.
}

pub type Projection {
  pub readonly layout: Layout,
  lost_rows: List<u8>,
  steps: List<Step>,
  directions: List<List<F64>>,  // A unit vector for each step, with an item for each lost row.
}
  claim are_rows(@lost_rows, @layout.packet_count) and @directions.size == @steps.size
  claim every i, step in @steps {
    step.overlaps.size == i and step.padding_row < @layout.packet_count
  }
  claim every direction in @directions { direction.size == @lost_rows.size }

// An equation that hasn't been used yet, less its overlaps with the directions so far.
type Candidate { padding_row: u8, overlaps: List<F64>, rest: List<F64> }

spec fn Candidate.is_after(self, step_count: Int, lost_count: Int, layout: Layout) -> Bool {
  @overlaps.size == step_count and @rest.size == lost_count and @padding_row < layout.packet_count
}

// The rank comes from exact arithmetic, so no tolerance has to decide which equations are
// independent. Each step takes the one with the most left, which keeps rounding errors small.
pub fn Projection.new(take lost_rows: List<u8>, layout: Layout, rank: Size) -> Projection {
  proved require are_rows(lost_rows, layout.packet_count), rank <= layout.padding_rows().size

  claim never panics
  claim result.layout == layout

  var candidates = layout.padding_rows().map(padding_row => {
    Candidate { padding_row, overlaps: [], rest: equation(padding_row, lost_rows) }
  })

  var steps = List<Step>(), directions = List<List<F64>>()
  for done in 0..rank {
    invariant steps.size == done and directions.size == done
    invariant every each in candidates { each.is_after(done, lost_rows.size, layout) }

    best = candidates.find_max_by(candidate => math.dot(candidate.rest, candidate.rest))
      else panic("the rank is at most the number of equations")
    Candidate { padding_row, overlaps, rest } = candidates.swap_remove(best)
    length = math.dot(rest, rest).sqrt()
    direction = rest.map(item => item / length)
    for at, edit candidate in candidates {
      invariant every i, each in candidates {
        each.is_after(if i < at { done + 1 } else { done }, lost_rows.size, layout)
      }

      candidate.overlaps.push(remove_overlap(edit candidate.rest, direction))
    }

    steps.push(Step { padding_row, overlaps, length })
    directions.push(direction)
  }

  Projection { layout, lost_rows, steps, directions }
}

// The tile's lost rows have to be zeros.
pub fn Projection.fill_lost_rows(self, edit tile: [F64]) {
  proved require tile.size == @layout.packet_count * @layout.block_size()

  claim never panics

  if @steps.is_empty() { return }

  // Whatever now shows in the padding is what the lost rows would have canceled.
  width = @layout.block_size()
  var leftovers = copy tile
  proof tile_is_table(@layout)
  hadamard.transform_floats(edit leftovers, width)

  // How far each column has to move in each direction.
  var amounts = List.filled(@steps.size, [0.0; max_block_size])
  for i, step in @steps {
    covered = weighted_sum(step.overlaps, amounts[..i], width)
    proof tables.row_is_before(step.padding_row, @layout.packet_count, width)
    for column, leftover in leftovers[Int(step.padding_row) * width..][..width] {
      amounts[i][column] = -(leftover + covered[column]) / step.length
    }
  }

  var weights = List.filled(@steps.size, 0.0)
  for i, row in @lost_rows {
    for k, direction in @directions { weights[k] = direction[i] }
    proof tables.row_is_before(row, @layout.packet_count, width)
    tile[Int(row) * width..][..width].copy_from(weighted_sum(weights, amounts, width)[..width])
  }
}

// If one more row's value were known, how would the estimate follow? Returns how far each data row
// of a column moves, when `row` moves by one. The padding mustn't already determine that row.
//
// This takes one transform. `Freedom.new` reads the same numbers from a matrix that costs far more,
// and says why.
pub fn Projection.influence_of(self, row: u8) -> List<F64> {
  proved require row < @layout.packet_count

  claim never panics
  claim result.size == @layout.data_row_count()

  free = @free_part(row)
  var column = List.filled(@layout.packet_count, 0.0)
  for i, lost_row in @lost_rows { column[lost_row] = free[i] }
  hadamard.transform_floats(edit column)
  @layout.data_rows().map(other => column[other] / column[row])
}

// The part of a row's equation that doesn't follow from the padding's.
pub fn Projection.free_part(self, row: u8) -> List<F64> {
  claim never panics
  claim result.size == @lost_count()

  // If the padding nearly determines the row, very little is left, and callers divide by its
  // square. So a second pass removes the overlaps that the first one's rounding leaves.
  var free = equation(row, @lost_rows)
  for _ in 0..2 {
    for direction in @directions { _ = remove_overlap(edit free, direction) }
  }

  free
}

pub fn Projection.lost_count(self) -> Size { @lost_rows.size }

fn equation(row: u8, lost_rows: [u8]) -> List<F64> {
  lost_rows.map(lost_row => if hadamard.is_negative(row, lost_row) { -1.0 } else { 1.0 })
}

// Subtracts a vector's part in a direction, and returns the size of that part.
fn remove_overlap(edit vector: [F64], direction: [F64]) -> F64 {
  overlap = math.dot(vector, direction)
  add_multiple(edit vector, -overlap, direction)
  overlap
}

pub simd fn add_multiple(edit values: [F64], factor: F64, other: [F64]) {
  require other.size == values.size

  for i in 0..values.size { values[i] += factor * other[i] }
}

// Adds up at least the first `width` items of the runs, half a run at a time, since that's as much
// as the registers hold.
simd fn weighted_sum(
  weights: [F64],
  runs: [[F64; max_block_size]],
  width: Size,
) -> [F64; max_block_size] {
  require weights.size == runs.size, width <= max_block_size

  var total = [0.0; max_block_size]
  for half in 0..width.ceil_div(32) {
    var sums = [0.0; 32]
    for i, weight in weights {
      for k in 0..32 { sums[k] += weight * runs[i][32 * half + k] }
    }

    total[32 * half..][..32].copy_from(sums)
  }

  total
}
