// Losses whose equations are so nearly dependent that an estimate's rounding errors matter.

import random
import swell { Options }
import ../model { Model, Shape }
import ./helpers/answers { both_estimates, is_within, rms_difference }
import ./helpers/deliveries { pick, shuffled_numbers }
import ./helpers/records { noise }

// A longer search found these. Each has a bit for each of 256 packets, which is set if it's lost.
const hard_losses: List<(Int, List<u64>)> = [
  (64, [0x44c18028ccc04044, 0x4402411c08040204, 0x2780488a0060182c, 0x80600ab171850442]),
  (128, [0x2fbba31c4ed360ad, 0x89139d7ca5ff6250, 0x43b02c15b33c7f83, 0x3eb2662ad55a5854]),
  (128, [0xeeec3780c11cf08b, 0x3240b17ffbe1ecbc, 0x53eb0d0b33235c48, 0xec32e2023da396df]),
  (128, [0xb9e9244629418d59, 0xb8eba103c23fef08, 0xe5ae7727e15eee44, 0x722d4f65dc070b66]),
]

test "one loss too many gives an estimate, whose error is as reported" {
  (spare, lost) = hard_losses[each(0..hard_losses.size)]
  samples = noise((256 - spare) * 16 - 8, 24, 1)
  var arrived = List<List<u8>>()
  for number, bytes in swell.encode(samples, Options { packets: 256, spare }) {
    if (lost[number / 64] >> (number % 64)) & 1 == 0 { arrived.push(bytes) }
  }

  (found, smooth) = both_estimates(arrived)
  error = rms_difference(samples, found.samples)
  expect (found.rms_error - error).abs() <= 0.5 + 1e-6 * found.rms_signal

  smooth_error = rms_difference(samples, smooth.samples)
  expect smooth.is_settled and smooth_error <= smooth.error_ceiling + 0.5 + 1e-6 * found.rms_signal
}

// Finds as many rows to lose as there are equations, such that the equations only just fix them.
// It starts with `first`, takes others at random, and tries every choice of the last three.
fn barely_fixed_rows(equations: [Int], first: [Int], others: [Int]) -> List<Int> {
  var lost = List<Int>()
  var left = equations.map(equation => List.filled_by(256, row => {
    if (equation & row).count_ones() % 2 == 0 { 1.0 } else { -1.0 }
  }))

  for row in first + others {
    pivot = left.find_max_by(equation => equation[row].abs()) else panic("three are left")
    if left.size == 3 or left[pivot][row].abs() < 1e-3 { continue }
    used = left.swap_remove(pivot)
    for edit equation in left {
      factor = equation[row] / used[row]
      for i in 0..256 { equation[i] -= factor * used[i] }
    }

    lost.push(row)
  }

  // What's less than 1e-7 is taken to be zero, which would leave them undetermined.
  [x, y, z] = left else panic("a Hadamard matrix's rows are independent")
  rows = others.filter(row => not lost.has(row))
  var least = F64.infinity(), last = [0, 0, 0]
  for i, a in rows {
    for j, b in rows[..i] {
      normal = [y[a] * z[b] - z[a] * y[b], z[a] * x[b] - x[a] * z[b], x[a] * y[b] - y[a] * x[b]]
      for c in rows[..j] {
        volume = (normal[0] * x[c] + normal[1] * y[c] + normal[2] * z[c]).abs()
        if 1e-7 < volume < least { (least, last) = (volume, [a, b, c]) }
      }
    }
  }

  lost + last
}

// Rows of two, the last of which is half padding.
fn shape_with(spare: Int) -> Shape {
  Shape { sample_count: 2 * (256 - spare) - 1, packet_count: 256, row_size: 2 }
}

// None of the equations that arrive follows from the others, so the model mustn't leave any out.
fn expect_least_squares(shape: Shape, lost_rows: [Int], seed: u32) {
  samples = noise(shape.sample_count, 32, seed)
  packets = swell.encode(samples, Options { packets: 256, spare: 0, record_id: seed })
  order = shape.sending_order()
  numbers = List.filled_by(256, i => i).filter(i => not lost_rows.has(order[i]))
  (found, smooth) = both_estimates(pick(packets, numbers))

  model = Model(samples, shape, seed)
  basis = model.basis(numbers, tolerance: 0.0)
  ideal = model.estimate(basis)
  margin = 0.5 + 1e-6 * found.rms_signal
  expect (found.rms_error - rms_difference(samples, ideal)).abs() <= margin
  for i, sample in found.samples { expect is_within(sample, ideal[i], margin) }

  (smooth_ideal, _) = model.smooth_estimate(basis)
  expect smooth.is_settled
  for i, sample in smooth.samples { expect is_within(sample, smooth_ideal[i], margin) }
}

// There are two sets of equations that an estimate solves: the padding's, and those with the last
// row's padding too.
test "an estimate is the least-squares one when its equations only just fix it" (seed: u32) {
  var rng = random.new(seed)
  rows = shuffled_numbers(256, edit rng)
  shape = shape_with(80 + rng.below(48))
  data_rows = shape.data_rows()
  padding = rows.filter(row => not data_rows.has(row))
  last_row = data_rows[data_rows.size - 1]
  expect_least_squares(shape, barely_fixed_rows(padding + [last_row], [], rows), seed)

  // The padding can't make up for all the rows whose bits are among a data row's.
  group = rows.filter(row => row & ~data_rows[0] == 0)
  others = rows.filter(row => not group.has(row))
  expect_least_squares(shape, [group[0]] + barely_fixed_rows(padding, group[1..], others), seed)
}
