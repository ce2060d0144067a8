import random
import ./arrivals
import ./encoder
import ./equations { Equations }
import ./layout { Layout }
import ./model { Model, Shape }
import ./tests/helpers/deliveries { pick, shuffled_numbers }
import ./tests/helpers/records { noise }

// The layouts include rows of several blocks, columns of several bands, and rows that are longer
// than they need to be.
test "a change loses just its part along the equations that arrived" (seed: u32) {
  var rng = random.new(seed)
  packet_bits = 1 + rng.below(6)
  packet_count = 1 << packet_bits
  row_size = 1 << rng.below(9 - packet_bits)
  sample_count = 1 + rng.below(min(packet_count * row_size, 150))
  samples = noise(sample_count, 16, seed)
  layout = Layout { sample_count, packet_count, row_size }
  version = each(1, 2)
  packets = encoder.encode(samples, layout, seed, u8(version))

  // Fewer packets arrive than there are data rows, or just as many, which may not be enough.
  numbers = shuffled_numbers(packet_count, edit rng)[..1 + rng.below(layout.data_row_count())]
  received = pick(packets, numbers)
  arrived = arrivals.collect(arrivals.undamaged(received))
  known = Equations(arrived.lost_rows(), layout)
  if known.is_determined() { return }

  var change = List.filled_by(sample_count, _ => rng.float() - 0.5), expected = copy change
  basis =
    Model(samples, Shape { sample_count, packet_count, row_size }, seed, version).basis(numbers)
  for direction in basis {
    overlap = math.dot(change, direction)
    for i in 0..sample_count { expected[i] -= overlap * direction[i] }
  }

  fit = estimate.fit(arrived, known)
  expect fit.missing_equations == sample_count - basis.size

  var freedom = Freedom(fit)
  freedom.restrict(edit change)
  for i, value in change { expect (value - expected[i]).abs() <= 1e-10 }
}
