import ./arrivals
import ./equations { Equations }
import ./estimate { Fit }
import ./model { Model, Shape, bends, norm, without }
import ./swell { Options }
import ./tests/helpers/records { noise }

// Sends the samples with none spare, and only lets the first few packets arrive.
fn fit_and_model(samples: [i32], packets: Int, kept: Size) -> (Fit, Model, List<List<F64>>) {
  sent = swell.encode(samples, Options { packets, spare: 0 })
  arrived = arrivals.collect(arrivals.undamaged(sent[..kept]))
  fit = estimate.fit(arrived, Equations(arrived.lost_rows(), arrived.header.layout))
  expected = Model(samples, Shape.shortest(samples.size, packets, 0), 0)
  basis = expected.basis(List.filled_by(kept, i => i))
  (fit, expected, basis)
}

// One equation always leaves a tie, and two or three leave the gentlest curves to be found.
test "a search settles on the model's least rough record" {
  (size, packets) = each((4, 4), (7, 8), (13, 4), (16, 16), (29, 16), (64, 64))
  (fit, expected, basis) = fit_and_model(noise(size, 32, size), packets, each(1, 2, 3))
  start = fit.centered_samples()
  found = search(start, Freedom(fit), 1000)
  expect found.is_settled
  for i, ideal in expected.least_rough(basis) {
    expect (F64(expected.mean) + start[i] + found.change[i] - ideal).abs() <= 1e-7 * fit.rms_signal
  }
}

test "a search that runs out of steps says so, and has the best that it found" {
  (fit, _, basis) = fit_and_model(noise(60, 16, 1), 16, 4)
  start = fit.centered_samples()
  var last_size = F64.infinity()
  for max_steps in 0..20 {
    found = search(start, Freedom(fit), max_steps)
    expect not found.is_settled
    expect norm(without(found.change, basis)).is_near(norm(found.change), 1e-9)

    size = norm(bends(List.filled_by(start.size, i => start[i] + found.change[i])))
    expect size < last_size
    last_size = size
  }
}
