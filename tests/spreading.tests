// Where in a record the plain error lands, as a user of the package sees it.

import math
import swell { Options }
import ../model { sea_from }

// Sends the samples under each of the ids 0 to 99, and returns each estimate's squared errors.
fn squared_errors(samples: [i32], options: Options, lost: [Int]) -> List<List<F64>> {
  kept = List.filled_by(options.packets, number => number).filter(number => not lost.has(number))
  List.filled_by(100, id => {
    packets = swell.encode(samples, Options { ..options, record_id: u32(id) })
    :estimate(found) = swell.decode(kept.map(number => packets[number]))
      else panic("the id doesn't decide which losses are solved")
    List.filled_by(samples.size, i => (F64(samples[i]) - F64(found.samples[i])).powi(2))
  })
}

// The largest share of the total that's in any stretch of a tenth of the record.
fn worst_tenth(squares: [F64]) -> F64 {
  length = squares.size.ceil_div(10)
  var stretch = math.sum(squares[..length]), worst = stretch
  for i in length..squares.size {
    stretch += squares[i] - squares[i - length]
    worst = max(worst, stretch)
  }

  worst / math.sum(squares)
}

fn added_up(records: [List<F64>]) -> List<F64> {
  List.filled_by(records[0].size, i => records.sum(squares => squares[i]))
}

test "the error doesn't gather at the start of a record that only just needs its last row" {
  (size, packets, first_lost, last_lost) =
    each((3100, 8, 0, 3), (1060, 2, 0, 0), (3600, 16, 6, 13), (3600, 32, 13, 30))
  lost = List.filled_by(last_lost + 1 - first_lost, i => first_lost + i)
  expect worst_tenth(added_up(squared_errors(sea_from(0, size), Options { packets }, lost))) <= 0.25
}
