// Where in a record the plain error lands, as a user of the package sees it.

import math
import random
import swell { Options }
import ../model { Shape }
import ./helpers/answers { plain_estimate }
import ./helpers/deliveries { pick, shuffled_numbers }
import ./helpers/records { sea_from }

// Sends the samples under each of the ids 0 to 99, and returns each estimate's squared errors.
fn squared_errors(samples: [i32], options: Options, lost: [Int]) -> List<List<F64>> {
  kept = List.filled_by(options.packets, number => number).filter(number => not lost.has(number))
  List.filled_by(100, id => {
    packets = swell.encode(samples, Options { ..options, record_id: u32(id) })
    found = plain_estimate(pick(packets, kept))
    List.filled_by(samples.size, i => (F64(samples[i]) - F64(found.samples[i])).powi(2))
  })
}

// The largest share of the total that's in any stretch of a tenth of the record.
fn worst_tenth(squares: [F64]) -> F64 {
  length = squares.size.ceil_div(10)
  var stretch = math.sum(squares[..length]), worst = stretch
  for i in length..squares.size {
    stretch += squares[i] - squares[i - length]
    worst = max(worst, stretch)
  }

  worst / math.sum(squares)
}

fn added_up(records: [List<F64>]) -> List<F64> {
  List.filled_by(records[0].size, i => records.sum(squares => squares[i]))
}

// Adding up wouldn't notice if each record had a spoiled stretch in a different place.
fn usual_worst_tenth(records: [List<F64>]) -> F64 {
  records.sum(squares => worst_tenth(squares)) / F64(records.size)
}

test "the error doesn't gather at the start of a record that only just needs its last row" {
  (size, packets, first_lost, last_lost) =
    each((3100, 8, 0, 3), (1060, 2, 0, 0), (3600, 16, 6, 13), (3600, 32, 13, 30))
  lost = List.filled_by(last_lost + 1 - first_lost, i => first_lost + i)
  records = squared_errors(sea_from(0, size), Options { packets }, lost)
  expect worst_tenth(added_up(records)) <= 0.25
  expect usual_worst_tenth(records) <= 0.25
}

// Half of the lengths only just need their last row.
fn any_length(options: Options, edit rng: random.Rng) -> Size {
  size = 1000 + rng.below(1500)
  row_size = swell.plan(size, options).padded_size / options.packets
  if rng.chance(0.5) { size } else { size.round_up(row_size) + 10 + rng.below(30) }
}

// An order to lose the packets in: at random, as a burst, or with closely related rows first.
fn any_order(shape: Shape, edit rng: random.Rng) -> List<Int> {
  numbers = shuffled_numbers(shape.packet_count, edit rng)
  rows = shape.sending_order()
  first = numbers[0]
  match rng.below(4) {
    0 => numbers
    1 => numbers.sorted_by(number => (number - first).floor_mod(shape.packet_count))
    2 => numbers.sorted_by(number => rows[number] ^ first)
    else => numbers.sorted_by(number => (rows[number] ^ first).count_ones())
  }
}

test "no tenth of a sea has over a quarter of the error, whatever the options and losses" (
  seed: u32,
) {
  set_time_limit(120s)
  var rng = random.new(seed)
  packets = 2 << rng.below(8)
  spare = rng.below(packets - 1)
  options = Options { packets, spare }
  samples = sea_from(rng.below(10_000), any_length(options, edit rng))
  shape = Shape.shortest(samples.size, packets, spare)
  order = any_order(shape, edit rng)

  // The error is least even when a loss is only just too large, so most of them are.
  sent = swell.encode(samples, options)
  var count = 1
  while swell.decode(pick(sent, order[count..])) is :exact(_) { count += 1 }
  if rng.chance(0.3) { count += rng.below(packets - count) }

  // An estimate lacks an equation for each sample of some row, and the last row has the fewest.
  last_row_size = (samples.size - 1) % shape.row_size + 1
  missing = max(last_row_size, samples.size - (packets - count) * shape.row_size)
  if missing < 10 { return }

  records = squared_errors(samples, options, order[..count])
  expect worst_tenth(added_up(records)) <= 0.25

  // A single record is uneven by chance, unless many equations are missing.
  if missing >= 100 { expect usual_worst_tenth(records) <= 0.25 }
}

// These losses put 70% of the error or more in the last row, whose few samples may fall on crests.
test "the error is spread even when a few samples have most of it" {
  set_time_limit(120s)
  (size, packets, spare) = each((1546, 64, 57), (1034, 256, 247), (1038, 256, 247))
  rows = Shape.shortest(size, packets, spare).sending_order()
  lost = List
    .filled_by(packets, number => number)
    .filter(number => (rows[number] ^ (packets - 1)).count_ones() != 1)
  records = squared_errors(sea_from(0, size), Options { packets, spare }, lost)
  expect worst_tenth(added_up(records)) <= 0.25
}
