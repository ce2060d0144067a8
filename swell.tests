// Plans: which options are refused, which rows a record gets, and which losses are sure to be
// solved.

import random
import ./tests/helpers/answers { shape_for }

test "options that make no sense are refused" {
  for packets in [Int.min_value(), -4, 0, 3, 48, 512] {
    expect encode([1], Options { packets }) fails :bad_packet_count
  }

  for spare in [-1, 64, Int.max_value()] { expect encode([1], Options { spare }) fails :bad_spare }
  expect plan(12_582_912).spare == 16
  expect plan(12_582_913) fails :too_many_samples
}

fn refusal_of(sample_count: Size, packets: Int, spare: Int) -> Text? {
  _ = plan(sample_count, Options { packets, spare }) catch reason { return "{reason}" }
  none
}

// The count of packets is judged first, then the spare ones, and then the length.
test refusal_of {
  20_000_000, 3, -1 => "the number of packets has to be a power of two from 1 to 256"
  20_000_000, 4, -1 => "the number of spare packets has to be from 0 to one less than all of them"
  20_000_000, 4, 0  => "the record would have more than 16,777,216 values with its padding"
}

test "a plan counts the padding that rounding up adds" {
  expect plan(3072)
    == Plan { spare: 16, guaranteed_losses: 3, max_packet_size: 489, padded_size: 4096 }
  expect plan(2048)
    == Plan { spare: 32, guaranteed_losses: 7, max_packet_size: 489, padded_size: 4096 }
  expect plan(2048, Options { spare: 0 }).spare == 0
}

// Whether a loss is solved depends on which rows are padding, and on which packet has each row.
test "every count of packets and of spare ones has the model's rows" {
  for packet_bits in 0..=8 {
    packets = 1 << packet_bits
    for spare in 0..packets {
      options = Options { packets, spare }
      for size in [packets - spare, 4 * (packets - spare) + 1] {
        expected = shape_for(size, options)
        data_rows = expected.data_rows()
        found = layout_for(size, options)
        expect found.row_size == expected.row_size
        expect found.data_rows().map(row => Int(row)) == data_rows
        expect found.sending_order().map(row => Int(row)) == expected.sending_order()
        expect found.padding_rows().all(row => not data_rows.has(row))
        expect plan(size, options).spare == packets - data_rows.size
      }
    }
  }
}

test "any loss within the guarantee is solved" {
  // Every pattern of loss from 16 packets is tried, against each amount of padding that first
  // guarantees more.
  (spare, guaranteed) = each((1, 1), (5, 3), (11, 7), (15, 15))
  shape = layout_for(16 - spare, Options { packets: 16, spare })
  expect shape.guaranteed_losses() == guaranteed

  all_rows = shape.sending_order()
  for mask in 0..1 << 16 {
    if mask.count_ones() != guaranteed { continue }
    expect Equations(all_rows.filter(row => (mask >> row) & 1 == 1), shape).is_determined()
  }
}

// The hardest losses are rows that differ in only a few bits. One short of a whole such group has
// to be solved, however many packets there are.
test "the guarantee holds for closely related rows" (seed: u32) {
  var rng = random.new(seed)
  packets = 32 << rng.below(4)
  shape = layout_for(1 + rng.below(packets), Options { packets, spare: 0 })
  corner = u8(rng.below(packets))
  lost = shape.sending_order().sorted_by(row => row ^ corner)[..shape.guaranteed_losses()]
  expect Equations(lost, shape).is_determined()
}
