// That each of the receiver's steps undoes one of the sender's.

part of exact

spec fn is_restored_to(rows: [Int], record: [i32], header: Header, count: Int) -> Bool {
  layout = header.layout
  every data_row in 0..layout.data_row_count() {
    every block in 0..count {
      layout.run_of(rows, data_row, block) == restored_run(record, header, data_row, block)
    }
  }
}

spec fn restored_run(record: [i32], header: Header, data_row: Int, block: Int) -> [Int] {
  run = row_of(sent.transformed_row(record, header, data_row), header.layout.block_size(), block)
  scaled(run, header.layout.packet_count)
}

spec fn is_gathered_to(
  before: [Int],
  after: [Int],
  tile: [Int],
  header: Header,
  block: Size,
  count: Int,
) -> Bool {
  layout = header.layout
  after.size == before.size and every data_row, row in layout.data_rows() {
    every each in 0..layout.block_count() {
      layout.run_of(after, data_row, each)
        == if each == block and data_row < count {
          wrapped(
            flipped(row_of(tile, layout.block_size(), row), Signs(header).for_dealing(row, block))
          )
        } else {
          layout.run_of(before, data_row, each)
        }
    }
  }
}

proof fn tile_is_restored(
  arrived: Arrivals,
  known: equations.Equations,
  record: [i32],
  kept: [Int],
  filled: [Int],
  block: Size,
) {
  spec layout = arrived.header.layout
  spec width = layout.block_size()

  require known.layout == layout, known.is_determined(), arrived.lack(known.lost_rows)
  require arrived.agree_with(record), block < layout.block_count()
  require kept.size == layout.packet_count * width,
    arrived.is_tile(kept, block),
    known.is_filled(kept, filled)

  spec dealt = sent.dealt_tile(record, arrived.header, block)
  claim wrapped(plain(filled, width)) == scaled(dealt, layout.packet_count)

  limit = layout.row_size * sent.max_distance
  order = layout.sending_order()
  sent.dealt_tile_is(record, arrived.header, block)
  prove every row in layout.padding_rows() { row_of(dealt, width, row) == zeros(width) } by {
    sent.dealt_run_is(record, arrived.header, row, block)
  }

  prove every row in order {
    row_of(kept, width, row)
      == if known.lost_rows.has(row) {
        zeros(width)
      } else {
        row_of(plain(dealt, width), width, row)
      }
  }

  prove layout.packet_count * limit < 1 << 56
  equations.fills_exactly(known, kept, filled, dealt, limit)
  tile_is_table(layout)
  hadamard.undoes_itself(dealt, layout.packet_count, width)
  scaling_does_not_wrap(dealt, limit, layout.packet_count)
}

proof fn scaling_does_not_wrap(values: [Int], limit: Int, factor: Size) {
  require hadamard.are_within(values, limit), factor * limit < 1 << 63

  claim wrapped(scaled(values, factor)) == scaled(values, factor)
}

proof fn row_of_scaled(values: [Int], factor: Int, width: Size, count: Int, row: Size) {
  require row < count, values.size == count * width

  claim row_of(scaled(values, factor), width, row) == scaled(row_of(values, width, row), factor)
}

proof fn flipping_undoes_itself(values: [Int], signs: u64, factor: Int) {
  claim flipped(scaled(flipped(values, signs), factor), signs) == scaled(values, factor)
}

proof fn run_is_restored(record: [i32], header: Header, data_row: Size, block: Size) {
  spec layout = header.layout

  require data_row < layout.data_row_count(), block < layout.block_count()

  spec row = layout.data_rows()[data_row]
  spec signs = Signs(header).for_dealing(row, block)
  spec dealt = sent.dealt_tile(record, header, block)
  claim wrapped(
    flipped(row_of(scaled(dealt, layout.packet_count), layout.block_size(), row), signs)
  ) == restored_run(record, header, data_row, block)

  sent.dealt_tile_is(record, header, block)
  sent.dealt_data_run_is(record, header, data_row, block)
  sent.transformed_row_is(record, header, data_row)
  whole_row = sent.transformed_row(record, header, data_row)
  run = row_of(whole_row, layout.block_size(), block)
  row_of_scaled(dealt, layout.packet_count, layout.block_size(), layout.packet_count, row)
  flipping_undoes_itself(run, signs, layout.packet_count)
  scaling_does_not_wrap(run, layout.row_size * sent.max_distance, layout.packet_count)
}

proof fn block_is_restored(
  before: [Int],
  after: [Int],
  tile: [Int],
  record: [i32],
  header: Header,
  block: Size,
) {
  spec layout = header.layout

  require block < layout.block_count(), is_restored_to(before, record, header, block)
  require is_gathered_to(before, after, tile, header, block, layout.data_row_count())
  require tile == scaled(sent.dealt_tile(record, header, block), layout.packet_count)

  claim is_restored_to(after, record, header, block + 1)

  prove every data_row, _ in layout.data_rows() {
    layout.run_of(after, data_row, block) == restored_run(record, header, data_row, block)
  } by {
    run_is_restored(record, header, data_row, block)
  }
}

// The sample that's read from one place in the data rows.
spec fn sample_at(rows: [Int], header: Header, data_row: Int, column: Size) -> i32 {
  opaque

  width = header.layout.block_size()
  row = header.layout.data_rows().get(data_row) else 0
  run = flipped(
    header.layout.run_of(rows, data_row, column / width),
    Signs(header).for_samples(row, column / width),
  )
  sample_of(hadamard.wrap(run.get(column % width) else 0), scale_bits(header), header.mean)
}

spec fn done_in(header: Header, data_row: Int, last_row: Int, count: Int) -> Int {
  if data_row < last_row {
    header.layout.block_size()
  } else if data_row == last_row {
    count
  } else {
    0
  }
}

// Whether the samples are in place up to `first_column`, and in the block that starts there, up to
// this row and this many of its columns.
spec fn are_placed(
  samples: [i32],
  rows: [Int],
  header: Header,
  first_column: Int,
  last_row: Int,
  count: Int,
) -> Bool {
  layout = header.layout
  samples.size == layout.sample_count and every data_row in 0..layout.data_row_count() {
    every column in 0..layout.row_size {
      if has_sample(header, data_row, column)
          and column < first_column + done_in(header, data_row, last_row, count) {
        samples.get(position_of(header, data_row, column))
          == sample_at(rows, header, data_row, column)
      }
    }
  }
}

proof fn column_in_block(block: Size, width: Size, i: Size) {
  require i < width

  claim (block * width + i) / width == block and (block * width + i) % width == i
}

proof fn one_more_placed(
  before: [i32],
  after: [i32],
  rows: [Int],
  header: Header,
  block: Size,
  data_row: Size,
  i: Size,
) {
  spec layout = header.layout
  spec first_column = block * layout.block_size()
  spec at = position_of(header, data_row, first_column + i)
  spec run = layout.run_of(rows, data_row, block)

  require data_row < layout.data_row_count(), i < layout.block_size() == run.size
  require has_sample(header, data_row, first_column + i),
    are_placed(before, rows, header, first_column, data_row, i)

  spec value = flipped(run, Signs(header).for_samples(layout.data_rows()[data_row], block))[i]

  require 0 <= at < before.size
  require after
    == before.with_item_at(at, sample_of(hadamard.wrap(value), scale_bits(header), header.mean))

  claim are_placed(after, rows, header, first_column, data_row, i + 1)

  column_in_block(block, layout.block_size(), i)
  prove every other_row in 0..layout.data_row_count() {
    every column in 0..layout.row_size {
      if has_sample(header, other_row, column) and position_of(header, other_row, column) == at {
        other_row == data_row and column == first_column + i
      }
    }
  } by {
    places.places_differ(header, other_row, column, data_row, first_column + i)
  }
}

// After its own transform, a row is the scrambled one times the size of the table.
proof fn row_is_restored(rows: [Int], record: [i32], header: Header, data_row: Size) {
  spec layout = header.layout

  require rows.size == layout.data_row_count() * layout.row_size, data_row < layout.data_row_count()
  require is_restored_to(rows, record, header, layout.block_count())

  spec row = row_of(rows, layout.row_size, data_row)
  spec scrambled = sent.scrambled_row(record, header, data_row)
  claim wrapped(plain(row, 1)) == scaled(scrambled, layout.padded_size())

  tables.row_is_slice(rows, layout.row_size, layout.data_row_count(), data_row)
  sent.scrambled_row_is(record, header, data_row)
  transformed = plain(scrambled, 1)
  expected = scaled(transformed, layout.packet_count)
  prove every block in 0..layout.block_count() {
    row_of(row, layout.block_size(), block) == row_of(expected, layout.block_size(), block)
  } by {
    row_of_scaled(
      transformed,
      layout.packet_count,
      layout.block_size(),
      layout.block_count(),
      block,
    )
  }

  tables.rows_decide_table(row, expected, layout.block_size(), layout.block_count())
  hadamard.keeps_scale(transformed, layout.packet_count, 1)
  hadamard.undoes_itself(scrambled, layout.row_size, 1)
  prove plain(row, 1) == scaled(scrambled, layout.padded_size())
  scaling_does_not_wrap(scrambled, sent.max_distance, layout.padded_size())
}

proof fn scale_divides_exactly(sample: i32, mean: i32, bits: Size) {
  require bits <= 24

  claim sample_of(hadamard.wrap((1 << bits) * (sample - mean)), bits, mean) == sample
}

proof fn sample_is_restored(
  rows: [Int],
  record: [i32],
  header: Header,
  data_row: Size,
  column: Size,
) {
  spec layout = header.layout

  require record.size == layout.sample_count, has_sample(header, data_row, column)
  require data_row < layout.data_row_count()

  spec scrambled = sent.scrambled_row(record, header, data_row)

  require row_of(rows, layout.row_size, data_row) == scaled(scrambled, layout.padded_size())

  claim record.get(position_of(header, data_row, column))
    == sample_at(rows, header, data_row, column)

  width = layout.block_size()
  block = column / width

  // Saying early which block the column is in keeps the search short.
  places.place_has_a_sample(header, data_row, column)
  prove 0 <= block < layout.block_count() and block * width + column % width == column
  sent.scrambled_row_is(record, header, data_row)
  row_of_scaled(scrambled, layout.padded_size(), width, layout.block_count(), block)
  centered = sent.centered_run(record, header, data_row, block)
  signs = Signs(header).for_samples(layout.data_rows()[data_row], block)

  // The receiver flips the same signs as the sender did.
  flipping_undoes_itself(centered, signs, layout.padded_size())
  prove flipped(layout.run_of(rows, data_row, block), signs)
    == scaled(centered, layout.padded_size())
  sample = record[position_of(header, data_row, column)]
  prove centered[column % width] == sample - header.mean
  scale_divides_exactly(sample, header.mean, scale_bits(header))
}

proof fn samples_are_restored(
  before: [Int],
  rows: [Int],
  samples: [i32],
  record: [i32],
  header: Header,
) {
  spec layout = header.layout

  require record.size == layout.sample_count,
    before.size == layout.data_row_count() * layout.row_size
  require is_restored_to(before, record, header, layout.block_count())
  require every data_row in 0..layout.data_row_count() {
    row_of(rows, layout.row_size, data_row)
      == wrapped(plain(row_of(before, layout.row_size, data_row), 1))
  }

  require are_placed(samples, rows, header, layout.row_size, 0, 0)

  claim samples == record

  prove every position in 0..record.size { samples[position] == record[position] } by {
    places.sample_has_a_place(header, position)
    (data_row, column) = places.place_of(header, position)
    row_is_restored(before, record, header, data_row)
    sample_is_restored(rows, record, header, data_row, column)
  }
}
