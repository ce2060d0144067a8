// Pads a record, scrambles it, transforms it and deals it into packets.
//
// The transform of the whole table is done as that of each row, and then of each column. Rows of
// padding can skip the first step, and the second is done a block at a time, as packets are
// written.

import ./blocks
import ./hadamard
import ./layout { Layout }
import ./packet
import ./signs { Signs }
import ./summary

pub fn encode(samples: [i32], layout: Layout, record_id: u32) -> List<List<u8>> {
  header = summary.header_for(samples, layout, record_id)
  signs = Signs(header)
  rows = transformed_rows(samples, header.mean, layout, signs)

  data_rows = layout.data_rows()
  sending_order = layout.sending_order()
  width = layout.block_size()
  var packets = List.filled_by(layout.packet_count, number => packet.begin(header, u8(number)))
  var tile = List.filled(layout.packet_count * width, 0)
  for block in 0..layout.block_count() {
    tile.fill(0)
    for data_row, row in data_rows {
      start = layout.block_start(data_row, block)
      edit run = tile[Int(row) * width..][..width]
      run.copy_from(rows[start..start + width])
      hadamard.flip_signs(edit run, signs.for_dealing(row, block))
    }

    hadamard.transform(edit tile, width)
    for number, row in sending_order {
      blocks.pack(tile[Int(row) * width..][..width], edit packets[number])
    }
  }

  for edit bytes in packets { packet.seal(edit bytes) }
  packets
}

// Returns the data rows, one after another, each centered, scrambled and transformed.
fn transformed_rows(samples: [i32], mean: i32, layout: Layout, signs: Signs) -> List<Int> {
  data_rows = layout.data_rows()
  var rows = List.filled(data_rows.size * layout.row_size, 0)
  for block in 0..layout.block_count() {
    starts = layout.column_starts(block)
    for data_row, row in data_rows {
      edit run = rows[layout.block_start(data_row, block)..][..layout.run_size(data_row, block)]
      for i in 0..run.size { run[i] = Int(samples[Int(starts[i]) + data_row]) - mean }
      hadamard.flip_signs(edit run, signs.for_samples(row, block))
    }
  }

  for start in 0..rows.size by layout.row_size {
    hadamard.transform(edit rows[start..start + layout.row_size])
  }

  rows
}
