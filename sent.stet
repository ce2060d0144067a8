// What the packets of a record carry: the spec's steps in exact arithmetic, for claims to compare
// the sender and the receiver with. Nothing here is compiled.

part proofs/sent

import ./hadamard { are_within, flipped, plain }
import ./layout { tile_is_table }
import ./packet { Header }
import ./places
import ./signs { Signs }
import ./tables { row_of, stacked, zeros }

// One block of a data row: its samples less the mean, and zeros for its padding.
pub spec fn centered_run(samples: [i32], header: Header, data_row: Int, block: Int) -> [Int] {
  opaque

  claim result.size == header.layout.block_size()
  claim every i, value in result {
    value == centered(samples, header, data_row, block * header.layout.block_size() + i)
  }

  width = header.layout.block_size()
  range_list(0, width).map(i => centered(samples, header, data_row, block * width + i))
}

pub spec fn centered(samples: [i32], header: Header, data_row: Int, column: Int) -> Int {
  if not places.has_sample(header, data_row, column) { return 0 }
  (samples.get(places.position_of(header, data_row, column)) else 0) - header.mean
}

pub spec fn scrambled_run(samples: [i32], header: Header, data_row: Int, block: Size) -> [Int] {
  claim result.size == header.layout.block_size()

  row = header.layout.data_rows().get(data_row) else 0
  flipped(centered_run(samples, header, data_row, block), Signs(header).for_samples(row, block))
}

pub spec fn scrambled_row(samples: [i32], header: Header, data_row: Int) -> [Int] {
  opaque

  all_blocks = range_list(0, header.layout.block_count())
  stacked(all_blocks.map(block => scrambled_run(samples, header, data_row, block)))
}

pub spec fn transformed_row(samples: [i32], header: Header, data_row: Int) -> [Int] {
  plain(scrambled_row(samples, header, data_row), 1)
}

// One block of any row of the table, as it is before the columns are transformed.
pub spec fn dealt_run(samples: [i32], header: Header, row: u8, block: Size) -> [Int] {
  opaque

  width = header.layout.block_size()
  data_row = header.layout.data_rows().find(row) else return zeros(width)
  run = row_of(transformed_row(samples, header, data_row), width, block)
  flipped(run, Signs(header).for_dealing(row, block))
}

pub spec fn dealt_tile(samples: [i32], header: Header, block: Size) -> [Int] {
  opaque

  all_rows = range_list(0, header.layout.packet_count)
  stacked(all_rows.map(row => dealt_run(samples, header, u8(row), block)))
}

// One block of the transformed table.
pub spec fn coefficients(samples: [i32], header: Header, block: Size) -> [Int] {
  plain(dealt_tile(samples, header, block), header.layout.block_size())
}

// Whether a packet's body starts with this many blocks of a row of the transformed table.
pub spec fn carries(body: [u8], samples: [i32], header: Header, row: u8, count: Size) -> Bool {
  width = header.layout.block_size()
  every block in 0..count {
    packet.run_in(body, width, block) == row_of(coefficients(samples, header, block), width, row)
  }
}

// Whether these bytes are the record's packet with this number.
pub spec fn is_packet(bytes: [u8], samples: [i32], header: Header, number: u8) -> Bool {
  layout = header.layout
  packet.is_packet(bytes, header, number)
    and carries(
      packet.body_of(bytes),
      samples,
      header,
      layout.sending_order()[number],
      layout.block_count(),
    )
}
