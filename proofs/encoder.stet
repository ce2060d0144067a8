// How far each of the encoder's loops has got.

part of encoder

// The earlier blocks are scrambled, and so is this one in the earlier rows. The rest is zeros.
spec fn is_scrambled_to(
  rows: [Int],
  samples: [i32],
  header: Header,
  block: Int,
  data_row: Int,
) -> Bool {
  layout = header.layout
  rows.size == layout.data_row_count() * layout.row_size and every d in 0..layout.data_row_count() {
    every b in 0..layout.block_count() {
      layout.run_of(rows, d, b)
        == if b < block or (b == block and d < data_row) {
          sent.scrambled_run(samples, header, d, b)
        } else {
          zeros(layout.block_size())
        }
    }
  }
}

spec fn are_transformed_rows(rows: [Int], samples: [i32], header: Header) -> Bool {
  layout = header.layout
  rows.size == layout.data_row_count() * layout.row_size
    and every data_row in 0..layout.data_row_count() {
      row_of(rows, layout.row_size, data_row) == sent.transformed_row(samples, header, data_row)
    }
}

// A packet that has its header and this many blocks.
spec fn is_draft(bytes: [u8], samples: [i32], header: Header, number: u8, count: Size) -> Bool {
  opaque

  layout = header.layout
  number < layout.packet_count
    and packet.starts_with_header(bytes, header, number)
    and packet.has_blocks(bytes[packet.header_size..], layout.block_size(), count)
    and sent.carries(
      bytes[packet.header_size..],
      samples,
      header,
      layout.sending_order()[number],
      count,
    )
}

proof fn row_is_scrambled(rows: [Int], samples: [i32], header: Header, data_row: Size) {
  spec layout = header.layout

  require is_scrambled_to(rows, samples, header, layout.block_count(), 0)
  require data_row < layout.data_row_count()

  spec row = row_of(rows, layout.row_size, data_row)
  claim hadamard.wrapped(hadamard.plain(row, 1)) == sent.transformed_row(samples, header, data_row)

  sent.scrambled_row_is(samples, header, data_row)
  expected = sent.scrambled_row(samples, header, data_row)
  tables.rows_decide_table(row, expected, layout.block_size(), layout.block_count())
  sent.transformed_row_is(samples, header, data_row)
}

proof fn run_is_dealt(rows: [Int], samples: [i32], header: Header, data_row: Size, block: Size) {
  spec layout = header.layout

  require are_transformed_rows(rows, samples, header)
  require data_row < layout.data_row_count(), block < layout.block_count()

  spec row = layout.data_rows()[data_row]
  spec start = layout.block_start(data_row, block)
  spec run = rows[start..start + layout.block_size()]
  claim hadamard.wrapped(hadamard.flipped(run, Signs(header).for_dealing(row, block)))
    == sent.dealt_run(samples, header, row, block)

  run_is_slice(layout, rows, data_row, block)
  sent.dealt_run_is(samples, header, row, block)
}

proof fn tile_is_dealt(tile: [Int], samples: [i32], header: Header, block: Size) {
  spec layout = header.layout
  spec width = layout.block_size()

  require tile.size == layout.packet_count * width, block < layout.block_count()
  require every row in layout.data_rows() {
    row_of(tile, width, row) == sent.dealt_run(samples, header, row, block)
  }

  require every row in 0..layout.packet_count {
    layout.data_rows().has(u8(row)) or row_of(tile, width, row) == zeros(width)
  }

  claim tile == sent.dealt_tile(samples, header, block)

  sent.dealt_tile_is(samples, header, block)
  prove every row in 0..layout.packet_count {
    row_of(tile, width, row) == sent.dealt_run(samples, header, u8(row), block)
  }

  tables.rows_decide_table(
    tile,
    sent.dealt_tile(samples, header, block),
    width,
    layout.packet_count,
  )
}

proof fn next_draft(
  draft: [u8],
  longer: [u8],
  samples: [i32],
  header: Header,
  number: u8,
  block: Size,
) {
  spec layout = header.layout
  spec width = layout.block_size()

  require number < layout.packet_count, block < layout.block_count()
  require is_draft(draft, samples, header, number, block), draft.is_prefix_of(longer)
  require blocks.size_of(longer[draft.size..], width) == longer.size - draft.size > 0
  require blocks.values_in(longer[draft.size..], width)
    == row_of(sent.coefficients(samples, header, block), width, layout.sending_order()[number])

  claim is_draft(longer, samples, header, number, block + 1)

  unfold is_draft(draft, samples, header, number, block)
  packet.one_more_block(draft[packet.header_size..], longer[draft.size..], width, block)
}

proof fn last_draft(draft: [u8], sealed: [u8], samples: [i32], header: Header, number: u8) {
  require is_draft(draft, samples, header, number, header.layout.block_count())
  require header.has_possible_energy(), sealed.size == draft.size + 4, sealed[..draft.size] == draft
  require sealed.load_le32(draft.size) == crc.crc32c_of(0, draft)

  claim sent.is_packet(sealed, samples, header, number)
}
