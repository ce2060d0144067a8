// Pads a record, scrambles it, transforms it and deals it into packets.
//
// The transform of the whole table is done as that of each row, and then of each column. Rows of
// padding can skip the first step, and the second is done a block at a time, as packets are
// written.

part proofs/encoder

import crc
import ./blocks
import ./hadamard
import ./layout { Layout, other_runs_are_kept, run_is_slice, tile_is_table }
import ./packet { Header, Version }
import ./places { Columns }
import ./sent
import ./signs { Signs }
import ./summary
import ./tables { row_of, zeros }

// Only tests ask for an older version, to check that its packets are still read.
pub fn encode(samples: [i32], layout: Layout, record_id: u32, version: Version) -> List<List<u8>> {
  require samples.size == layout.sample_count

  claim never panics
  claim result.size == layout.packet_count
  claim every number, bytes in result {
    sent.is_packet(
      bytes,
      samples,
      summary.header_for(samples, layout, record_id, version),
      u8(number),
    )
  }

  header = summary.header_for(samples, layout, record_id, version)
  rows = transformed_rows(samples, header)
  var packets = List.filled_by(layout.packet_count, number => packet.begin(header, u8(number)))
  prove every number, bytes in packets { is_draft(bytes, samples, header, u8(number), 0) }

  proof tile_is_table(layout)
  var tile = List.filled(layout.packet_count * layout.block_size(), 0)
  for block in 0..layout.block_count() {
    invariant every number, bytes in packets { is_draft(bytes, samples, header, u8(number), block) }

    deal(edit tile, rows, header, block, proof_only(samples))
    proof sent.coefficients_fit(samples, header, block)
    hadamard.transform(edit tile, layout.block_size())
    append_tile(edit packets, tile, header, block, proof_only(samples))
  }

  for number in 0..packets.size {
    invariant every done in 0..number { sent.is_packet(packets[done], samples, header, u8(done)) }

    spec draft = packets[number]
    packet.seal(edit packets[number])
    proof last_draft(draft, packets[number], samples, header, u8(number))
  }

  packets
}

// Returns the data rows, one after another, each centered, scrambled and transformed.
fn transformed_rows(samples: [i32], header: Header) -> List<Int> {
  proved require samples.size == header.layout.sample_count

  claim never panics
  claim are_transformed_rows(result, samples, header)

  layout = header.layout
  var rows = List.filled(layout.data_row_count() * layout.row_size, 0)
  for block in 0..layout.block_count() {
    invariant is_scrambled_to(rows, samples, header, block, 0)

    columns = Columns(header, block)
    for data_row in 0..layout.data_row_count() {
      invariant is_scrambled_to(rows, samples, header, block, data_row)

      spec before = rows
      proof run_is_slice(layout, rows, data_row, block)
      start = layout.block_start(data_row, block)
      scramble(
        edit rows[start..start + layout.block_size()],
        samples,
        header,
        columns,
        data_row,
        block,
      )
      proof other_runs_are_kept(layout, before, rows, data_row, block)
    }
  }

  spec scrambled = rows
  hadamard.transform_rows(edit rows, layout.data_row_count(), layout.row_size)
  prove every data_row in 0..layout.data_row_count() {
    row_of(rows, layout.row_size, data_row) == sent.transformed_row(samples, header, data_row)
  } by {
    row_is_scrambled(scrambled, samples, header, data_row)
  }

  rows
}

inline fn scramble(
  edit run: [Int],
  samples: [i32],
  header: Header,
  columns: Columns,
  data_row: Size,
  block: Size,
) {
  proved require samples.size == header.layout.sample_count,
    run == zeros(header.layout.block_size())
  proved require data_row < header.layout.data_row_count(), block < header.layout.block_count()
  proved require columns.header == header, columns.block == block

  claim never panics
  claim run == sent.scrambled_run(samples, header, data_row, block)

  layout = header.layout
  spec centered = sent.centered_run(samples, header, data_row, block)
  for i in 0..run.size {
    // The earlier places have their centered samples, and padding keeps its zero.
    invariant every k in 0..run.size {
      run[k] == if k < i { centered[k] } else { 0 }
    }

    if columns.position(data_row, i) is some(at) { run[i] = Int(samples[at]) - header.mean }
  }

  prove run == centered
  prove hadamard.are_within(centered, sent.max_distance)
  hadamard.flip_signs(edit run, Signs(header).for_samples(layout.data_rows()[data_row], block))
}

// Fills a tile with one block of each row, ready for its columns to be transformed.
inline fn deal(
  edit tile: [Int],
  rows: [Int],
  header: Header,
  block: Size,
  samples: ProofOnly<List<i32>>,
) {
  proved require are_transformed_rows(rows, samples, header), block < header.layout.block_count()
  proved require tile.size == header.layout.packet_count * header.layout.block_size()

  claim never panics
  claim tile == sent.dealt_tile(samples, header, block)

  layout = header.layout
  signs = Signs(header)
  width = layout.block_size()
  data_rows = layout.data_rows()
  tile.fill(0)
  proof tables.rows_of_zeros(tile, width, layout.packet_count)
  for data_row, row in data_rows {
    spec before = tile
    proof run_is_dealt(rows, samples, header, data_row, block)
    start = layout.block_start(data_row, block)
    edit run = tile[Int(row) * width..Int(row) * width + width]
    run.copy_from(rows[start..start + width])
    hadamard.flip_signs(edit run, signs.for_dealing(row, block))

    // This row is now as the spec has it, and the others haven't changed.
    prove run == sent.dealt_run(samples, header, row, block)
    proof tables.row_is_slice(tile, width, layout.packet_count, row)
    proof tables.other_rows_are_kept(before, tile, width, layout.packet_count, row)
  }

  proof tile_is_dealt(tile, samples, header, block)
}

inline fn append_tile(
  edit packets: [List<u8>],
  tile: [Int],
  header: Header,
  block: Size,
  samples: ProofOnly<List<i32>>,
) {
  proved require packets.size == header.layout.packet_count, block < header.layout.block_count()
  proved require tile == sent.coefficients(samples, header, block)
  proved require every number, bytes in packets {
    is_draft(bytes, samples, header, u8(number), block)
  }

  claim never panics
  claim every number, bytes in packets { is_draft(bytes, samples, header, u8(number), block + 1) }

  width = header.layout.block_size()
  proof sent.coefficients_fit(samples, header, block)
  for number, row in header.layout.sending_order() {
    invariant every done in 0..number {
      is_draft(packets[done], samples, header, u8(done), block + 1)
    }

    spec draft = packets[number]
    proof tables.row_is_slice(tile, width, packets.size, row)
    blocks.pack(tile[Int(row) * width..Int(row) * width + width], edit packets[number])
    proof next_draft(draft, packets[number], samples, header, u8(number), block)
  }
}
