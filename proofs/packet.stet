// That a packet can be built a block at a time, and read a block at a time.

part of packet

// What a reader needs in order to move past a block.
pub proof fn next_block(body: [u8], block_size: blocks.Count, count: Int, block: Int) {
  require has_blocks(body, block_size, count), 0 <= block < count

  spec at = offset_of(body, block_size, block)
  claim blocks.size_of(body[at..], block_size) > 0
  claim offset_of(body, block_size, block + 1) == at + blocks.size_of(body[at..], block_size)
  claim run_in(body, block_size, block) == blocks.values_in(body[at..], block_size)
}

proof fn block_is_kept(body: [u8], more: [u8], block_size: blocks.Count, count: Int, block: Int) {
  require has_blocks(body, block_size, count), 0 <= block <= count
  decreases block

  spec longer = body + more
  claim offset_of(longer, block_size, block) == offset_of(body, block_size, block)
  claim if block < count {
    is_block_at(longer, block_size, block)
      and run_in(longer, block_size, block) == run_in(body, block_size, block)
  }

  if block > 0 { block_is_kept(body, more, block_size, count, block - 1) }

  // A whole block reads the same, whatever follows it.
  if block < count {
    at = offset_of(body, block_size, block)
    blocks.rest_is_ignored(body[at..], more, block_size)
  }
}

pub proof fn one_more_block(body: [u8], more: [u8], block_size: blocks.Count, count: Size) {
  require has_blocks(body, block_size, count), blocks.size_of(more, block_size) == more.size > 0

  spec longer = body + more
  claim has_blocks(longer, block_size, count + 1)
  claim every block in 0..count {
    run_in(longer, block_size, block) == run_in(body, block_size, block)
  }

  claim run_in(longer, block_size, count) == blocks.values_in(more, block_size)

  prove every block in 0..count {
    is_block_at(longer, block_size, block)
      and run_in(longer, block_size, block) == run_in(body, block_size, block)
  } by {
    block_is_kept(body, more, block_size, count, block)
  }
}

proof fn offset_is_limited(body: [u8], block_size: blocks.Count, block: Size) {
  decreases block

  claim offset_of(body, block_size, block) <= block * blocks.max_size(block_size)

  if block > 0 { offset_is_limited(body, block_size, block - 1) }
}

pub proof fn size_is_limited(bytes: [u8], header: Header, number: u8) {
  require is_packet(bytes, header, number)

  claim bytes.size <= max_size(header.layout)

  offset_is_limited(body_of(bytes), header.layout.block_size(), header.layout.block_count())
}
