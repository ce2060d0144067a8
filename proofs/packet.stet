// That a packet can be built a block at a time, and read a block at a time.

part of packet

pub proof fn no_blocks(block_size: blocks.Count) {
  claim has_blocks([], block_size, 0)

  unfold has_blocks([], block_size, 0)
}

// What a reader needs in order to move past a block.
pub proof fn next_block(body: [u8], block_size: blocks.Count, count: Int, block: Int) {
  require has_blocks(body, block_size, count), 0 <= block < count

  spec at = offset_of(body, block_size, block)
  claim blocks.size_of(body[at..], block_size) > 0
  claim offset_of(body, block_size, block + 1) == at + blocks.size_of(body[at..], block_size)
  claim run_in(body, block_size, block) == blocks.values_in(body[at..], block_size)

  unfold has_blocks(body, block_size, count)
  prove is_block_at(body, block_size, block)
  unfold offset_of(body, block_size, block + 1)
  unfold run_in(body, block_size, block)
}

proof fn block_is_kept(body: [u8], more: [u8], block_size: blocks.Count, count: Int, block: Int) {
  require has_blocks(body, block_size, count), 0 <= block <= count
  decreases block

  spec longer = body + more
  claim offset_of(longer, block_size, block) == offset_of(body, block_size, block)
  claim if block < count {
    is_block_at(longer, block_size, block)
      and run_in(longer, block_size, block) == run_in(body, block_size, block)
  }

  if block > 0 {
    block_is_kept(body, more, block_size, count, block - 1)
    next_block(body, block_size, count, block - 1)
    earlier = offset_of(body, block_size, block - 1)
    prove longer[earlier..] == body[earlier..] + more
    blocks.rest_is_ignored(body[earlier..], more, block_size)
    unfold offset_of(longer, block_size, block)
  }

  if block < count {
    next_block(body, block_size, count, block)
    at = offset_of(body, block_size, block)
    prove longer[at..] == body[at..] + more
    blocks.rest_is_ignored(body[at..], more, block_size)
    unfold run_in(longer, block_size, block)
  }
}

pub proof fn one_more_block(body: [u8], more: [u8], block_size: blocks.Count, count: Size) {
  require has_blocks(body, block_size, count), blocks.size_of(more, block_size) == more.size > 0

  spec longer = body + more
  claim has_blocks(longer, block_size, count + 1)
  claim every block in 0..count {
    run_in(longer, block_size, block) == run_in(body, block_size, block)
  }

  claim run_in(longer, block_size, count) == blocks.values_in(more, block_size)

  prove every block in 0..count {
    is_block_at(longer, block_size, block)
      and run_in(longer, block_size, block) == run_in(body, block_size, block)
  } by {
    block_is_kept(body, more, block_size, count, block)
  }

  block_is_kept(body, more, block_size, count, count)
  unfold has_blocks(body, block_size, count)
  prove longer[offset_of(longer, block_size, count)..] == more
  prove is_block_at(longer, block_size, count)
  unfold offset_of(longer, block_size, count + 1)
  unfold run_in(longer, block_size, count)
  unfold has_blocks(longer, block_size, count + 1)
}

pub proof fn header_is_kept(bytes: [u8], longer: [u8], header: Header, number: u8) {
  require starts_with_header(bytes, header, number), bytes.is_prefix_of(longer)

  claim starts_with_header(longer, header, number)
}

proof fn offset_is_limited(body: [u8], block_size: blocks.Count, block: Size) {
  decreases block

  claim offset_of(body, block_size, block) <= block * blocks.max_size(block_size)

  if block > 0 {
    offset_is_limited(body, block_size, block - 1)
    unfold offset_of(body, block_size, block)
  }
}

pub proof fn size_is_limited(bytes: [u8], header: Header, number: u8) {
  require is_packet(bytes, header, number)

  claim bytes.size <= max_size(header.layout)

  unfold has_blocks(body_of(bytes), header.layout.block_size(), header.layout.block_count())
  offset_is_limited(body_of(bytes), header.layout.block_size(), header.layout.block_count())
}
