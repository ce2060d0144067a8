test "rows are as short as the spare packets allow" {
  expect plan(0, 8, 2)?.row_size == 1
  expect plan(6, 8, 2)?.row_size == 1
  expect plan(7, 8, 2)?.row_size == 2
  expect plan(2048, 64, 0)?.row_size == 32
  expect plan(2048, 64, 1)?.row_size == 64
}

test "only a record that pads to more than the limit is too long" {
  for packet_bits in 0..=8 {
    packet_count = 1 << packet_bits
    for spare in [0, packet_count / 4, packet_count - 1] {
      longest = max_padded_size / packet_count * (packet_count - spare)
      expect plan(longest, packet_count, spare)?.padded_size() == max_padded_size
      expect plan(longest + 1, packet_count, spare) is none
    }
  }
}

test "each row has one use" (sample_count: u8, packet_bits: u8) {
  packet_count = 1 << (packet_bits % 9)
  layout = plan(sample_count, packet_count, packet_count / 4) else panic("it's short")
  all_rows = List.filled_by(packet_count, row => u8(row))
  expect (layout.padding_rows() + layout.data_rows()).sorted() == all_rows
  expect layout.sending_order().sorted() == all_rows
}

fn guarantee_of_64(padding_rows: Int) -> Int {
  Layout { sample_count: 64 - padding_rows, packet_count: 64, row_size: 1 }.guaranteed_losses()
}

test guarantee_of_64 {
  0  => 0
  1  => 1
  6  => 1
  7  => 3
  21 => 3
  22 => 7
  42 => 15
  63 => 63
  64 => 63
}
