// Sends version 1 of the format, which only tests do. It's here and not in tests/helpers because it
// needs private modules. tests/old_packets.tests has the answers that its packets have to give.

import ./encoder
import ./layout
import ./swell { Options }

pub fn encode(samples: [i32], options: Options = Options {}) -> List<List<u8>> {
  packet_count = layout.PacketCount(options.packets)
  shape = layout.plan(samples.size, packet_count, options.spare else (packet_count / 4))
    else panic("the tests' records aren't too long")
  encoder.encode(samples, shape, options.record_id, 1)
}
