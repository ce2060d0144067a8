// The package's laws, which are the promises that span several calls, such as sending a record and
// then receiving it. A promise about one call is at the top of its function, in swell.stet.
//
// The words that the laws use come first. Each law says what it supposes with `require`, and what
// it promises with `claim`. Any lines after those only cite its proof, which is in proofs/.

part proofs/delivery, proofs/batches

import system
import ./arrivals
import ./equations
import ./layout { Layout }
import ./packet { Header }
import ./sent
import ./strays
import ./summary
import ./swell { Options }

// ---- Words ----

// The table that `encode` pads a record to. It's a stand-in if `encode` would refuse.
spec fn layout_of(sample_count: Size, options: Options) -> Layout {
  nothing = Layout { sample_count: 0, packet_count: 1, row_size: 1 }
  count = layout.PacketCount.of(options.packets) else return nothing
  spare = options.spare else (count / 4)
  if not (0 <= spare < count) { return nothing }
  layout.plan(sample_count, count, spare) else nothing
}

// What all of a record's packets have in common.
spec fn header_of(samples: [i32], options: Options) -> Header {
  shape = layout_of(samples.size, options)
  summary.header_for(samples, shape, options.record_id, packet.latest_version)
}

// Whether these bytes are an undamaged packet of the record that has this header.
spec fn is_from(bytes: [u8], header: Header) -> Bool {
  bytes.size > 1 and packet.is_packet(bytes, header, bytes[1])
}

// Whether at least one of the packets was received, and anything else was damaged.
spec fn is_delivery(received: [List<u8>], packets: [List<u8>]) -> Bool {
  (any bytes in packets { received.has(bytes) })
    and every bytes in received { packets.has(bytes) or swell.inspect(bytes) fails _ }
}

spec fn lost_count(packets: [List<u8>], received: [List<u8>]) -> Int {
  packets.count(bytes => not received.has(bytes))
}

// The rows of the transformed table that the lost packets carried.
spec fn lost_rows(packets: [List<u8>], received: [List<u8>], shape: Layout) -> [u8] {
  order = shape.sending_order()
  numbers = range_list(0, min(packets.size, order.size))
  numbers.filter(number => not received.has(packets[number])).map(number => order[number])
}

// Whether the packets that were received leave only one possible record.
spec fn is_determined(packets: [List<u8>], received: [List<u8>], shape: Layout) -> Bool {
  equations.are_determined(lost_rows(packets, received, shape), shape)
}

// How many of a record's packet numbers are on an undamaged packet in the batch.
spec fn heard(batch: [List<u8>], header: Header) -> Int {
  range_list(0, 256)
    .count(number => any bytes in batch { is_from(bytes, header) and bytes[1] == number })
}

spec fn outnumbers_the_rest(batch: [List<u8>], header: Header) -> Bool {
  every other: Header {
    other == header or heard(batch, other) < heard(batch, header)
  }
}

// Whether the batch has packets of this record, and no more of any other. So it may be tied.
spec fn is_most_heard(batch: [List<u8>], header: Header) -> Bool {
  heard(batch, header) > 0 and every other: Header { heard(batch, other) <= heard(batch, header) }
}

// Whether two batches get the same result or the same failure, from both kinds of decoding.
spec fn have_same_answers(a: [List<u8>], b: [List<u8>], limit: Size) -> Bool {
  (swell.decode(a, limit) succeeds) == (swell.decode(b, limit) succeeds)
    and (swell.decode_smooth(a, limit) succeeds) == (swell.decode_smooth(b, limit) succeeds)
    and (if swell.decode(a, limit) returns first {
      if swell.decode(b, limit) returns second { identical(first, second) }
    })
    and (if swell.decode(a, limit) fails first {
      if swell.decode(b, limit) fails second { first == second }
    })
    and (if swell.decode_smooth(a, limit) returns first {
      if swell.decode_smooth(b, limit) returns second { identical(first, second) }
    })
    and if swell.decode_smooth(a, limit) fails first {
      if swell.decode_smooth(b, limit) fails second { first == second }
    }
}

// ---- Losses ----

// When every packet arrives, the samples come back exactly.
pub proof fn every_packet_gives_the_samples(samples: [i32], options: Options) {
  claim if swell.encode(samples, options) returns packets {
    swell.decode(packets) succeeds and swell.decode(packets) == :exact(samples)
  }

  if swell.encode(samples, options) returns packets {
    prove lost_count(packets, packets) == 0
    losses_are_handled(samples, options, packets, packets, system.default_decode_limit)
  }
}

// Whichever of a record's packets arrive, in any order, with duplicates and among damaged ones…
pub proof fn losses_are_handled(
  samples: [i32],
  options: Options,
  packets: [List<u8>],
  received: [List<u8>],
  limit: Size,
) {
  require swell.encode(samples, options) returns encoded and encoded == packets
  require is_delivery(received, packets)

  spec plan = swell.plan(samples.size, options)
  spec lost = lost_count(packets, received)
  spec shape = layout_of(samples.size, options)

  // It's too large exactly when its plan is over the receiver's limit, which the default never is.
  claim (swell.decode(received, limit) fails :too_large) == (plan.padded_size > limit)
  claim plan.padded_size <= 1 << 24

  // Otherwise, if they determine the record, it comes back exactly.
  claim if plan.padded_size <= limit and is_determined(packets, received, shape) {
    swell.decode(received, limit) succeeds and swell.decode(received, limit) == :exact(samples)
  }

  // If not, it's never called exact. An estimate has every sample, and counts the losses.
  claim if not is_determined(packets, received, shape) {
    if swell.decode(received, limit) returns decoded {
      decoded is :estimate(found)
        and found.samples.size == samples.size
        and found.packets_lost == lost
    }
  }

  // The plan's two numbers are right.
  claim if lost <= plan.guaranteed_losses { is_determined(packets, received, shape) }
  claim if lost > plan.spare { not is_determined(packets, received, shape) }

  delivery_is_collected(received, packets, samples, header_of(samples, options))
}

// ---- Any bytes at all ----

// Given the same packets, in any order and with any duplicates, `decode` has the same result or the
// same failure. So does `decode_smooth`.
pub proof fn order_and_duplicates_are_ignored(a: [List<u8>], b: [List<u8>], limit: Size) {
  require every bytes in a { b.has(bytes) }
  require every bytes in b { a.has(bytes) }

  claim have_same_answers(a, b, limit)

  same_packets_are_kept(a, b)
}

// Whatever bytes arrive, asking for smoothing changes no failure, no label and no exact record. Nor
// does it change what's said of the plain estimate.
pub proof fn smoothing_only_changes_estimates(packets: [List<u8>], limit: Size) {
  claim (swell.decode_smooth(packets, limit) succeeds) == (swell.decode(packets, limit) succeeds)

  claim if swell.decode(packets, limit) fails first {
    if swell.decode_smooth(packets, limit) fails second { first == second }
  }

  claim if swell.decode(packets, limit) returns decoded {
    if swell.decode_smooth(packets, limit) returns smoothed {
      match decoded {
        :exact(samples) => smoothed is :exact(same) and same == samples
        :estimate(plain) => smoothed is :estimate(found)
          and found.samples.size == plain.samples.size
          and found.packets_lost == plain.packets_lost
          and identical((found.plain_error, found.rms_signal), (plain.rms_error, plain.rms_signal))
      }
    }
  }
}

// ---- Several records in one batch ----

// If one record has more packets in a batch than any other, the batch gets just what that record's
// packets would get alone, whatever else is in it.
pub proof fn strays_are_ignored(batch: [List<u8>], own: [List<u8>], header: Header, limit: Size) {
  require every bytes in own { batch.has(bytes) and is_from(bytes, header) }
  require every bytes in batch { own.has(bytes) or not is_from(bytes, header) }
  require outnumbers_the_rest(batch, header)

  claim have_same_answers(batch, own, limit)

  own_packets_are_kept(batch, own, header)
}

// A batch is refused as mixed just when two records tie for the most packets.
pub proof fn only_a_tie_is_mixed(batch: [List<u8>], limit: Size) {
  claim (swell.decode(batch, limit) fails :mixed_records) == any a: Header {
    any b: Header {
      a != b and is_most_heard(batch, a) and is_most_heard(batch, b)
    }
  }

  ties_are_as_heard(batch)
}

// There's no answer unless one record has more packets than any other. So, by `strays_are_ignored`,
// no answer ever draws on two records.
pub proof fn records_are_never_blended(batch: [List<u8>], limit: Size) {
  claim if swell.decode(batch, limit) succeeds {
    any header: Header { outnumbers_the_rest(batch, header) }
  }

  kept_record_outnumbers_the_rest(batch)
}

// Strays never harm a real record while there are fewer of them than of its packets that arrived,
// whatever they hold, and however often each comes.
pub proof fn fewer_strays_do_no_harm(
  samples: [i32],
  options: Options,
  packets: [List<u8>],
  received: [List<u8>],
  others: [List<u8>],
  batch: [List<u8>],
  limit: Size,
) {
  require swell.encode(samples, options) returns encoded and encoded == packets

  spec header = header_of(samples, options)

  require every bytes in received { packets.has(bytes) and batch.has(bytes) }
  require every bytes in batch {
    received.has(bytes) or others.has(bytes) and not is_from(bytes, header)
  }

  require others.size < packets.count(bytes => received.has(bytes))

  claim have_same_answers(batch, received, limit)

  fewer_strays_are_outnumbered(batch, received, others, packets, samples, header)
  strays_are_ignored(batch, received, header, limit)
}

// ---- Labels ----

// Each packet's label says which record it's from, and which of its packets it is.
pub proof fn labels_are_right(samples: [i32], options: Options, packets: [List<u8>], number: Size) {
  require swell.encode(samples, options) returns encoded and encoded == packets
  require number < packets.size

  claim swell.inspect(packets[number]) succeeds
  claim swell.inspect(packets[number]) == swell.PacketInfo {
    key: swell.inspect(packets[0]).key,  // So sorting by key never splits a record.
    record_id: options.record_id,
    number,
    packet_count: options.packets,
    sample_count: samples.size,
  }

  packet_is_parsed(packets, samples, header_of(samples, options), 0)
  packet_is_parsed(packets, samples, header_of(samples, options), number)
}

// A label leaves out nothing that decoding tells packets apart by, and adds nothing.
pub proof fn labels_tell_records_apart(a: [u8], b: [u8], header_a: Header, header_b: Header) {
  require is_from(a, header_a), is_from(b, header_b)

  claim swell.inspect(a) succeeds and swell.inspect(b) succeeds
  claim (swell.inspect(a) == swell.inspect(b)) == (header_a == header_b and a[1] == b[1])
  claim (swell.inspect(a).key == swell.inspect(b).key) == (header_a == header_b)
}

// Whatever bytes they are, packets that were sorted by key are never refused as mixed.
pub proof fn a_sorted_group_is_never_mixed(group: [List<u8>], key: swell.RecordKey, limit: Size) {
  require every bytes in group {
    if swell.inspect(bytes) returns label { label.key == key }
  }

  claim not (swell.decode(group, limit) fails :mixed_records)
  claim not (swell.decode_smooth(group, limit) fails :mixed_records)
}
