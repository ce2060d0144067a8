// Spreads a record of readings across packets, so that a loss adds noise and never leaves a hole.

pub module

import system
import ./arrivals
import ./encoder
import ./equations { Equations }
import ./estimate
import ./exact
import ./layout { Layout }
import ./packet
import ./roughness
import ./smooth
import ./strays
import ./summary

pub data Options {
  // How many packets to make: a power of two, up to 256.
  packets: Int = 64,

  // At least this many packets' worth of the record is padding. None means a quarter of them.
  spare: Int? = none,

  // Yours to choose, such as a sequence number. Every packet carries it.
  record_id: u32 = 0,
}

pub type EncodeError = bad_packet_count | bad_spare | too_many_samples

EncodeError is Shown {
  fn text(self) -> Text {
    match self {
      :bad_packet_count => "the number of packets has to be a power of two from 1 to 256"
      :bad_spare => "the number of spare packets has to be from 0 to one less than all of them"
      :too_many_samples => "the record would have more than 16,777,216 values with its padding"
    }
  }
}

// What `encode` will make of a record, which only depends on its length.
pub data Plan {
  // How many packets' worth is padding. No more than this many can be lost from an exact record.
  spare: Int,

  // The record stays exact if this many packets are lost, whichever they are.
  guaranteed_losses: Int,

  // No packet has more bytes than this, even if the samples use all 32 bits.
  max_packet_size: Int,

  // How many values the record has with its padding, which is what `decode`'s limit counts.
  padded_size: Size,
}

pub fn plan(sample_count: Size, options: Options = Options {}) -> Plan fails EncodeError {
  claim never panics

  // It only refuses what README.md rules out, and leaves at least the padding that was asked for.
  spec count = options.packets
  spec asked = options.spare else (count / 4)
  claim succeeds
    == (count <= 256
      and count.is_power_of_two()
      and 0 <= asked < count
      and sample_count * count <= (count - asked) * (1 << 24))

  claim if succeeds { asked <= result.spare <= count }

  // The spare packets are just those that the samples don't need, and the rows couldn't be halved.
  claim if succeeds {
    needed = count - result.spare
    (needed - 1) * result.padded_size < sample_count * count <= needed * result.padded_size
  }

  claim if succeeds and result.padded_size > count {
    2 * sample_count * count > (count - asked) * result.padded_size
  }

  shape = layout_for(sample_count, options)
  Plan {
    spare: shape.packet_count - shape.data_row_count(),
    guaranteed_losses: shape.guaranteed_losses(),
    max_packet_size: packet.max_size(shape),
    padded_size: shape.padded_size(),
  }
}

// Returns the record's packets, in the order that they're best sent.
pub fn encode(samples: [i32], options: Options = Options {}) -> List<List<u8>> fails EncodeError {
  // No samples can crash the sender, and the plan says when they're refused.
  claim never panics
  claim terminates
  claim succeeds == (plan(samples.size, options) succeeds)

  claim if succeeds {
    result.size == options.packets
      and every bytes in result { bytes.size <= plan(samples.size, options).max_packet_size }
  }

  shape = layout_for(samples.size, options)
  packets = encoder.encode(samples, shape, options.record_id, packet.latest_version)
  spec header = summary.header_for(samples, shape, options.record_id, packet.latest_version)
  prove every number, bytes in packets { bytes.size <= packet.max_size(shape) } by {
    packet.size_is_limited(bytes, header, u8(number))
  }

  packets
}

pub type Damage = packet.Damage
pub type DecodeError = arrivals.DecodeError

// Two packets have equal keys exactly when decoding takes them for the same record, even if records
// share an id. It can be the key of a Map.
pub type RecordKey { header: packet.Header }

RecordKey is Equal

// Without this, a label couldn't be printed.
RecordKey is Shown {
  fn text(self) -> Text { "{@header}" }
}

pub data PacketInfo {
  key: RecordKey,
  record_id: u32,
  number: Int,
  packet_count: Int,
  sample_count: Int,
}

// Reads a packet's label, so that a receiver can sort packets by record and knows how many to
// expect. It fails for exactly the packets that `decode` counts as lost.
pub fn inspect(bytes: [u8]) -> PacketInfo fails Damage {
  claim never panics
  claim succeeds == (packet.parse(bytes) succeeds)

  parsed = packet.parse(bytes)
  shape = parsed.header.layout
  PacketInfo {
    key: RecordKey { header: parsed.header },
    record_id: parsed.header.record_id,
    number: parsed.number,
    packet_count: shape.packet_count,
    sample_count: shape.sample_count,
  }
}

pub type Estimate = estimate.Estimate

// A record is only exact if the packets that arrived leave no other possibility.
pub type Decoded = exact(List<i32>) | estimate(Estimate)

// Rebuilds a record from whichever of its packets arrived, in any order and with any duplicates. A
// damaged packet counts as lost.
//
// If the packets are from several records, it decodes the one that has the most, as if the others
// weren't there. That may not be the record that you wanted. A tie fails with :mixed_records. To
// decode them all, first sort them by the keys that `inspect` gives.
//
// One small packet can describe a record that takes seconds or 200 MB to decode, even one with no
// samples. So if others can send you packets, pass the `padded_size` from the plan for the longest
// record that you expect. A larger one fails with :too_large, before any work is done on it.
pub fn decode(packets: [List<u8>], max_padded_size: Size = system.default_decode_limit) -> Decoded
    fails DecodeError {
  // No bytes can crash the receiver, or keep it busy for ever.
  claim never panics
  claim terminates

  // No work is done on a record that's over the limit.
  claim before rebuild(arrived) { arrived.header.layout.padded_size() <= max_padded_size }

  match take solve(packets, max_padded_size) {
    :exact(samples) => :exact(samples)
    :fit(fit) => :estimate(fit.rounded())
  }
}

pub type SmoothEstimate = smooth.SmoothEstimate
pub type SmoothDecoded = exact(List<i32>) | estimate(SmoothEstimate)

// Is like `decode`, but its estimate is the least rough record that agrees with the packets. That's
// far closer if neighboring readings are alike, and worse if they aren't.
//
// It can take 10 to 50 µs and 75 bytes for each value of the padded record, which is a quarter of
// an hour and 1.3 GB for the largest. So a limit matters even more here.
pub fn decode_smooth(
  packets: [List<u8>],
  max_padded_size: Size = system.default_decode_limit,
) -> SmoothDecoded fails DecodeError {
  // No bytes can crash the receiver, or make the search take more than its steps.
  claim never panics
  claim terminates
  claim roughness.search.calls.size <= 1
  claim before roughness.search(start, _, steps) { start.size <= max_padded_size and steps <= 4000 }

  // No work is done on a record that's over the limit.
  claim before rebuild(arrived) { arrived.header.layout.padded_size() <= max_padded_size }

  claim if succeeds and result is :estimate(found) {
    smooth.are_ordered(found.plain_error, found.likely_error, found.error_ceiling)
  }

  match take solve(packets, max_padded_size) {
    :exact(samples) => :exact(samples)
    :fit(fit) => :estimate(smooth.improve(fit))
  }
}

// Both kinds of decoding start from this, so they can't disagree on a label or a failure.
type Solved = exact(List<i32>) | fit(estimate.Fit)

fn solve(packets: [List<u8>], max_padded_size: Size) -> Solved fails DecodeError {
  collected = arrivals.collect(strays.filter_out(arrivals.undamaged(packets)))
  if collected.header.layout.padded_size() > max_padded_size { fail :too_large }
  rebuild(collected)
}

fn rebuild(arrived: arrivals.Arrivals) -> Solved fails DecodeError {
  spec shape = arrived.header.layout
  spec lost = arrived.lost_rows()
  spec is_determined = equations.are_determined(lost, shape)
  claim never panics
  claim succeeds or fails :inconsistent
  claim if succeeds { (result is :exact(_)) == is_determined }
  claim if lost.size <= shape.guaranteed_losses() { is_determined }
  claim if lost.size > shape.padding_rows().size { not is_determined }

  // An exact record is the only one that agrees with the packets.
  claim every record: List<i32> {
    if is_determined and arrived.agree_with(record) {
      if summary.fingerprint(record) == arrived.header.fingerprint {
        succeeds and result is :exact(found) and found == record
      } else {
        fails
      }
    }
  }

  claim if succeeds and result is :fit(fit) {
    fit.header == arrived.header and fit.packets_lost == lost.size
  }

  known = Equations(arrived.lost_rows(), arrived.header.layout)
  if known.is_determined() {
    :exact(exact.recover(arrived, known.solver()))
  } else {
    :fit(estimate.fit(arrived, known))
  }
}

fn layout_for(sample_count: Size, options: Options) -> Layout fails EncodeError {
  packet_count = layout.PacketCount.of(options.packets) else fail :bad_packet_count
  spare = options.spare else (packet_count / 4)
  if spare < 0 or spare >= packet_count { fail :bad_spare }
  layout.plan(sample_count, packet_count, spare) else fail :too_many_samples
}
