// Times batches whose packets aren't the size that the last batch led the joiner to expect. Each is
// pushed after a batch of one packet, and each packet is a whole message.

import coalesce { Batch, Header, Joiner, Packet, PayloadSize }
import random

const packets_per_run = 1_000_000

// So much that each batch has left the cache before its turn comes again.
const uncached_bytes = 600_000_000

// The batch has some packets of one size, and then some of another.
table Traffic | size_before: PayloadSize | first: (Size, PayloadSize) | then: (Size, PayloadSize)
    | is_zeros: Bool {
  same_size        | 60_000 | (0, 0)    | (64, 60_000) | false
  larger           | 1484   | (0, 0)    | (64, 60_000) | false
  larger_zeros     | 256    | (0, 0)    | (64, 60_000) | true
  jumbo            | 1484   | (0, 0)    | (64, 9000)   | false
  one_larger       | 1484   | (0, 0)    | (1, 60_000)  | false
  one_then_larger  | 1484   | (1, 1484) | (1, 60_000)  | false
  ten_then_larger  | 1484   | (10, 100) | (1, 60_000)  | false
  tiny_then_larger | 1484   | (1000, 1) | (3, 60_000)  | false
  just_smaller     | 9000   | (0, 0)    | (11, 8999)   | false
}

fn make_batch(runs: [(Size, PayloadSize)], noise: [u8]) -> Batch {
  var bytes = List<u8>()
  for (count, size) in runs {
    for flow in 0..count {
      header = Header { flow: u32(flow), position: 0, ends_message: true }
      Packet { header, payload: noise[..size] }.write(edit bytes)
    }
  }

  Frozen.of(bytes)
}

fn nanoseconds_a_packet(before: Batch, batches: [Batch]) -> Int {
  var joiner = Joiner.new(), packets = 0, turn = 0
  start = Clock.monotonic()
  while packets < packets_per_run {
    joiner.push(before, start, (edit _) => {})
    joiner.push(batches[turn % batches.size], start, (edit _) => { packets += 1 })
    turn += 1
  }

  (Clock.monotonic() - start).micros() * 1000 / packets
}

fn main() {
  var rng = random.new(1)
  for traffic in Traffic.all {
    noise = if traffic.is_zeros { List.filled(65_535, u8(0)) } else { rng.bytes(65_535) }
    before = make_batch([(1, traffic.size_before)], noise)
    batch = make_batch([traffic.first, traffic.then], noise)
    copies = List.filled_by(uncached_bytes / batch.size, _ => Frozen.of(copy batch[..]))
    (cached, uncached) =
      (nanoseconds_a_packet(before, [batch]), nanoseconds_a_packet(before, copies))
    Console.print("{traffic.name}: {cached} ns a packet in the cache, and {uncached} out of it")
  }
}
