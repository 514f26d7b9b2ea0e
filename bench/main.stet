// Times the joiner and the splitter on several kinds of traffic. The batches are built beforehand,
// and each run encodes every outgoing header and visits every slice.

import coalesce { Batch, Chain, Header, Joiner, LinkSize, Packet, PayloadSize }
import random

const batch_count = 64
const packets_per_batch = 64
const rounds = 2500

// A flow sends `burst` packets, and then the next flow is chosen at random.
table Traffic     | flow_count: Size | burst: Size | payload_size: PayloadSize | link_size: LinkSize {
  one_flow        | 1                | 1           | 64                        | 1500
  eight_flows     | 8                | 1           | 64                        | 1500
  too_many_flows  | 1000             | 1           | 64                        | 1500
  to_larger_link  | 1000             | 16          | 1484                      | 9000
  to_smaller_link | 1000             | 16          | 1484                      | 576
}

type Totals { chains: Int = 0, pieces: Int = 0, payload_bytes: Int = 0, header_hash: u64 = 0 }

fn Totals.forward(edit self, chain: Chain, link_size: LinkSize) {
  @chains += 1
  for piece in chain.split(link_size) {
    @pieces += 1
    header = piece.header_bytes()
    @header_hash = @header_hash +% (header.load_le64(0) ^ header.load_le64(8))
    for slice in piece.payload.slices() { @payload_bytes += slice.size }
  }
}

fn make_batches(traffic: Traffic) -> List<Batch> {
  payload = List.filled(traffic.payload_size, u8(0))
  var rng = random.new(1), positions = List.filled(traffic.flow_count, u32(0)), flow = u32(0)
  List.filled_by(batch_count, _ => {
    var bytes = List<u8>()
    for i in 0..packets_per_batch {
      if i % traffic.burst == 0 { flow = u32(rng.below(traffic.flow_count)) }
      Packet { header: Header { flow, position: positions[flow] }, payload }.write(edit bytes)
      positions[flow] += u32(payload.size)
    }

    Frozen.of(bytes)
  })
}

fn measure(traffic: Traffic) {
  batches = make_batches(traffic)
  var joiner = Joiner.new(), totals = Totals {}
  start = Clock.monotonic()
  for _ in 0..rounds {
    for batch in batches {
      now = Clock.monotonic()
      joiner.push(batch, now, (edit chain) => totals.forward(chain, traffic.link_size))
    }
  }

  joiner.flush((edit chain) => totals.forward(chain, traffic.link_size))
  elapsed = Clock.monotonic() - start

  packets = rounds * batch_count * packets_per_batch
  if totals.payload_bytes != packets * traffic.payload_size {
    panic("payload was lost or repeated")
  }

  nanoseconds = F64(elapsed.micros()) * 1000.0 / F64(packets)
  Console.print("{traffic.name}: {nanoseconds.to_fixed(1)} ns a packet")

  // The hash is printed so that the compiler can't skip encoding the headers.
  Console.print(
    "  {packets} in, {totals.chains} chains, {totals.pieces} out ({totals.header_hash})"
  )
}

fn main() {
  for traffic in Traffic.all { measure(traffic) }
}
