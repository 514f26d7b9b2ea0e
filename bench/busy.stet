// Times a busy gateway: 100 million packets, for each number of open flows and each size of link.
// The batches take 300 MB, so each one has left the nearer caches before its turn comes again.
// The times go to standard error, so that two builds' outputs can be compared.
//
// Usage: busy [MILLIONS OF PACKETS]

import coalesce { Batch, Chain, FlowLimit, Header, Joiner, LinkSize, Packet }
import random

const batch_count = 5120
const packets_per_batch = 64
const batch_interval = 10us

const busy_flows = 12
const other_flows = 10_000
const max_burst = 16
const full_size = 1484

// A burst has 8.5 packets on average, so this gives the busy flows nine packets in ten.
const burst_chance = 9.0 / 17.5

type Source {
  rng: random.Rng,
  // Each flow's next header. The busy flows come first.
  headers: List<Header>,
  noise: List<u8>,
  flow: Size = 0,
  left_in_burst: Size = 0,
}

fn Source.new() -> Source {
  var rng = random.new(1)
  headers = List.filled_by(busy_flows + other_flows, _ => Header {
    flow: u32.wrap(rng.next()),
    position: u32.wrap(rng.next()),
    route: u32(rng.below(1000)),
    hop_limit: u8(rng.between(32, 128)),
  })

  noise = rng.bytes(1 << 16)
  Source { rng, headers, noise }
}

fn Source.write_packet(edit self, edit batch: List<u8>) {
  if @left_in_burst == 0 {
    is_busy = @rng.chance(burst_chance)
    @flow = if is_busy { @rng.below(busy_flows) } else { busy_flows + @rng.below(other_flows) }
    @left_in_burst = if is_busy { @rng.between(1, max_burst) } else { 1 }
  }

  @left_in_burst -= 1
  var header = copy @headers[@flow]
  var size = if @rng.chance(0.5) { full_size } else { @rng.between(16, 600) }
  header.ends_message = @rng.below(30) == 0
  if @rng.below(200) == 0 { header.position = header.position +% full_size }
  if @rng.below(1000) == 0 {
    if @rng.chance(0.5) { header.is_urgent = true } else { size = 0 }
  }

  start = @rng.below(@noise.size - size)
  Packet { header, payload: @noise[start..start + size] }.write(edit batch)
  @headers[@flow].position = header.position +% u32(size)
}

fn make_batches() -> List<Batch> {
  var source = Source.new(), bytes = List<u8>()
  List.filled_by(batch_count, _ => {
    bytes.clear()
    for _ in 0..packets_per_batch { source.write_packet(edit bytes) }
    Frozen.of(copy bytes)
  })
}

// Stands in for the next link. The hash depends on each header and slice, and on their order.
type Link { size: LinkSize, chains: Int = 0, pieces: Int = 0, hash: u64 = 0 }

fn Link.forward(edit self, edit chain: Chain) {
  if chain.header.hop_limit <= 1 { return }
  chain.header.hop_limit -= 1
  @chains += 1
  for piece in chain.split(@size) {
    @pieces += 1
    header = piece.header_bytes()
    @hash = @hash.rotate_left(7) +% (header.load_le64(0) ^ header.load_le64(8))
    for slice in piece.payload.slices() { @hash = @hash.rotate_left(1) +% u64(slice.size) }
  }
}

fn measure(batches: [Batch], packets: Int, max_flows: FlowLimit, link_size: LinkSize) {
  var joiner = Joiner.new(max_flows), link = Link { size: link_size }
  start = Clock.monotonic()
  var now = start
  for turn in 0..packets / packets_per_batch {
    joiner.push(batches[turn % batches.size], now, (edit chain) => link.forward(edit chain))
    now += batch_interval
  }

  joiner.flush((edit chain) => link.forward(edit chain))
  nanoseconds = F64((Clock.monotonic() - start).micros()) * 1000.0 / F64(packets)
  Log.line("{max_flows} flows, link of {link_size}: {nanoseconds.to_fixed(1)} ns a packet")
  Console.print("  {link.chains} chains, {link.pieces} pieces ({link.hash})")
}

fn main() {
  millions = Env.args().first()?.to_int() else 100
  batches = make_batches()
  for max_flows in [8, 64] {
    for link_size in [576, 1500, 9000] {
      measure(batches, millions * 1_000_000, max_flows, link_size)
    }
  }
}
