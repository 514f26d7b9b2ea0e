// Runs random traffic through the whole package, as a user would, and looks at the bytes that
// leave.

import coalesce { Batch, Chain, ChainSize, Header, Joiner, LinkSize, Packet, Truncated }
import random
import ./batches { batch_of_parts }
import ./plain { PlainGateway, PlainPacket, encode }

// The shape of some traffic. After each packet, the same flow sends again with `burst_chance`.
type Traffic {
  sizes: List<Size>,
  flow_count: Size = 4,
  burst_chance: F64 = 0.0,
  max_batch: Size = 11,
  // How far a call's time may be from the clock's, which itself goes back now and then.
  max_jitter: Int = 0,
}

// Makes packets that mostly follow one another, and now and then differ in just one way.
type Source {
  rng: random.Rng,
  traffic: Traffic,
  ids: List<Int>,
  // Each flow's latest packet.
  latest: List<PlainPacket>,
  flow: Size = 0,
}

fn Source.new(seed: Int, traffic: Traffic) -> Source {
  var rng = random.new(seed)
  ids = List.filled_by(traffic.flow_count, i => {
    if i < 4 { [0, 1 << rng.below(31), 1 << 31, (1 << 32) - 1][i] } else { rng.below(1 << 32) }
  })

  // The flows start just short of where positions wrap around.
  latest = ids.map(flow => PlainPacket {
    flow,
    position: (1 << 32) - 20,
    route: rng.below(1 << 32),
    hop_limit: rng.below(256),
    priority: rng.below(64),
    is_urgent: false,
    ends_message: false,
    payload: [],
  })

  Source { rng, traffic, ids, latest }
}

fn Source.packet(edit self) -> PlainPacket {
  last_sender = @flow
  if not @rng.chance(@traffic.burst_chance) { @flow = @rng.below(@traffic.flow_count) }

  // A packet may look like the next one of another flow.
  before = @latest[if @rng.chance(0.03) { last_sender } else { @flow }]
  packet = PlainPacket {
    flow: @ids[@flow],
    position: @seldom_moved(before.position_of(before.payload.size)),
    route: @seldom_changed(before.route, bits: 32),
    hop_limit: @seldom_changed(before.hop_limit, bits: 8),
    priority: @seldom_changed(before.priority, bits: 6),
    is_urgent: @rng.chance(0.05),
    ends_message: @rng.chance(0.1),
    payload: @rng.bytes(@traffic.sizes[@rng.below(@traffic.sizes.size)]),
  }

  @latest[@flow] = packet
  packet
}

fn Source.seldom_moved(edit self, position: Int) -> Int {
  if @rng.chance(0.1) { return (position + @rng.between(-3, 3)).floor_mod(1 << 32) }
  @seldom_changed(position, bits: 32)
}

// Most changes are of a single bit, since those get past a comparison that leaves the bit out.
fn Source.seldom_changed(edit self, field: Int, bits: Size) -> Int {
  match @rng.below(100) {
    0 => @rng.below(1 << bits)
    1..=4 => field ^ (1 << @rng.below(bits))
    else => field
  }
}

fn Source.jitter(edit self) -> Duration {
  if @traffic.max_jitter == 0 { 0s } else { @rng.between(0, @traffic.max_jitter) * 1us }
}

// A batch, the whole packets in it, and where the damage starts if it's cut short.
type Arrival { batch: Batch, packets: List<PlainPacket>, damage: Size? }

fn Source.arrival(edit self) -> Arrival {
  packets = List.filled_by(@rng.between(0, @traffic.max_batch), _ => @packet())
  whole = encode(packets)
  if @rng.chance(0.75) {
    return Arrival { batch: Frozen.of(whole), packets, damage: none }
  }

  // The edges of the header and of the payload are the likeliest places for a slip.
  last = encode([@packet()])
  kept = min([1, 15, 16, last.size, @rng.between(1, last.size)][@rng.below(5)], last.size - 1)
  Arrival { batch: Frozen.of(whole + last[..kept]), packets, damage: whole.size }
}

// Returns where the joiner says that the damage starts, or none if it finds none.
fn push(edit joiner: Joiner, batch: Batch, now: MonotonicTime, edit link: Link) -> Size? {
  joiner.push(batch, now, (edit chain) => link.forward(edit chain)) catch Truncated(cut) {
    return cut.offset
  }

  none
}

fn send(chain: Chain, link_size: LinkSize, edit sent: List<u8>) {
  for piece in chain.split(link_size) { piece.write(edit sent) }
}

// Records what's sent, and the sizes of the packets in each chain.
type Link { size: LinkSize, sent: List<u8> = [], joined: List<List<Size>> = [] }

fn Link.forward(edit self, edit chain: Chain) {
  send(chain, @size, edit @sent)
  sizes: List<Size> = chain.payload().slices().map(slice => slice.size)
  @joined.push(sizes + List.filled(chain.packet_count() - sizes.size, 0))

  // The joiner can't count on a chain's header once it has lent it out.
  chain.header = Header { flow: ~chain.header.flow, position: 0, ends_message: true }
}

fn compare_with_plain(
  edit source: Source,
  link_size: LinkSize,
  steps: Size,
  max_chain_size: ChainSize = 65_535,
) {
  max_flows = source.rng.between(1, source.traffic.flow_count)
  max_hold = source.rng.below(8 + 3 * source.traffic.max_jitter) * 1us
  start = MonotonicTime.distant_past() + 1h
  var joiner = Joiner.new(max_flows, max_hold, max_chain_size)
  var link = Link { size: link_size }, elapsed = 0s
  var model = PlainGateway.new(max_flows, max_hold, max_chain_size, link_size)
  for _ in 0..steps {
    elapsed += source.rng.between(-1, 3) * 1us
    time = elapsed + source.jitter()
    now = start + time
    (already_sent, already_joined) = (model.sent.size, model.joined.size)
    match source.rng.below(10) {
      // Jitter is there to mix up the deadlines of dozens of open chains. A flush in every ten
      // steps would empty the joiner before it had that many, so most of those expire instead.
      0 if source.traffic.max_jitter == 0 or source.rng.chance(0.1) => {
        joiner.flush((edit chain) => link.forward(edit chain))
        model.flush()
      }
      0..=2 => {
        joiner.expire(now, (edit chain) => link.forward(edit chain))
        model.expire(time)
      }
      else => {
        Arrival { batch, packets, damage } = source.arrival()
        expect push(edit joiner, batch, now, edit link) == damage
        model.receive(packets, time)
      }
    }

    expect link.sent.take() == encode(model.sent[already_sent..])
    expect link.joined.take() == model.joined[already_joined..]
    expect joiner.open_flow_count() == model.held_count() and model.held_count() <= max_flows
    expect joiner.next_deadline() == model.next_deadline().map(deadline => start + deadline)
  }
}

test "it sends what the plain gateway does, at the same times" (seed: Int, room: u8) {
  var source = Source.new(seed, Traffic { sizes: [0, 1, 1, 2, 2, 3, 3, 4, 5, 8, 30] })
  compare_with_plain(edit source, 17 + room % 40, steps: 30)
}

test "it agrees with the plain gateway when chains fill up" (seed: Int, is_link_huge: Bool) {
  sizes: List<Size> = [1, 1, 21_845, 32_767, 32_768, 65_534, 65_535]
  var source = Source.new(seed, Traffic { sizes })
  compare_with_plain(edit source, if is_link_huge { 100_000 } else { 9000 }, steps: 3)
}

test "it agrees with the plain gateway on any largest size" (seed: Int, extra: u8) {
  var source =
    Source.new(seed, Traffic { sizes: [0, 1, 1, 2, 2, 3, 3, 4, 5, 8, 30], burst_chance: 0.5 })
  compare_with_plain(edit source, 24, steps: 30, max_chain_size: 1 + extra % 40)
}

test "it agrees with the plain gateway on many flows" (seed: Int, more_flows: u8) {
  traffic = Traffic { sizes: [1, 2, 3], flow_count: 4 + Int(more_flows), max_batch: 150 }
  var source = Source.new(seed, traffic)
  compare_with_plain(edit source, 24, steps: 12)
}

test "it agrees with the plain gateway when times are in no order" (seed: Int, more: u8) {
  traffic = Traffic { sizes: [1, 2], flow_count: 60, max_batch: 4, max_jitter: 1 + more % 60 }
  var source = Source.new(seed, traffic)
  compare_with_plain(edit source, 24, steps: 150)
}

test "it agrees with the plain gateway on bursts of full packets" (seed: Int) {
  sizes: List<Size> = [16, 100, 560, 600, 1484, 1484, 1484, 1484]
  var source = Source.new(seed, Traffic { sizes, flow_count: 20, burst_chance: 0.8, max_batch: 80 })
  compare_with_plain(edit source, [576, 1500, 9000][source.rng.below(3)], steps: 4)
}

// What a receiver sees of a flow, however it was packed: each byte, under the header that it would
// have if it were sent alone, and where each message ends.
type Seen = byte(Header, u8) | end_of_message(u32)

fn seen_in(packets: [Packet], flow: u32) -> List<Seen> {
  var seen = List<Seen>()
  for packet in packets.filter(packet => packet.header.flow == flow) {
    var header = Header { ..packet.header, ends_message: false }
    for byte in packet.payload {
      seen.push(:byte(header, byte))
      header.position = header.position +% 1
    }

    if packet.header.ends_message { seen.push(:end_of_message(header.position)) }
  }

  seen
}

fn packets_in(bytes: [u8]) -> List<Packet> {
  var packets = List<Packet>(), rest = bytes
  while not rest.is_empty() {
    packet = Packet.read(rest) else panic("a packet is cut short")
    rest = rest[packet.wire_size()..]
    packets.push(packet)
  }

  packets
}

test "a receiver can't tell that the gateway was there" (seed: Int, room: u8) {
  link_size = 17 + room % 40
  var source = Source.new(seed, Traffic { sizes: [0, 1, 2, 3, 5, 8, 30] })
  var joiner = Joiner.new(max_flows: 3), received = List<u8>(), link = Link { size: link_size }
  for step in 0..10 {
    Arrival { batch, packets, damage } = source.arrival()
    received.extend(encode(packets))
    expect push(edit joiner, batch, MonotonicTime.distant_past() + step * 30us, edit link) == damage
  }

  joiner.flush((edit chain) => link.forward(edit chain))
  (before, after) = (packets_in(received), packets_in(link.sent))
  expect after.all(piece => piece.wire_size() <= link_size)
  for flow in source.ids {
    expect seen_in(after, u32(flow)) == seen_in(before, u32(flow))
  }
}

test "the longest chain can be cut into the most pieces" {
  payload = List.filled_by(65_535, position => u8(position % 251))
  received = batch_of_parts(Header { flow: 1, position: 0 }, payload.chunks(1).list())
  var joiner = Joiner.new(), sent = List<u8>(), counts = List<Int>()
  joiner.push(received, Clock.monotonic(), (edit chain) => {
    counts.push(chain.packet_count())
    send(chain, 17, edit sent)
  })

  expect counts == [65_535] and sent == received[..]
}
