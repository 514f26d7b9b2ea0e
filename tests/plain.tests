// A slow, plain gateway, written from the specification. It copies every byte, and shares no code
// with the package, not even the format.

pub data PlainPacket {
  flow: Int,
  position: Int,
  route: Int,
  hop_limit: Int,
  priority: Int,
  is_urgent: Bool,
  ends_message: Bool,
  payload: List<u8>,
}

pub fn PlainPacket.position_of(self, index: Int) -> Int { (@position + index) % (1 << 32) }

pub fn PlainPacket.wire_size(self) -> Int { 16 + @payload.size }

pub fn encode(packets: [PlainPacket]) -> List<u8> {
  var bytes = List<u8>()
  for packet in packets {
    for number in [packet.flow, packet.position, packet.route] { bytes.put_be32(u32(number)) }
    bytes.push(u8(packet.hop_limit))
    bytes.push(u8(packet.priority * 4 + Int(packet.is_urgent) * 2 + Int(packet.ends_message)))
    bytes.put_be16(u16(packet.payload.size))
    bytes.extend(packet.payload)
  }

  bytes
}

// `sizes` are those of the packets that were joined.
type Held { packet: PlainPacket, since: Duration, sizes: List<Size> }

pub type PlainGateway {
  max_flows: Int,
  max_hold: Duration,
  max_chain_size: Int,
  link_size: Int,
  held: List<Held> = [],
  pub readonly sent: List<PlainPacket> = [],
  // For each chain that was sent, the sizes of the packets in it.
  pub readonly joined: List<List<Size>> = [],
}

pub fn PlainGateway.new(
  max_flows: Int,
  max_hold: Duration,
  max_chain_size: Int,
  link_size: Int,
) -> PlainGateway {
  PlainGateway { max_flows, max_hold, max_chain_size, link_size }
}

pub fn PlainGateway.receive(edit self, packets: [PlainPacket], now: Duration) {
  @expire(now)
  for packet in packets { @receive_one(packet, now) }
  @expire(now)
}

pub fn PlainGateway.expire(edit self, now: Duration) {
  while @held.find_where(held => now - held.since >= @max_hold) is some(at) { @release(at) }
}

pub fn PlainGateway.flush(edit self) {
  while not @held.is_empty() { @release(0) }
}

pub fn PlainGateway.held_count(self) -> Size { @held.size }

pub fn PlainGateway.next_deadline(self) -> Duration? {
  @held.map(held => held.since + @max_hold).min()
}

fn PlainGateway.receive_one(edit self, packet: PlainPacket, now: Duration) {
  if @find(packet.flow) is some(at) and not @follows(@held[at].packet, packet) { @release(at) }

  if @find(packet.flow) is some(at) {
    @held[at].packet.payload.extend(packet.payload)
    @held[at].packet.ends_message = packet.ends_message
    @held[at].sizes.push(packet.payload.size)
  } else {
    @held.push(Held { packet, since: now, sizes: [packet.payload.size] })
  }

  if @held.find_where(held => not @may_wait(held.packet)) is some(at) { @release(at) }
  if @held.size > @max_flows { @release(0) }
}

fn PlainGateway.find(self, flow: Int) -> Int? { @held.find_where(held => held.packet.flow == flow) }

fn PlainGateway.follows(self, earlier: PlainPacket, later: PlainPacket) -> Bool {
  later.position == earlier.position_of(earlier.payload.size)
    and (later.route, later.hop_limit) == (earlier.route, earlier.hop_limit)
    and (later.priority, later.is_urgent) == (earlier.priority, earlier.is_urgent)
    and 0 < later.payload.size <= @max_chain_size - earlier.payload.size
}

fn PlainGateway.may_wait(self, packet: PlainPacket) -> Bool {
  not packet.is_urgent and not packet.ends_message and 0 < packet.payload.size < @max_chain_size
}

fn PlainGateway.release(edit self, at: Int) {
  @joined.push(@held[at].sizes)
  @sent.extend(cut(@held.remove(at).packet, @link_size))
}

pub fn cut(packet: PlainPacket, link_size: Int) -> List<PlainPacket> {
  var rest = packet, pieces = List<PlainPacket>()
  room = link_size - 16
  while rest.payload.size > room {
    pieces.push(PlainPacket { ..rest, ends_message: false, payload: rest.payload[..room] })
    rest = PlainPacket { ..rest, position: rest.position_of(room), payload: rest.payload[room..] }
  }

  pieces + [rest]
}
