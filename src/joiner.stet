// Sorts the packets of each batch into chains, and decides when a chain ends.

import ./chain { Chain }
import ./packet { Header, Packet, PayloadSize, header_size, max_payload_size }
import ./payload { Batch, Fragment }
import ./prefetch { prefetch_headers }

// The open flows are searched one by one, which is fastest when there are only a few.
pub type FlowLimit = Int where it >= 1

pub type HoldTime = Duration where it >= 0s

// A batch ended partway through the packet that starts at this offset.
pub data Truncated { offset: Size }

pub Truncated is Shown {
  fn text(self) -> Text { "the packet at byte {@offset} of the batch is cut short" }
}

// The flow is repeated here, and the chain is boxed, so that the list is quick to search and shift.
type OpenChain { flow: u32, deadline: MonotonicTime, chain: Box<Chain> }

// Each method that ends chains lends them to `deliver`, which may edit a chain's header, split it,
// or keep a copy. `deliver` can't fail, so that one bad chain can't cost the rest of a batch.
pub type Joiner {
  max_flows: FlowLimit,
  max_hold: HoldTime,
  // Oldest first.
  open: List<OpenChain> = [],
  // Chains that were delivered and emptied. Reusing them keeps steady traffic from allocating.
  spare: List<Box<Chain>> = [],
  // The largest payload in the last batch, which helps to find the next one's headers.
  full_size: PayloadSize = 0,
}
  claim @open.size <= @max_flows
  claim every chain in @spare { chain.packet_count() == 0 }

// A chain is due `max_hold` after its first packet came. Later packets don't put that off, so a
// steady trickle can't delay a byte. With 0s, packets are only joined within a batch.
pub fn Joiner.new(max_flows: FlowLimit = 8, max_hold: HoldTime = 100us) -> Joiner {
  claim result.max_flows == max_flows

  Joiner { max_flows, max_hold }
}

pub fn Joiner.open_flow_count(self) -> Size { @open.size }

// When `expire` has to be called if no batch comes first. It's none if no chain is open.
pub fn Joiner.next_deadline(self) -> MonotonicTime? {
  claim (result is none) == @open.is_empty()
  claim if result is some(next) {
    @open.any(open => next == open.deadline) and @open.all(open => next <= open.deadline)
  }

  @open.min_by(open => open.deadline)?.deadline
}

// Takes in a batch, and delivers the chains that it ends or that are due. If the batch is cut
// short, the whole packets before the damage are still taken in, and then the call fails.
pub fn Joiner.push(edit self, batch: Batch, now: MonotonicTime, deliver: fn(edit Chain))
    fails Truncated {
  claim every open in @open { open.deadline > now }

  // A chain that's already due takes no more packets.
  @expire(now, deliver)

  deadline = now + @max_hold
  bytes = batch[..]
  prefetch_headers(bytes, @full_size)
  @full_size = 0
  var offset: Size = 0
  while Packet.read(bytes[offset..]) is some(packet) {
    decreases bytes.size - offset

    fragment = Fragment { batch, start: offset + header_size, size: packet.payload.size }
    @add(packet.header, fragment, deadline, deliver)
    @full_size = max(@full_size, packet.payload.size)
    offset += packet.wire_size()
  }

  @expire(now, deliver)  // With a `max_hold` of 0s, this batch's chains are due too.
  if offset < bytes.size { fail Truncated { offset } }
}

// Delivers the chains that are due, oldest first.
pub fn Joiner.expire(edit self, now: MonotonicTime, deliver: fn(edit Chain)) {
  claim every open in @open { open.deadline > now }

  // Every chain is looked at, since the caller's times may not have come in order.
  var at: Size = 0
  while at < @open.size {
    if @open[at].deadline <= now { @close(at, deliver) } else { at += 1 }
  }
}

// Delivers every open chain, oldest first. Call it before dropping a joiner, or they're lost.
pub fn Joiner.flush(edit self, deliver: fn(edit Chain)) {
  claim @open.is_empty()

  while not @open.is_empty() { @close(0, deliver) }
}

fn Joiner.add(
  edit self,
  header: Header,
  take fragment: Fragment,
  deadline: MonotonicTime,
  deliver: fn(edit Chain),
) {
  require fragment.size <= max_payload_size

  if @open.find_where(open => open.flow == header.flow) is some(at) {
    edit chain = @open[at].chain
    if chain.accepts(header, fragment.size) {
      chain.append(header, fragment)
      if chain.is_complete() { @close(at, deliver) }
      return
    }

    // The flow's earlier bytes go first, even if this packet is urgent.
    @close(at, deliver)
  }

  var chain = @spare.pop() else Box.of(Chain.empty())
  chain.start(header, fragment)
  if chain.is_complete() {
    @hand_over(chain, deliver)
    return
  }

  if @open.size == @max_flows { @close(0, deliver) }
  @open.push(OpenChain { flow: header.flow, deadline, chain })
}

fn Joiner.close(edit self, at: Size, deliver: fn(edit Chain)) {
  require at < @open.size

  OpenChain { chain, .. } = @open.remove(at)
  @hand_over(take chain, deliver)
}

fn Joiner.hand_over(edit self, take chain: Box<Chain>, deliver: fn(edit Chain)) {
  deliver(edit chain.value)
  chain.clear()
  @spare.push(take chain)
}
