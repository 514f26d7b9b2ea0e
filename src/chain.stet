// Chains, and the rule for which packets may share one.

import ./packet { Header, PayloadSize, max_payload_size }
import ./payload { Fragment, Payload }
import ./splitter { LinkSize, Pieces }

// One or more consecutive packets of a flow, under one header.
pub type Chain {
  // The first packet's header, but for `ends_message`, which is the last one's. A gateway edits
  // this once, and each piece that's cut from the chain gets the change.
  pub header: Header,
  // The size of the whole payload.
  pub readonly size: PayloadSize,
  fragments: List<Fragment>,
}
  claim @size == @fragments.sum(fragment => fragment.size)

pub fn Chain.packet_count(self) -> Size { @fragments.size }

pub fn Chain.payload(self) -> Payload { Payload.of(@fragments, @size) }

// Cuts the chain into packets of at most `link_size` bytes, counting their headers.
pub fn Chain.split(self, link_size: LinkSize) -> Pieces {
  claim never allocates

  Pieces.new(@header, @payload(), link_size)
}

// Returns a chain that's waiting for its first packet. A caller never sees one.
internal fn Chain.empty() -> Chain {
  Chain { header: Header { flow: 0, position: 0 }, size: 0, fragments: [] }
}

// Lets go of the batches, but keeps the list's memory for the next chain.
internal fn Chain.clear(edit self) {
  @fragments.clear()
  @size = 0
}

// Makes this a chain of one packet.
internal fn Chain.start(edit self, header: Header, take fragment: Fragment) {
  require fragment.size <= max_payload_size

  @clear()
  @header = header
  @append(header, fragment)
}

// Adds a packet that the chain accepts.
internal fn Chain.append(edit self, header: Header, take fragment: Fragment) {
  require @size + fragment.size <= max_payload_size

  claim @payload().bytes() == (old self).payload().bytes() + (old fragment).bytes()

  @header.ends_message = header.ends_message
  @size += fragment.size
  @fragments.push(fragment)
}

// Whether a packet may be joined to the end of the chain.
internal fn Chain.accepts(self, next: Header, payload_size: PayloadSize) -> Bool {
  spec is_consecutive = next.position == (Int(@header.position) + @size) % (1 << 32)
  spec agrees = @header == Header { ..next, position: @header.position, ends_message: false }
  spec fits = @size > 0 and payload_size > 0 and @size + payload_size <= 65_535

  claim result == (is_consecutive and agrees and fits and not next.is_urgent)

  // Nobody gets another flow's bytes, and two messages never run together.
  claim if result { next.flow == @header.flow and not @header.ends_message }

  not @is_complete()
    and not travels_alone(next, payload_size)
    and next.position == @header.position +% u32(@size)
    and next.flow == @header.flow
    and next.route == @header.route
    and next.hop_limit == @header.hop_limit
    and next.priority == @header.priority
    and @size + payload_size <= max_payload_size
}

// Whether nothing could be joined to the chain, so that there's no reason to hold it.
internal fn Chain.is_complete(self) -> Bool { ends_chain(@header, @size) }

internal fn ends_chain(header: Header, payload_size: PayloadSize) -> Bool {
  header.ends_message or payload_size == max_payload_size or travels_alone(header, payload_size)
}

// An urgent packet mustn't wait or make other bytes urgent. An empty one is only sent for its
// header, as a keepalive is, and would vanish in a chain.
fn travels_alone(header: Header, payload_size: PayloadSize) -> Bool {
  header.is_urgent or payload_size == 0
}
