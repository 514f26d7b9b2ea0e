// Chains, and the rule for which packets may share one.

import ./cuts { Cut, cuts_of }
import ./packet { Header, PayloadSize, RawHeader, max_payload_size }
import ./payload { Fragment, Payload }
import ./reader { Reader }
import ./receiver { Seen, seen_in_packet }
import ./splitter { LinkSize, Pieces }

// Enough for a full chain from a link of 576 bytes.
const max_reused_fragments = 128

// The most payload that packets may be joined into.
pub type ChainSize = Int where 1 <= it <= max_payload_size

// One or more consecutive packets of a flow, under one header.
pub type Chain {
  // The first packet's header, but for `ends_message`, which is the last one's. A gateway edits
  // this once, and each piece that's cut from the chain gets the change.
  pub header: Header,
  // The size of the whole payload.
  pub readonly size: PayloadSize,
  fragments: List<Fragment>,
  // The last packet's header, which the next one is compared with.
  last: RawHeader,
}
  claim @size == @fragments.sum(fragment => fragment.size)

pub fn Chain.packet_count(self) -> Size { @fragments.size }

pub fn Chain.payload(self) -> Payload { Payload.of(@fragments, @size) }

// What the receiver of a flow would see in the chain, if it were sent as one packet.
pub spec fn Chain.seen(self, flow: u32) -> [Seen] {
  seen_in_packet(@header, @payload().bytes(), flow)
}

pub spec fn seen_in_chains(chains: [Chain], flow: u32) -> [Seen] {
  chains.flat_map(chain => chain.seen(flow))
}

pub spec fn Chain.cuts(self, link_size: Int) -> [Cut] {
  cuts_of(@header, @payload().bytes(), link_size)
}

// Cuts the chain into packets of at most `link_size` bytes, counting their headers.
pub fn Chain.split(self, link_size: LinkSize) -> Pieces {
  claim never allocates

  Pieces.new(@header, @payload(), link_size)
}

// Returns a chain that's waiting for its first packet. A caller never sees one.
internal fn Chain.empty() -> Chain {
  last = RawHeader { first: 0, second: 0 }
  Chain { header: last.decoded(), size: 0, fragments: [], last }
}

// Lets go of the batches. A short list's memory is kept for the next chain, but a sender of tiny
// packets can make one of 2 MB, which mustn't stay in its slot.
internal fn Chain.clear(edit self) {
  if @fragments.size <= max_reused_fragments { @fragments.clear() } else { @fragments = [] }
  @size = 0
}

// The flow that the packets came in, whatever a caller has done to the header.
internal fn Chain.flow(self) -> u32 { @last.flow() }

// Whether `last` says the same as the header and the size. It does until a caller edits the header.
internal spec fn Chain.is_unedited(self) -> Bool {
  @last.decoded() == Header { ..@header, position: @last.position() }
    and (Int(@last.position()) + @last.payload_size()) % (1 << 32)
      == (Int(@header.position) + @size) % (1 << 32)
    and (@last.payload_size() == 0) == (@size == 0)
}

// Makes this a chain of one packet.
internal inline fn Chain.start(edit self, first: RawHeader, take fragment: Fragment) {
  require fragment.size == first.payload_size()

  claim @is_unedited() and @packet_count() == 1
  claim @header == first.decoded() and @size == first.payload_size()
  claim every flow: u32 {
    @seen(flow) == seen_in_packet(first.decoded(), (old fragment).bytes(), flow)
  }

  @clear()
  @header = first.decoded()
  @last = first
  @size = first.payload_size()
  @fragments.push(fragment)
  prove @payload().bytes() == (old fragment).bytes()
}

// Adds a packet. It's the only way to join two, so each caller has to prove the rule in `accepts`.
// That's where the joiner's largest size is kept, which comes here as `max_size`.
internal inline fn Chain.append(
  edit self,
  next: RawHeader,
  take fragment: Fragment,
  max_size: ChainSize,
) {
  require fragment.size == next.payload_size(), @size + fragment.size <= max_size
  proved require @is_unedited(), @accepts(next, max_size)

  claim @payload().bytes() == (old self).payload().bytes() + (old fragment).bytes()
  claim @is_unedited()
  claim every flow: u32 {
    @seen(flow)
      == (old self).seen(flow) + seen_in_packet(next.decoded(), (old fragment).bytes(), flow)
  }

  spec front = @payload().bytes()
  spec back = fragment.bytes()
  proof payload.bytes_after_push(@fragments, fragment)
  @header.ends_message = next.ends_message()
  @last = next
  @size += fragment.size
  @fragments.push(fragment)
  proof receiver.parts_look_whole(@header, front, back)
}

// Adds the reader's packets, for as long as the chain accepts them.
internal inline fn Chain.append_burst(edit self, edit reader: Reader, max_size: ChainSize) {
  proved require @is_unedited()

  claim never panics
  claim terminates
  claim @is_unedited() and @flow() == (old self).flow()
  claim @packet_count() >= (old self).packet_count() and @size <= max(old @size, max_size)
  claim reader.offset >= old reader.offset
  claim every flow: u32 {
    @seen(flow) + reader.unread(flow) == (old self).seen(flow) + (old reader).unread(flow)
  }

  while reader.peek() is some(next) and @accepts(next, max_size) {
    // Bytes only move from the front of the reader to the end of the chain.
    invariant every flow: u32 {
      @seen(flow) + reader.unread(flow) == (old self).seen(flow) + (old reader).unread(flow)
    }

    decreases reader.batch.size - reader.offset

    @append(next, reader.advance(next), max_size)
  }
}

// Whether a packet may be joined to the end of the chain.
internal inline fn Chain.accepts(self, next: RawHeader, max_size: ChainSize) -> Bool {
  spec header = next.decoded()
  spec is_consecutive = header.position == (Int(@header.position) + @size) % (1 << 32)
  spec agrees = @header == Header { ..header, position: @header.position, ends_message: false }
  spec fits = @size > 0 and next.payload_size() > 0 and @size + next.payload_size() <= max_size

  claim if @is_unedited() {
    result == (is_consecutive and agrees and fits and not header.is_urgent)
  }

  // Nobody gets another flow's bytes, and two messages never run together.
  claim if @is_unedited() and result { header.flow == @header.flow and not @header.ends_message }

  next.flow() == @last.flow()
    and next.position() == @last.position() +% u32(@last.payload_size())
    and next.agrees_with(@last)
    and not travels_alone(next)
    and not @last.ends_message()
    and @size > 0
    and @size + next.payload_size() <= max_size
}

// Only a chain like this is held for more packets. It's what `is_complete` is checked against, so
// it shares no code with that.
internal spec fn Chain.may_wait(self, max_size: Int) -> Bool {
  not @header.is_urgent and not @header.ends_message and 0 < @size < max_size
}

internal proof fn bytes_may_wait(chains: [Chain], max_size: Int, flow: u32) {
  require every chain in chains { chain.may_wait(max_size) }

  claim every seen in seen_in_chains(chains, flow) { seen.may_wait() }

  prove every chain in chains {
    every seen in chain.seen(flow) { seen.may_wait() }
  }
}

// Whether nothing could be joined to the chain, so that there's no reason to hold it.
internal fn Chain.is_complete(self, max_size: ChainSize) -> Bool {
  claim if @is_unedited() { result == not @may_wait(max_size) }

  leaves_nothing_to_join(@last, @size, max_size)
}

// Whether a chain that started with this packet would be complete.
internal fn is_complete_alone(first: RawHeader, max_size: ChainSize) -> Bool {
  spec header = first.decoded()

  claim result
    == (header.is_urgent or header.ends_message or not 0 < first.payload_size() < max_size)

  leaves_nothing_to_join(first, first.payload_size(), max_size)
}

// Whether a chain is complete, given its last packet and the size of its whole payload.
inline fn leaves_nothing_to_join(last: RawHeader, size: PayloadSize, max_size: ChainSize) -> Bool {
  last.ends_message() or size >= max_size or travels_alone(last)
}

// An urgent packet mustn't wait or make other bytes urgent. An empty one is only sent for its
// header, as a keepalive is, and would vanish in a chain.
fn travels_alone(header: RawHeader) -> Bool { header.is_urgent() or header.payload_size() == 0 }
