// Sorts the packets of each batch into chains, and decides when a chain ends.

part joiner_proofs

import ./chain { Chain, ChainSize, is_complete_alone, seen_in_chains }
import ./deliveries { Deliveries }
import ./ledger { Ledger, chains_of, due_chains, not_due }
import ./open_chains { OpenChains }
import ./packet { PayloadSize, RawHeader, max_payload_size }
import ./payload { Batch, Fragment }
import ./prefetch { prefetch_headers }
import ./reader { Reader }
import ./receiver { Seen, end_of_packets, is_whole, seen_in_batch, seen_in_packet }
import ./slot_lists { SlotIndex }

pub type FlowLimit = Int where it >= 1

pub type HoldTime = Duration where it >= 0s

// A batch ended partway through the packet that starts at this offset.
pub data Truncated { offset: Size }

pub Truncated is Shown {
  fn text(self) -> Text { "the packet at byte {@offset} of the batch is cut short" }
}

// Each method that ends chains lends them to `deliver`, which may edit a chain's header, split it,
// or keep a copy. `deliver` can't fail, so that one bad chain can't cost the rest of a batch.
pub type Joiner {
  max_flows: FlowLimit,
  max_hold: HoldTime,
  max_chain_size: ChainSize,
  open: OpenChains = OpenChains.new(),
  // For a packet that comes out at once, which takes no other flow's place.
  lone: Chain = Chain.empty(),
  // The size of the last batch's longest payload, which helps to find the next one's headers.
  longest_payload: PayloadSize = 0,
  deliveries: Deliveries = Deliveries.new(),
}
  claim @open.is_well_formed()
  claim @open.count <= @max_flows
  claim @lone.packet_count() == 0
  claim every method { @max_flows == old @max_flows and @max_hold == old @max_hold }
  claim every method { @max_chain_size == old @max_chain_size }
  // Only a single packet can be larger than the caller allowed.
  claim every chain in @delivered() { chain.size <= @max_chain_size or chain.packet_count() == 1 }
  claim every held in @open.held() { held.chain.size <= @max_chain_size }
  // An urgent packet or the end of a message is delivered by the call that brings it.
  claim every pub method {
    if (old self).holds_only_what_may_wait() { @holds_only_what_may_wait() }
  }

// A chain is due `max_hold` after its first packet came. Later packets don't put that off, so a
// steady trickle can't delay a byte. With 0s, packets are only joined within a batch.
// A chain has at most `max_chain_size` bytes of payload, unless it's a single packet.
pub fn Joiner.new(
  max_flows: FlowLimit = 8,
  max_hold: HoldTime = 100us,
  max_chain_size: ChainSize = max_payload_size,
) -> Joiner {
  claim result.max_flows == max_flows and result.max_hold == max_hold
  claim result.max_chain_size == max_chain_size
  claim result.delivered().is_empty() and result.waiting().is_empty()
  claim result.holds_only_what_may_wait()
  claim every flow: u32 { result.taken(flow).is_empty() }

  Joiner { max_flows, max_hold, max_chain_size }
}

// For claims: the chains that `deliver` has been given so far, and the open ones, oldest first.
pub spec fn Joiner.delivered(self) -> [Chain] { @deliveries.chains }

pub spec fn Joiner.waiting(self) -> [Chain] { chains_of(@open.held()) }

// What the receiver of a flow would have seen, if every open chain were delivered now.
pub spec fn Joiner.taken(self, flow: u32) -> [Seen] { @ledger().taken(flow) }

pub spec fn Joiner.holds_only_what_may_wait(self) -> Bool {
  every held in @open.held() { held.chain.may_wait(@max_chain_size) }
}

spec fn Joiner.ledger(self) -> Ledger { Ledger { delivered: @delivered(), held: @open.held() } }

pub fn Joiner.open_flow_count(self) -> Size {
  claim never panics
  claim result == @open.held().size and result <= @max_flows

  Size.of(@open.count) else panic("no chain is closed twice")
}

// When `expire` has to be called if no batch comes first. It's none if no chain is open.
pub fn Joiner.next_deadline(self) -> MonotonicTime? {
  claim never panics
  claim (result is none) == @open.deadlines().is_empty()
  claim if result is some(next) {
    @open.deadlines().has(next) and @open.deadlines().all(deadline => next <= deadline)
  }

  @open.next_deadline()
}

// Takes in a batch, and delivers the chains that it ends or that are due. If the batch is cut
// short, the whole packets before the damage are still taken in, and then the call fails.
pub fn Joiner.push(edit self, batch: Batch, now: MonotonicTime, deliver: fn(edit Chain))
    fails Truncated {
  claim fails == not is_whole(batch[..], 0)
  claim if fails Truncated(cut) { cut.offset == end_of_packets(batch[..], 0) }
  claim every due in @open.deadlines() { due > now }

  // Each flow's bytes come after its earlier ones, once, and with their positions and fields.
  claim every flow: u32 {
    @taken(flow) == (old self).taken(flow) + seen_in_batch(batch[..], 0, flow)
  }

  // A new chain is due `max_hold` from now, and more packets don't put off an older one.
  claim @ledger().adds_timers_to((old self).ledger(), now + old @max_hold)

  // The chains that are due come out first, with no more packets than they had.
  claim @ledger().has_delivered((old self).delivered() + due_chains((old @open).held(), now))

  // The first header can be on its way while due chains are delivered.
  batch[..].prefetch(0)

  // A chain that's already due takes no more packets.
  @expire(now, deliver)

  deadline = now + @max_hold
  prefetch_headers(batch[..], @longest_payload)
  var reader = Reader.new(batch)
  spec before = @ledger()
  @add_all(edit reader, deadline, deliver)
  @longest_payload = reader.longest_payload
  proof if deadline > now {
    open_chains.held_chains_are_sound(@open)
    ledger.no_timer_is_due(before, @ledger(), now, deadline)
  }

  // With a `max_hold` of 0s, this batch's chains are due too.
  if deadline <= now { @expire(now, deliver) }
  if reader.offset < batch.size { fail Truncated { offset: reader.offset } }
}

// Delivers the chains that are due, oldest first.
pub fn Joiner.expire(edit self, now: MonotonicTime, deliver: fn(edit Chain)) {
  claim every due in @open.deadlines() { due > now }
  claim @ledger().keeps_timers_of((old self).ledger())
  claim identical(@open.held(), not_due((old @open).held(), now))
  claim identical(@delivered(), (old self).delivered() + due_chains((old @open).held(), now))
  claim every flow: u32 { @taken(flow) == (old self).taken(flow) }

  proof {
    open_chains.held_chains_are_sound(@open)
    ledger.expiring_keeps_bytes_and_timers(@ledger(), now, @open.held().size)
  }

  @open.close_due(now, edit @deliveries, deliver)
}

// Delivers every open chain, oldest first. Call it before dropping a joiner, or they're lost.
pub fn Joiner.flush(edit self, deliver: fn(edit Chain)) {
  claim @open.deadlines().is_empty()
  claim identical(@delivered(), (old self).delivered() + (old self).waiting())

  @expire(MonotonicTime.distant_future(), deliver)
}

// Adds each of the reader's whole packets.
inline fn Joiner.add_all(
  edit self,
  edit reader: Reader,
  deadline: MonotonicTime,
  deliver: fn(edit Chain),
) {
  claim every flow: u32 {
    @taken(flow) == (old self).taken(flow) + (old reader).unread(flow)
  }

  claim if (old self).holds_only_what_may_wait() { @holds_only_what_may_wait() }
  claim @ledger().adds_timers_to((old self).ledger(), deadline)
  claim @ledger().has_delivered((old self).delivered())
  claim reader.offset == end_of_packets((old reader).batch[..], 0)

  while reader.peek() is some(header) {
    invariant every flow: u32 {
      @taken(flow) + reader.unread(flow) == (old self).taken(flow) + (old reader).unread(flow)
    }

    // What mustn't wait is delivered before the next packet is taken in.
    invariant if (old self).holds_only_what_may_wait() { @holds_only_what_may_wait() }

    // No packet moves a deadline.
    invariant @ledger().adds_timers_to((old self).ledger(), deadline)

    // Nor does one change what was delivered before it.
    invariant @ledger().has_delivered((old self).delivered())
    decreases reader.batch.size - reader.offset

    at = @add(header, reader.advance(header), deadline, deliver) else continue
    @add_burst(at, edit reader, deliver)
  }
}

// Puts a packet in its flow's chain or a new one, and returns where that is. It returns none if the
// packet was delivered alone.
inline fn Joiner.add(
  edit self,
  header: RawHeader,
  take fragment: Fragment,
  deadline: MonotonicTime,
  deliver: fn(edit Chain),
) -> SlotIndex? {
  require fragment.size == header.payload_size()

  // A packet that can be joined to an open chain is.
  claim every held in (old @open).held() {
    if held.chain.accepts(header, @max_chain_size) {
      identical(@delivered(), (old self).delivered()) and @open.count == old @open.count
    }
  }

  // Another flow's chain only ends if it's the oldest, and this packet has to wait in its place.
  claim @ledger().has_delivered((old self).delivered())
  claim every ended in @delivered()[(old self).delivered().size..] {
    if ended.header.flow != header.flow() {
      identical(ended, (old self).waiting()[0])
        and old @open.count == @max_flows
        and not is_complete_alone(header, @max_chain_size)
    }
  }

  claim if result is some(at) { @open.is_open(at) }
  claim @ledger().adds_timers_to((old self).ledger(), deadline)
  claim if (old self).holds_only_what_may_wait() {
    every place, held in @open.held() {
      held.chain.may_wait(@max_chain_size) or (result is some(at) and place == @open.place(at))
    }
  }

  claim every flow: u32 {
    @taken(flow)
      == (old self).taken(flow) + seen_in_packet(header.decoded(), (old fragment).bytes(), flow)
  }

  proof open_chains.held_chains_are_sound(@open)
  if @open.find(header.flow()) is some(at) {
    if @open.accepts(at, header, @max_chain_size) {
      @open.append(at, header, fragment, @max_chain_size)
      proof {
        open_chains.held_chains_are_sound(@open)
        ledger.held_chain_comes_last((old self).ledger(), @ledger(), @open.place(at))
        ledger.growing_keeps_timers((old self).ledger(), @ledger())
      }

      return at
    }

    // The flow's earlier bytes go first, even if this packet is urgent.
    @close(at, deliver)
  }

  prove every held in @open.held() { held.chain.flow() != header.flow() }
  if is_complete_alone(header, @max_chain_size) {
    @deliver_alone(header, fragment, deliver)
    return none
  }

  if @open.count == @max_flows {
    proof open_chains.oldest_is_first(@open)
    @close(@open.oldest, deliver)
  }

  spec before = @ledger()
  proof open_chains.held_chains_are_sound(@open)
  at = @open.add(header, fragment, deadline)
  proof {
    ledger.new_chain_comes_last(before, @ledger(), @open.chain_at(at))
    ledger.new_chain_adds_timer(before, @open.held()[before.held.size])
  }

  at
}

// Packets tend to come in bursts, and the rest of one needs no lookup.
inline fn Joiner.add_burst(edit self, at: SlotIndex, edit reader: Reader, deliver: fn(edit Chain)) {
  proved require @open.is_open(at)

  // A chain only ends here if nothing more could be joined to it.
  claim @ledger().has_delivered((old self).delivered())
  claim every ended in @delivered()[(old self).delivered().size..] {
    not ended.may_wait(@max_chain_size)
  }

  claim reader.offset >= old reader.offset and reader.batch.size == old reader.batch.size
  claim @ledger().keeps_timers_of((old self).ledger())
  claim if every place, held in (old @open).held() {
    held.chain.may_wait(@max_chain_size) or place == (old @open).place(at)
  } {
    @holds_only_what_may_wait()
  }

  claim every flow: u32 {
    @taken(flow) + reader.unread(flow) == (old self).taken(flow) + (old reader).unread(flow)
  }

  proof open_chains.held_chains_are_sound(@open)
  @open.append_burst(at, edit reader, @max_chain_size)
  proof {
    open_chains.held_chains_are_sound(@open)
    ledger.held_chain_comes_last((old self).ledger(), @ledger(), @open.place(at))
    ledger.growing_keeps_timers((old self).ledger(), @ledger())
  }

  if @open.is_complete(at, @max_chain_size) { @close(at, deliver) }
}

inline fn Joiner.close(edit self, at: SlotIndex, deliver: fn(edit Chain)) {
  proved require @open.is_open(at)

  claim identical(@ledger(), (old self).ledger().closed((old @open).place(at)))
  claim @open.count == old @open.count - 1
  claim @ledger().keeps_timers_of((old self).ledger())
  claim every flow: u32 { @taken(flow) == (old self).taken(flow) }

  proof {
    open_chains.held_chains_are_sound(@open)
    ledger.closing_keeps_bytes(@ledger(), @open.place(at))
    ledger.closing_keeps_timers(@ledger(), @open.place(at))
  }

  @open.close(at, edit @deliveries, deliver)
}

fn Joiner.deliver_alone(
  edit self,
  header: RawHeader,
  take fragment: Fragment,
  deliver: fn(edit Chain),
) {
  require fragment.size == header.payload_size()
  proved require every held in @open.held() { held.chain.flow() != header.flow() }

  claim every flow: u32 {
    @taken(flow)
      == (old self).taken(flow) + seen_in_packet(header.decoded(), (old fragment).bytes(), flow)
  }

  claim @ledger().keeps_timers_of((old self).ledger())
  claim @delivered().last() is some(added)
    and identical(@delivered(), (old self).delivered() + [added])
    and added.header.flow == header.flow()

  @lone.start(header, fragment)
  spec lone = @lone
  @deliveries.lend(edit @lone, deliver)
  proof {
    open_chains.held_chains_are_sound(@open)
    ledger.new_chain_comes_last((old self).ledger(), @ledger(), lone)
    ledger.lone_chain_keeps_timers((old self).ledger(), lone)
  }
}
