// Claims about several calls together. This file is only here for its proofs.

import ./coalesce {
  Batch, Capacity, Chain, ChainSize, Cut, FlowLimit, Header, HoldTime, Joiner, LinkSize, Packet,
  Piece, SendQueue,
}
import ./src/chain { seen_in_chains }
import ./src/cuts { in_flow, total_size }
import ./src/joiner { collect_batch, undelivered_bytes_may_wait }
import ./src/receiver { Seen, is_whole, seen_in_batch }

pub type Event = received(Batch) | timer | shutdown

pub data Step { event: Event, now: MonotonicTime }

spec fn Event.brings(self, flow: u32) -> [Seen] {
  if self is :received(batch) { seen_in_batch(batch[..], 0, flow) } else { [] }
}

// What the receiver of a flow would have seen with no gateway.
spec fn arrived(steps: [Step], flow: u32) -> [Seen] {
  steps.flat_map(step => step.event.brings(flow))
}

spec fn ends_in_shutdown(steps: [Step]) -> Bool { steps.last()?.event is some(:shutdown) }

// What was passed on is the start of what came, and the rest has no urgent byte, no end of a
// message and no empty packet.
spec fn is_up_to_date(passed_on: [Seen], came: [Seen]) -> Bool {
  passed_on.is_prefix_of(came) and every seen in came[passed_on.size..] { seen.may_wait() }
}

// Returns all that a new gateway sends, for any batches at any times.
pub fn relay(
  steps: [Step],
  max_flows: FlowLimit,
  max_hold: HoldTime,
  max_chain_size: ChainSize,
  link_size: LinkSize,
) -> List<u8> {
  claim is_whole(result, 0)
  claim every flow: u32 {
    is_up_to_date(seen_in_batch(result, 0, flow), arrived(steps, flow))
  }

  // In the end, a receiver can't tell that the gateway was there.
  claim if ends_in_shutdown(steps) {
    every flow: u32 { seen_in_batch(result, 0, flow) == arrived(steps, flow) }
  }

  chains = join_all(steps, max_flows, max_hold, max_chain_size)
  var sent = List<u8>()
  for done, next in chains {
    invariant every flow: u32 {
      seen_in_batch(sent, 0, flow) == seen_in_chains(chains[..done], flow)
    }

    send(next, link_size, edit sent)
  }

  sent
}

fn join_all(
  steps: [Step],
  max_flows: FlowLimit,
  max_hold: HoldTime,
  max_chain_size: ChainSize,
) -> List<Chain> {
  claim every flow: u32 {
    is_up_to_date(seen_in_chains(result, flow), arrived(steps, flow))
  }

  claim if ends_in_shutdown(steps) {
    every flow: u32 { seen_in_chains(result, flow) == arrived(steps, flow) }
  }

  var joiner = Joiner.new(max_flows, max_hold, max_chain_size), chains = List<Chain>()
  for done, step in steps {
    invariant identical(chains, joiner.delivered()) and joiner.holds_only_what_may_wait()
    invariant every flow: u32 { joiner.taken(flow) == arrived(steps[..done], flow) }
    invariant if ends_in_shutdown(steps[..done]) { joiner.waiting().is_empty() }

    collect(edit joiner, step.event, step.now, edit chains) catch coalesce.Truncated(_) {}
  }

  proof undelivered_bytes_may_wait(joiner)
  chains
}

// No batch, however it's damaged, can crash or hang a gateway, whatever came before it.
pub fn handle(
  edit joiner: Joiner,
  event: Event,
  now: MonotonicTime,
  link_size: LinkSize,
  edit sent: List<u8>,
) {
  claim never panics
  claim terminates

  match event {
    :received(batch) => joiner.push(batch, now, (edit chain) => send(chain, link_size, edit sent))
    :timer => joiner.expire(now, (edit chain) => send(chain, link_size, edit sent))
    :shutdown => joiner.flush((edit chain) => send(chain, link_size, edit sent))
  }
}

// Nor can any chain crash or hang the code that cuts it. A receiver that reads the bytes which are
// sent sees just what was in the chain.
fn send(chain: Chain, link_size: LinkSize, edit sent: List<u8>) {
  claim never panics
  claim terminates
  claim if is_whole(old sent, 0) {
    is_whole(sent, 0) and every flow: u32 {
      seen_in_batch(sent, 0, flow) == seen_in_batch(old sent, 0, flow) + chain.seen(flow)
    }
  }

  var pieces = chain.split(link_size)
  while pieces.next() is some(piece) {
    invariant if is_whole(old sent, 0) {
      is_whole(sent, 0) and every flow: u32 {
        seen_in_batch(sent, 0, flow) + pieces.seen(flow)
          == seen_in_batch(old sent, 0, flow) + chain.seen(flow)
      }
    }

    decreases pieces.max_remaining()

    piece.write(edit sent)
  }
}

// The joiner's claims about `delivered()` are about the real calls of `deliver`.
fn collect(edit joiner: Joiner, event: Event, now: MonotonicTime, edit chains: List<Chain>) {
  proved require identical(chains, joiner.delivered())

  claim identical(chains, joiner.delivered())
  claim every flow: u32 {
    joiner.taken(flow) == (old joiner).taken(flow) + event.brings(flow)
  }

  claim if (old joiner).holds_only_what_may_wait() { joiner.holds_only_what_may_wait() }
  claim if event is :shutdown { joiner.waiting().is_empty() }

  match event {
    :received(batch) => collect_batch(edit joiner, batch, now, edit chains)
    :timer => joiner.expire(now, (edit chain) => chains.push(chain))
    :shutdown => joiner.flush((edit chain) => chains.push(chain))
  }
}

// A receiver that puts the pieces' payloads end to end gets the chain's payload.
pub fn reassemble(chain: Chain, link_size: LinkSize) -> List<u8> {
  claim result == chain.payload().bytes()

  var pieces = chain.split(link_size), received = List<u8>()
  while pieces.next() is some(piece) {
    invariant received + pieces.uncut_bytes() == chain.payload().bytes()

    piece.payload.write(edit received)
  }

  received
}

// Every piece fits the link that the caller named, and all but the last fill it. A message ends
// once, on its last piece.
pub fn all_pieces(chain: Chain, link_size: LinkSize) -> List<Piece> {
  claim not result.is_empty()
  claim result.map(piece => piece.cut()) == chain.cuts(link_size)
  claim every piece in result { 16 + piece.payload.size <= link_size }
  claim every i, piece in result { i == result.size - 1 or 16 + piece.payload.size == link_size }
  claim every i, piece in result {
    piece.header.ends_message == (chain.header.ends_message and i == result.size - 1)
  }

  var pieces = chain.split(link_size), cut = List<Piece>()
  while pieces.next() is some(next) {
    invariant cut.map(piece => piece.cut()) + pieces.cuts() == chain.cuts(link_size)
    invariant every i, piece in cut {
      piece.header.ends_message
        == (chain.header.ends_message and i == cut.size - 1 and pieces.max_remaining() == 0)
    }

    invariant every i, piece in cut {
      (i == cut.size - 1 and pieces.max_remaining() == 0) or 16 + piece.payload.size == link_size
    }

    cut.push(next)
  }

  cut
}

// A packet reads back as it was written, whatever comes before and after it.
pub fn reads_back(packet: Packet, before: [u8], after: [u8]) -> Bool {
  claim result

  var batch = copy before
  packet.write(edit batch)
  batch.extend(after)
  Packet.read(batch[before.size..]) == packet
}

// `send` has the link's room, and how many pieces it takes before it declines one.
pub type QueueEvent = add(Chain) | send(Int, Size)

// A piece as the link got it.
pub data Sent { header: Header, bytes: List<u8> }

spec fn sent_cuts(sent: [Sent]) -> [Cut] {
  sent.map(piece => Cut { header: piece.header, bytes: piece.bytes })
}

// Returns the chains that a new queue accepts, and the pieces that it sends, however its link
// stalls. In the end, the link has room for the whole capacity.
pub fn pace(
  events: [QueueEvent],
  link_size: LinkSize,
  capacity: Capacity,
) -> (List<Chain>, List<Sent>) {
  claim every flow: u32 {
    in_flow(sent_cuts(result.1), flow)
      == in_flow(result.0.flat_map(chain => chain.cuts(link_size)), flow)
  }

  var queue = SendQueue.new(link_size, capacity), accepted = List<Chain>(), sent = List<Sent>()
  for event in events {
    invariant sent_cuts(sent) == queue.taken() and queue.has_sizes(link_size, capacity)
    invariant every flow: u32 {
      queue.accepted(flow) == in_flow(accepted.flat_map(chain => chain.cuts(link_size)), flow)
    }

    match event {
      :add(chain) => {
        queue.add(chain) catch _ { continue }
        accepted.push(chain)
      }
      :send(room, wanted) => _ = take_some(edit queue, room, wanted, edit sent)
    }
  }

  take_all(edit queue, capacity, edit sent)
  (accepted, sent)
}

// The queue's claims about `taken()` are about the pieces that `offer` really took.
fn take_some(edit queue: SendQueue, room: Int, wanted: Size, edit sent: List<Sent>) -> Int {
  proved require sent_cuts(sent) == queue.taken()

  claim never panics
  claim terminates
  claim sent_cuts(sent) == queue.taken()
  claim every flow: u32 { queue.accepted(flow) == (old queue).accepted(flow) }

  // The call only ends at a declined piece, an empty queue or a piece that doesn't fit.
  claim if queue.next_size() is some(size) {
    sent.size == old sent.size + wanted or size > room - result
  }

  proof unfold SendQueue.send
  before = sent.size
  queue.send(room, piece => {
    invariant sent_cuts(sent) == queue.taken()

    if sent.size - before == wanted { return false }
    sent.push(copy_of(piece))
    true
  })
}

fn take_all(edit queue: SendQueue, room: Int, edit sent: List<Sent>) {
  proved require sent_cuts(sent) == queue.taken(), queue.waiting_bytes() <= room

  claim every flow: u32 { in_flow(sent_cuts(sent), flow) == (old queue).accepted(flow) }

  proof unfold SendQueue.send
  _ = queue.send(room, piece => {
    invariant sent_cuts(sent) == queue.taken()

    sent.push(copy_of(piece))
    true
  })

  // Nothing was declined, and every piece had room.
  prove queue.next_size() is none
}

fn copy_of(piece: Piece) -> Sent {
  claim result.header == piece.header and result.bytes == piece.payload.bytes()

  var bytes = List<u8>()
  piece.payload.write(edit bytes)
  Sent { header: piece.header, bytes }
}
