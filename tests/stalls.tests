// Runs random chains through a send queue whose link stalls at random.

import coalesce { Chain, Header, LinkSize, Packet, Piece, SendQueue }
import random
import ./chains { chain_of_parts }
import ./plain { PlainPacket, cut }
import ./plain_queue { PlainQueue }

table Urgency | share: F64 {
  absent      | 0.0
  rare        | 0.2
  common      | 0.7
}

// Few flows and few priorities, so that they often meet.
type Source {
  rng: random.Rng,
  flows: List<u32>,
  priorities: List<coalesce.Priority>,
  urgent_share: F64,
}

fn Source.new(seed: Int, urgency: Urgency) -> Source {
  var rng = random.new(seed)
  flows = List.filled_by(rng.between(1, 6), _ => u32.wrap(rng.next()))
  priorities = List.filled_by(rng.between(1, 3), _ => coalesce.Priority(rng.below(64)))
  Source { rng, flows, priorities, urgent_share: urgency.share }
}

// Every field of the header is edited after joining.
fn Source.chain(edit self) -> Chain {
  longest = if @rng.chance(0.5) { 2 } else { 40 }
  var parts = List.filled_by(@rng.between(1, 3), _ => @rng.bytes(@rng.between(1, longest)))
  if @rng.chance(0.1) { parts = [[]] }
  var chain = chain_of_parts(Header { flow: 0, position: 0 }, parts.map(part => part[..]))
  chain.header = Header {
    flow: @flows[@rng.below(@flows.size)],
    position: u32.wrap(@rng.between(-50, 50)),
    route: u32.wrap(@rng.next()),
    hop_limit: u8.wrap(@rng.next()),
    priority: @priorities[@rng.below(@priorities.size)],
    is_urgent: @rng.chance(@urgent_share),
    ends_message: @rng.chance(0.5),
  }

  chain
}

fn plain(header: Header, payload: coalesce.Payload) -> PlainPacket {
  var bytes = List<u8>()
  payload.write(edit bytes)
  Header { flow, position, route, hop_limit, priority, is_urgent, ends_message } = header
  PlainPacket {
    flow,
    position,
    route,
    hop_limit,
    priority,
    is_urgent,
    ends_message,
    payload: bytes,
  }
}

// Returns the name of the refusal, if there is one.
fn add(edit queue: SendQueue, chain: Chain) -> Text? {
  queue.add(chain) catch refusal { return refusal.name }
  none
}

// Takes at most `wanted` pieces, and declines the next. Returns those that were offered, and what
// the call reports.
fn send(edit queue: SendQueue, room: Int, wanted: Int) -> (List<PlainPacket>, Int) {
  var offered = List<PlainPacket>()
  taken = queue.send(room, piece => {
    offered.push(plain(piece.header, piece.payload))
    offered.size <= wanted
  })

  (offered, taken)
}

test "it offers and refuses what the plain queue does" (seed: Int) {
  var source = Source.new(seed, each(Urgency.all))
  link_size = source.rng.between(17, 70)
  capacity = source.rng.below(1 << source.rng.between(6, 12))
  var queue = SendQueue.new(link_size, capacity), model = PlainQueue.new(link_size, capacity)
  for _ in 0..120 {
    if source.rng.chance(0.6) {
      chain = source.chain()
      expect add(edit queue, chain) == model.add(plain(chain.header, chain.payload()))
    } else {
      (room, wanted) = (source.rng.below(4 * link_size), source.rng.below(6))
      expect send(edit queue, room, wanted) == model.send(room, wanted)
    }

    expect queue.waiting_bytes() == model.waiting_bytes()
    expect queue.waiting_flow_count() == model.waiting_flow_count()
    expect queue.next_size() == model.next().map(piece => Size(piece.wire_size()))
  }
}

// A flow's pieces that are still owed to it, and the ordinary ones of its next one's priority that
// have gone while it waited. This knows nothing about lines.
type Waiter { owed: List<PlainPacket> = [], passed_by: List<PlainPacket> = [] }

// One turn is a single run of pieces, which only goes on while it's short of the link size.
fn expect_one_turn_each(pieces: [PlainPacket], link_size: Int) {
  turns = pieces.chunks_by(piece => piece.flow).list()
  expect Set.of(turns.map(turn => turn[0].flow)).size == turns.size
  expect turns.all(turn => turn[..turn.size - 1].sum(piece => piece.wire_size()) < link_size)
}

type Watcher { link_size: Int, waiters: Map<Int, Waiter> = Map() }

fn Watcher.expect_chain(edit self, chain: Chain) {
  pieces = cut(plain(chain.header, chain.payload()), @link_size)
  @waiters.get_or_insert(chain.header.flow, Waiter {}).owed.extend(pieces)
}

fn Watcher.see(edit self, piece: PlainPacket) {
  // No ordinary piece goes while an urgent one could.
  expect piece.is_urgent == @waiters.any((_, waiter) => waiter.owed.first()?.is_urgent == true)
  expect @waiters[piece.flow].owed.remove(0) == piece
  for flow, edit waiter in @waiters {
    if flow == piece.flow {
      waiter.passed_by.clear()
    } else if not piece.is_urgent and waiter.owed.first()?.priority == piece.priority {
      waiter.passed_by.push(piece)
      expect_one_turn_each(waiter.passed_by, @link_size)
    }
  }
}

fn send_and_watch(edit queue: SendQueue, edit watcher: Watcher, room: Int, wanted: Int) {
  (offered, reported) = send(edit queue, room, wanted)
  taken = offered.first_items(wanted)
  expect reported == taken.sum(piece => piece.wire_size()) and reported <= room
  for piece in taken { watcher.see(piece) }
}

test "however the link stalls, no piece is lost and no flow is passed twice" (seed: Int) {
  var source = Source.new(seed, each(Urgency.all))
  (link_size, capacity) = (source.rng.between(17, 70), 2000)
  var queue = SendQueue.new(link_size, capacity), watcher = Watcher { link_size }
  for _ in 0..120 {
    if source.rng.chance(0.6) {
      chain = source.chain()
      if add(edit queue, chain) is none { watcher.expect_chain(chain) }
    } else {
      send_and_watch(edit queue, edit watcher, source.rng.below(4 * link_size), source.rng.below(6))
    }

    expect queue.waiting_bytes() <= capacity
  }

  send_and_watch(edit queue, edit watcher, room: capacity, wanted: capacity)
  expect watcher.waiters.all((_, waiter) => waiter.owed.is_empty())
}
