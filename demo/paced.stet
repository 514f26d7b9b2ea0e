// README.md's paced gateway. Its link sends 20 bytes a millisecond.

import coalesce {
  Batch, Capacity, Chain, ChainSize, Header, Joiner, LinkSize, Packet, Piece, SendQueue,
}

const bytes_per_tick = 20

type Gateway {
  joiner: Joiner,
  // Chains that the joiner has delivered, and the queue hasn't yet taken.
  pending: Deque<Chain> = Deque(),
  queue: SendQueue,
  max_burst: Int,
}

fn Gateway.new(link_size: LinkSize, capacity: Capacity) -> Gateway {
  Gateway {
    joiner: Joiner.new(max_chain_size: largest_size(link_size, capacity)),
    queue: SendQueue.new(link_size, capacity),
    max_burst: 2 * link_size,  // With less than one link size, a full piece could never go.
  }
}

// The most payload that an empty queue can take, since each piece has a header of 16 bytes.
fn largest_size(link_size: LinkSize, capacity: Capacity) -> ChainSize {
  (capacity / link_size * (link_size - 16) + max(capacity % link_size - 16, 0)).clamp(1, 65_535)
}

// A chain that's refused as full keeps its place, so that no later one gets in ahead of it.
fn Gateway.add_pending(edit self) {
  while @pending.first() is some(chain) {
    @queue.add(chain) catch refusal {
      if refusal == :full { return }
      Console.print("flow {chain.header.flow} is dropped: {refusal}")
    }

    _ = @pending.pop_front()
  }
}

// Send piece.header_bytes(), and then each slice. Return false if the link can't take them now.
fn transmit(piece: Piece, tick: Int) -> Bool {
  text = piece.payload.slices().map(slice => slice.utf8_lossy()).join("|")
  end = if piece.header.ends_message { " end" } else { "" }
  Console.print("{tick} ms: flow {piece.header.flow} at {piece.header.position}: [{text}]{end}")
  true
}

fn Gateway.is_idle(self) -> Bool {
  @joiner.open_flow_count() == 0 and @pending.is_empty() and @queue.waiting_bytes() == 0
}

fn Gateway.run(edit self, batches: [Batch]) {
  var unread = batches, room = 0, tick = 0
  while not unread.is_empty() or not @is_idle() {
    _ = Timer.sleep(1ms)
    tick += 1
    now = Clock.monotonic()

    // Due chains come out even if no batch arrives. Pieces only go on a tick, so that's soon
    // enough.
    @joiner.expire(now, (edit chain) => @pending.push_back(chain))
    @add_pending()

    // No batch is taken while a chain is pending, so those can't pile up.
    while @pending.is_empty() and unread.first() is some(batch) {
      unread = unread[1..]
      @joiner.push(batch, now, (edit chain) => @pending.push_back(chain)) catch damage {
        Console.print("{damage}")  // The whole packets before the cut were still taken in.
      }

      @add_pending()
    }

    // Room that one tick doesn't use is saved for the next.
    room = min(room + bytes_per_tick, @max_burst)
    room -= @queue.send(room, piece => transmit(piece, tick))
  }
}

fn main() fails nothing {
  var bytes = List<u8>()  // A gateway would read these from the network.
  for (flow, payload) in [(u32(1), "A long, slow message"), (2, "Hi"), (3, "One too many")] {
    Packet { header: Header { flow, position: 0, ends_message: true }, payload }.write(edit bytes)
  }

  // This one ends no message, so it waits in the joiner until it's due.
  Packet { header: Header { flow: 4, position: 0 }, payload: "And" }.write(edit bytes)

  var gateway = Gateway.new(link_size: 24, capacity: 100)
  gateway.run([Frozen.of(bytes)])
}
