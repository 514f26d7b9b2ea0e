// Times the send queue with more and more flows waiting. Each round adds a chain for every flow,
// and then sends them all, a few pieces in each call.

import coalesce { Chain, Header, Joiner, Packet, SendQueue }

const link_size = 1500
const chain_count = 2_000_000

// With `held_back`, each flow adds an ordinary chain and then an urgent one.
type Traffic = ordinary | urgent | held_back

// A chain of packets that each fill the link, so that it has as many pieces.
fn chain_of_full_packets(packet_count: Size) -> Chain {
  payload = List.filled(link_size - coalesce.header_size, u8(0))
  var bytes = List<u8>(), joiner = Joiner.new(max_hold: 0s), chains = List<Chain>()
  for i in 0..packet_count {
    Packet { header: Header { flow: 0, position: u32(i * payload.size) }, payload }.write(
      edit bytes
    )
  }

  joiner.push(Frozen.of(bytes), Clock.monotonic(), (edit chain) => chains.push(chain))
  chains[0]
}

fn measure(traffic: Traffic, flow_count: Size, pieces_in_chain: Size) {
  var queue = SendQueue.new(link_size, Int.max_value())
  var chain = chain_of_full_packets(pieces_in_chain)
  var hash = u64(0)
  start = Clock.monotonic()
  for _ in 0..chain_count / flow_count {
    for flow in 0..flow_count {
      (chain.header.flow, chain.header.priority) = (u32(flow), coalesce.Priority(flow % 4))
      chain.header.is_urgent = traffic is :urgent
      queue.add(chain)
      if traffic is :held_back {
        chain.header.is_urgent = true
        queue.add(chain)
      }
    }

    while queue.waiting_bytes() > 0 {
      _ = queue.send(4 * link_size, piece => {
        hash = hash.rotate_left(7) +% piece.header_bytes().load_le64(0)
        for slice in piece.payload.slices() { hash = hash +% u64(slice.size) }
        true
      })
    }
  }

  elapsed = Clock.monotonic() - start
  piece_count = chain_count * pieces_in_chain * if traffic is :held_back { 2 } else { 1 }
  nanoseconds = F64(elapsed.micros()) * 1000.0 / F64(piece_count)
  Console.print(
    "{flow_count} flows, chains of {pieces_in_chain}: {nanoseconds.to_fixed(1)} ns a piece ({hash})"
  )
}

fn main() {
  for traffic in Traffic.all {
    Console.print("{traffic.name}:")
    for pieces_in_chain in [1, 8] {
      for flow_count in [1, 8, 64, 1000, 100_000, 1_000_000] {
        measure(traffic, flow_count, pieces_in_chain)
      }
    }
  }
}
