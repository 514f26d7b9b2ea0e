// A small gateway. It joins what arrives, lowers each chain's hop limit once, and cuts the chain
// for a link that has room for 12 bytes of payload.

import coalesce { Batch, Chain, Header, Joiner, Packet }

const link_size = coalesce.header_size + 12

// The work that would otherwise be done for every packet.
fn forward(edit chain: Chain) {
  if chain.header.hop_limit <= 1 {
    Console.print("  flow {chain.header.flow}: out of hops, so it's dropped")
    return
  }

  chain.header.hop_limit -= 1
  Console.print("  flow {chain.header.flow}: {chain.packet_count().with_noun("packet", "packets")}")
  for piece in chain.split(link_size) {
    // A real link would be given piece.header_bytes(), and then these slices.
    slices = piece.payload.slices().map(slice => "[{slice.utf8_lossy()}]").join("")
    urgent = if piece.header.is_urgent { " urgent" } else { "" }
    end = if piece.header.ends_message { " end of message" } else { "" }
    Console.print("    at {piece.header.position}: {slices}{urgent}{end}")
  }
}

// Stands in for a read from the network.
fn batch_of(packets: [Packet]) -> Batch {
  var bytes = List<u8>()
  for packet in packets { packet.write(edit bytes) }
  Frozen.of(bytes)
}

fn main() fails nothing {
  var joiner = Joiner.new(max_flows: 4, max_hold: 100us)
  start = Clock.monotonic()

  Console.print("The first batch is all held.")
  first = batch_of([
    Packet { header: Header { flow: 1, position: 0 }, payload: "The quick " },
    Packet { header: Header { flow: 2, position: 0 }, payload: "one " },
    Packet { header: Header { flow: 1, position: 10 }, payload: "brown fox " },
    Packet { header: Header { flow: 2, position: 4 }, payload: "two " },
  ])

  joiner.push(first, start, forward) catch damage { Console.print("  {damage}") }

  Console.print("The second has the end of a message, a gap and an urgent packet.")
  second = batch_of([
    Packet { header: Header { flow: 1, position: 20, ends_message: true }, payload: "jumps." },
    Packet { header: Header { flow: 2, position: 14 }, payload: "four" },
    Packet { header: Header { flow: 3, position: 0, is_urgent: true }, payload: "stop" },
  ])

  joiner.push(second, start + 20us, forward) catch damage { Console.print("  {damage}") }

  Console.print("Nothing more comes, so a timer ends the last chain.")
  while joiner.next_deadline() is some(deadline) { joiner.expire(deadline, forward) }
}
