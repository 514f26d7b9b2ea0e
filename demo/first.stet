// README.md's first gateway.

import coalesce { Batch, Chain, Header, Joiner, Packet }

fn forward(edit chain: Chain) {
  chain.header.route = 7  // One edit covers every packet in the chain.
  for piece in chain.split(link_size: 24) {
    // Send piece.header_bytes(), and then each slice.
    slices = piece.payload.slices().map(slice => slice.utf8_lossy())
    Console.print("{piece.header.position}: {slices.join("|")}")
  }
}

fn relay(batch: Batch) {
  var joiner = Joiner.new()

  // A batch may be cut short. Its whole packets are still taken in, so say so and carry on.
  joiner.push(batch, Clock.monotonic(), forward) catch damage { Console.print("{damage}") }
  joiner.flush(forward)
}

fn main() fails nothing {
  var bytes = List<u8>()  // A gateway would read these from the network.
  Packet { header: Header { flow: 1, position: 0 }, payload: "Hello, " }.write(edit bytes)
  Packet { header: Header { flow: 1, position: 7 }, payload: "world" }.write(edit bytes)
  relay(Frozen.of(bytes))
}
