// A joiner that feeds a small send queue, as on a slow link.

import coalesce { Batch, Chain, Header, Joiner, SendQueue }
import random
import ./batches { batch_by, batch_of_parts, packet_of }
import ./chains { chain_of }

fn bulk_flow() -> Batch {
  payload = List.filled(1484, u8(0))
  batch_by(4400, i => packet_of(1, u32(i * 1484), payload))
}

// Adds each chain to the queue, and then empties that.
type Link { queue: SendQueue, packet_counts: List<Size> = [], refused: Int = 0, pieces: Int = 0 }

fn Link.forward(edit self, chain: Chain) {
  @packet_counts.push(chain.packet_count())
  @queue.add(chain) catch _ { @refused += 1 }
  _ = @queue.send(Int.max_value(), _ => {
    @pieces += 1
    true
  })
}

fn send_bulk_flow(take joiner: Joiner) -> Link {
  var link = Link { queue: SendQueue.new(1500, capacity: 65_536) }
  joiner.push(bulk_flow(), MonotonicTime.distant_past(), (edit chain) => link.forward(chain))
  joiner.flush((edit chain) => link.forward(chain))
  link
}

test "a queue of 64 KB can take all of a bulk flow" {
  link = send_bulk_flow(Joiner.new(max_chain_size: 64_832))
  expect (link.refused, link.pieces) == (0, 4400)
  expect link.packet_counts == List.filled(102, 43) + [14]
}

test "with no largest size, a bulk flow's chains are as large as a packet can be" {
  expect send_bulk_flow(Joiner.new()).packet_counts == List.filled(100, 44)
}

test "a queue that has room for the largest size is never too small for a chain" (seed: Int) {
  var rng = random.new(seed)
  (max_chain_size, link_size) = (rng.between(1, 200), rng.between(17, 80))
  payloads = List.filled_by(50, _ => rng.bytes(rng.between(1, max_chain_size)))
  batch = batch_of_parts(Header { flow: 1, position: 0 }, payloads.map(payload => payload[..]))
  pieces = chain_of(1, rng.bytes(max_chain_size)).split(link_size).map(piece => piece.payload.size)
  var link = Link { queue: SendQueue.new(link_size, capacity: pieces.sum(size => 16 + size)) }
  var joiner = Joiner.new(max_hold: 0s, max_chain_size: max_chain_size)
  joiner.push(batch, MonotonicTime.distant_past(), (edit chain) => link.forward(chain))
  expect link.refused == 0 and link.packet_counts.sum() == 50
}
