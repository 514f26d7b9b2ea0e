# coalesce

A Stet package for software gateways. It joins consecutive packets of a flow into one large packet, called a chain, so that you handle one header in place of many. Then it cuts the chain to the next link's size. Each piece is a fresh header and slices of the bytes that came in, so no payload is copied. It does no input or output, and reads no clock.

## Using it

Add it to a program with `stet add PATH net/coalesce`, where PATH is this folder.

```stet
import net/coalesce { Chain, Header, Joiner, Packet }

fn forward(edit chain: Chain) {
  chain.header.route = 7  // One edit covers every packet in the chain.
  for piece in chain.split(link_size: 24) {
    // Send piece.header_bytes(), and then each slice.
    slices = piece.payload.slices().map(slice => slice.utf8_lossy())
    Console.print("{piece.header.position}: {slices.join("|")}")
  }
}

fn main() {
  var bytes = List<u8>()  // A gateway would read these from the network.
  Packet { header: Header { flow: 1, position: 0 }, payload: "Hello, " }.write(edit bytes)
  Packet { header: Header { flow: 1, position: 7 }, payload: "world" }.write(edit bytes)

  var joiner = Joiner.new()
  joiner.push(Frozen.of(bytes), Clock.monotonic(), forward)
  joiner.flush(forward)
}
```

That prints `0: Hello, |w` and `8: orld`. There's a longer demo: `stet build demo/main.stet -o tmp/demo && tmp/demo`.

| Call | What it does |
|-|-|
| `Joiner.new(max_flows: 8, max_hold: 100us)` | Makes a joiner. With a hold of `0s`, it only joins within a batch. |
| `joiner.push(batch, now, deliver)` | Takes in a batch, and calls `deliver` with each chain that ends. If the last packet is cut short, it takes the others, and then fails with `Truncated { offset }`. |
| `joiner.next_deadline()` | Says when to call `expire`, if no batch comes first. |
| `joiner.expire(now, deliver)` | Delivers the chains that are due. |
| `joiner.flush(deliver)` | Delivers every open chain. Call it before you drop the joiner. |
| `chain.header`, `chain.size`, `chain.packet_count()`, `chain.payload()` | Read a chain. You can edit its header. |
| `chain.split(link_size)` | Gives the pieces in order. The size counts the header, so it's at least 17. |
| `piece.header_bytes()`, `piece.payload.slices()` | Give what to send. |
| `piece.write(edit batch)` | Copies a piece, for a link that needs a single buffer. |

`deliver` can't fail, so catch a failed send inside it. To handle a chain later, store it, which copies no payload.

A whole batch stays in memory while any chain refers to it, so open chains can keep all the batches of the last `max_hold`. An idle joiner takes 12 KB, and up to about 4 KB more for each flow that it has had open at the same time.

## When a chain ends

- Its flow's next packet isn't at the next position, or has another route, hop limit or priority. Late and repeated packets are passed on as they came.
- A packet ends a message. That packet is the chain's last.
- An urgent or an empty packet comes. It follows the chain at once, alone.
- It has 65,535 bytes, or the next packet would take it past that.
- `max_hold` has passed since its first packet.
- It's the oldest of `max_flows` open chains, and another flow needs a place.

## The format

A batch is packets end to end. Each has a header of 16 bytes, whose numbers are big-endian, and then its payload.

| Offset | Size | Field |
|-|-|-|
| 0 | 4 | flow |
| 4 | 4 | position of the payload's first byte in its flow, which wraps around |
| 8 | 4 | route |
| 12 | 1 | hop limit |
| 13 | 1 | priority (the top six bits), urgent (0x02) and end of message (0x01) |
| 14 | 2 | the payload's size |

## Speed

`stet build bench/busy.stet -o tmp/busy && tmp/busy` runs a busy gateway's traffic: 100 million packets from 300 MB of batches, with 8 and 64 open flows and three sizes of link. On one core of a shared Xeon, a packet took 50 to 80 ns to join and cut, depending on the link and on the machine's other load. The whole program peaked at 293 MB, and all but about 1 MB of that was its batches.

Over half of that time is spent waiting for headers to come from memory. The joiner fetches them from ten places in a batch at once (src/prefetch.stet). That needs a batch as large as ten of the last batch's largest payloads, and works best when many packets have that size. Otherwise a packet that isn't in the cache takes 100 to 200 ns, so push long batches if you can.

bench/main.stet times five kinds of traffic with the batches in cache, where a packet took 10 to 45 ns. Open flows are found by a hash, so `max_flows` can be large, even if a sender chooses flows that collide (src/flow_index.stet).

With many flows, don't let `now` go backward from one `push` to the next. The output is still right, but while a chain is due before an older one, `push`, `expire` and `next_deadline` each go through the whole table. A `push` and a `next_deadline` then took 0.3 µs with 64 open flows, and 7 µs with 1,024.

## What's proved

From end to end, for any batches at any times, and any limits (`relay` in proved.stet, a gateway that edits no headers):
- A receiver gets each flow's bytes once, in the order that they arrived, with their positions and their header fields. Each message ends at the same byte as it did, and empty packets keep their places. After `flush`, nothing is missing. Of a batch that's cut short, this covers the whole packets.
- An urgent packet, an empty one or the end of a message is delivered before its `push` returns, after its flow's earlier bytes.

Joining:
- A packet is only added to a chain if its position is the next and its other fields agree, and never after the end of a message.
- A packet that its flow's open chain can take is joined to it. Taking a packet in only ends another flow's chain if that's the oldest of `max_flows`, and the packet has to wait.
- A chain is due `max_hold` after the `push` that started it, and its deadline never moves. One that's due when a `push` begins takes no more packets. No open chain is due after `push` or `expire`, and `next_deadline` is the earliest of their deadlines.
- `expire` delivers just the chains that are due, and `flush` delivers them all. Both go oldest first.
- `open_flow_count()` is the number of open chains, and is at most `max_flows`. A flow has at most one, and the table's links stay right (src/well_formed.stet).
- `push` fails just when a batch is cut short, and `Truncated` has the offset where its whole packets end.
- No batch can make the package read out of bounds, panic or loop forever.

Cutting:
- The payloads of a chain's pieces, end to end, are exactly the chain's payload. Each piece fits the link and starts where the one before it ended, and all but the last fill the link.
- A chain's end-of-message flag is on its last piece, and on no other.
- Cutting a chain and reading its pieces' headers and slices allocate nothing.
- A packet reads back as it was written, and its header's fields are at the offsets above.

Where the proofs stop:
- The claims about the joiner are proved for the `deliver` functions in this project, some of which edit headers. That it never panics or hangs is proved for the one in proved.stet's `handle`. To cover your own, put a claim on the function that passes it.
- They suppose that memory doesn't run out, and say nothing about speed.
- The package reads no clock, so a chain only comes out on time if you call `expire` at `next_deadline`.

## What's only tested

- That `push` ends no chain too early. The claims cover the taking in of each packet, but a `push` that also ended chains between packets, or after the last, would meet them all.
- That none of a payload's slices is empty.
- That joining copies no payload, that the table reuses its slots, and that batches and long chains' lists are freed however the chains end. These are tested under a memory limit (tests/memory.tests).
- That flows which were chosen to collide are still found quickly (tests/work.tests). That relies on Stet's Map.

For the first, random traffic is compared with a plain gateway (tests/plain.tests). It has truncated batches, gaps of any size, headers that differ in any one bit, and times that go backward.
