# coalesce

A Stet package for software gateways. It joins consecutive packets of a flow into one large packet, called a chain, so that you handle one header in place of many. Then it cuts the chain to the next link's size. Each piece is a fresh header and slices of the bytes that came in, so no payload is copied. It does no input or output, and reads no clock.

## Using it

Add it to a program with `stet add PATH net/coalesce`, where PATH is this folder.

```stet
import net/coalesce { Chain, Header, Joiner, Packet }

fn forward(edit chain: Chain) {
  chain.header.route = 7  // One edit covers every packet in the chain.
  for piece in chain.split(link_size: 24) {
    // Send piece.header_bytes(), and then each slice.
    slices = piece.payload.slices().map(slice => slice.utf8_lossy())
    Console.print("{piece.header.position}: {slices.join("|")}")
  }
}

fn main() {
  var bytes = List<u8>()  // A gateway would read these from the network.
  Packet { header: Header { flow: 1, position: 0 }, payload: "Hello, " }.write(edit bytes)
  Packet { header: Header { flow: 1, position: 7 }, payload: "world" }.write(edit bytes)

  var joiner = Joiner.new()
  joiner.push(Frozen.of(bytes), Clock.monotonic(), forward)
  joiner.flush(forward)
}
```

That prints `0: Hello, |w` and `8: orld`. There's a longer demo: `stet build demo/main.stet -o tmp/demo && tmp/demo`.

| Call | What it does |
|-|-|
| `Joiner.new(max_flows: 8, max_hold: 100us)` | Makes a joiner. With a hold of `0s`, it only joins within a batch. |
| `joiner.push(batch, now, deliver)` | Takes in a batch, and calls `deliver` with each chain that ends. If the last packet is cut short, it takes the others, and then fails with `Truncated { offset }`. |
| `joiner.next_deadline()` | Says when to call `expire`, if no batch comes first. |
| `joiner.expire(now, deliver)` | Delivers the chains that are due. |
| `joiner.flush(deliver)` | Delivers every open chain. Call it before you drop the joiner. |
| `chain.header`, `chain.size`, `chain.packet_count()`, `chain.payload()` | Read a chain. You can edit its header. |
| `chain.split(link_size)` | Gives the pieces in order. The size counts the header, so it's at least 17. |
| `piece.header_bytes()`, `piece.payload.slices()` | Give what to send. |
| `piece.write(edit batch)` | Copies a piece, for a link that needs a single buffer. |

`deliver` can't fail, so catch a failed send inside it. To handle a chain later, store it, which copies no payload. A whole batch stays in memory while any chain refers to it.

## When a chain ends

- Its flow's next packet isn't at the next position, or has another route, hop limit or priority. Late and repeated packets are passed on as they came.
- A packet ends a message. That packet is the chain's last.
- An urgent or an empty packet comes. It follows the chain at once, alone.
- It has 65,535 bytes, or the next packet would take it past that.
- `max_hold` has passed since its first packet.
- It's the oldest of `max_flows` open chains, and another flow needs a place.

## The format

A batch is packets end to end. Each has a header of 16 bytes, whose numbers are big-endian, and then its payload.

| Offset | Size | Field |
|-|-|-|
| 0 | 4 | flow |
| 4 | 4 | position of the payload's first byte in its flow, which wraps around |
| 8 | 4 | route |
| 12 | 1 | hop limit |
| 13 | 1 | priority (the top six bits), urgent (0x02) and end of message (0x01) |
| 14 | 2 | the payload's size |

## Speed

`stet build bench/busy.stet -o tmp/busy && tmp/busy` runs a busy gateway's traffic: 100 million packets from 300 MB of batches, with 8 and 64 open flows and three sizes of link. On one core of a shared Xeon, a packet took 50 to 80 ns to join and cut, depending on the link and on the machine's other load. The whole program peaked at 293 MB, and all but about 1 MB of that was its batches.

Over half of that time is spent waiting for headers to come from memory. The joiner fetches them from ten places in a batch at once (src/prefetch.stet). That needs a batch as large as ten of the last batch's largest payloads, and works best when many packets have that size. Otherwise a packet that isn't in the cache takes 100 to 200 ns, so push long batches if you can.

bench/main.stet times five kinds of traffic with the batches in cache, where a packet took 10 to 45 ns. Open flows are found by a hash, so `max_flows` can be large. The hash has no secret key, so flows that were chosen to collide are searched one by one.

## What's proved

- A chain whose header hasn't been edited accepts a packet only if its position is the next and its other fields agree, and never after the end of a message. Appending a packet puts its bytes after the chain's.
- The payloads of a chain's pieces, end to end, are exactly the chain's payload. Each piece fits the link and starts where the one before it ended.
- A chain's end-of-message flag is on its last piece, and on no other.
- Cutting a chain and reading its slices allocate nothing, and can't panic or loop forever.
- A header reads back as it was written.
- No batch can make the package read out of bounds.
- Between calls, `open_flow_count()` is at most `max_flows`. That's proved for the `deliver` functions in this project, such as the one in proved.stet.

## What's only tested

- That the joiner puts each packet in the right chain, gives that chain the right deadline, and delivers it once, in order and on time. So the order of a flow's bytes from end to end is tested, and not proved. Random traffic is compared with a plain gateway (tests/plain.tests), and with what a receiver would have seen with no gateway.
- That the table of open chains stays well formed: its links and its count are right, and no chain in it has been edited.
- These rules, which depend on that table: no chain is past its deadline after `push` or `expire`, none is open after `flush`, `next_deadline` is the earliest, and no batch can make joining panic or loop forever.
- That joining copies no payload, and that batches are freed. These are tested under a memory limit.
- That the header's fields are at the offsets above, and that `Truncated` has the right offset.
