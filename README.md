# coalesce

This is a Stet package for software gateways, which spend more time on each packet's header than on its contents. It joins consecutive packets of a flow into one large packet, called a *chain*, so that you handle one header in place of many. Then it cuts the chain into *pieces* that fit the next link. Each piece is a fresh header and slices of the bytes that came in, so no payload is copied. If the link is full or paced, a send queue holds the pieces until it has room.

The package does no input or output, and reads no clock. You give it the time, and *batches* of packets in [its own format](#the-format). It's [proved](#whats-proved) that each flow's bytes come out once and in order, and some other rules are [only tested](#whats-only-tested).

## A first gateway

In your project, run `stet add PATH net/coalesce`, where PATH is this folder. Save this program as src/main.stet, and run it with `stet run src/main.stet`. It joins two packets, and cuts them for a link that has room for a header and 8 bytes of payload.

```stet
import net/coalesce { Batch, Chain, Header, Joiner, Packet }

fn forward(edit chain: Chain) {
  chain.header.route = 7  // One edit covers every packet in the chain.
  for piece in chain.split(link_size: 24) {
    // Send piece.header_bytes(), and then each slice.
    slices = piece.payload.slices().map(slice => slice.utf8_lossy())
    Console.print("{piece.header.position}: {slices.join("|")}")
  }
}

fn relay(batch: Batch) {
  var joiner = Joiner.new()

  // A batch may be cut short. Its whole packets are still taken in, so say so and carry on.
  joiner.push(batch, Clock.monotonic(), forward) catch damage { Console.print("{damage}") }
  joiner.flush(forward)
}

fn main() fails nothing {
  var bytes = List<u8>()  // A gateway would read these from the network.
  Packet { header: Header { flow: 1, position: 0 }, payload: "Hello, " }.write(edit bytes)
  Packet { header: Header { flow: 1, position: 7 }, payload: "world" }.write(edit bytes)
  relay(Frozen.of(bytes))
}
```

That prints two pieces, each with its position. The first is a slice from each packet.

```
0: Hello, |w
8: orld
```

To try it in this folder, run `stet run demo/first.stet`. There's also demo/main.stet, which shows a gap, an urgent packet and a timer.

## Joining and cutting

| Call | What it does |
|-|-|
| `Joiner.new(max_flows: 8, max_hold: 100us, max_chain_size: 65_535)` | Makes a joiner, with these defaults. It keeps at most `max_flows` chains open, each for up to `max_hold`. With a hold of `0s`, it only joins within a batch. `max_chain_size`, the *largest size*, is from 1 to 65,535 bytes of payload. |
| `joiner.push(batch, now, deliver)` | Takes in a batch, and calls `deliver` with each chain that ends. If the last packet is cut short, it takes the others, and then fails with `Truncated { offset }`. |
| `joiner.next_deadline()` | Says when to call `expire`, if no batch comes first. |
| `joiner.expire(now, deliver)` | Delivers the chains that are due. |
| `joiner.flush(deliver)` | Delivers every open chain. Call it before you drop the joiner. |
| `joiner.open_flow_count()` | Says how many chains are open. |
| `chain.header`, `chain.size`, `chain.packet_count()`, `chain.payload()` | Read a chain. You can edit its header. |
| `chain.split(link_size)` | Gives the pieces in order. The size counts the header, so it's at least 17. |
| `piece.header_bytes()`, `piece.payload.slices()` | Give what to send. |
| `piece.write(edit batch)` | Copies a piece, for a link that needs a single buffer. |

`deliver` can't fail, so catch a failed send inside it. To handle a chain later, store it, which copies no payload.

Order is only kept within a flow. Each piece but a chain's last fills the link, so the original packets' boundaries aren't kept. Every piece of an urgent packet is urgent.

### When a chain ends

A chain is *open* while it waits for more packets. It ends, and is delivered, when one of these happens:
- Its flow's next packet isn't at the next position, or has another route, hop limit or priority. Late and repeated packets are passed on as they came.
- A packet ends a message. That packet is the chain's last.
- An urgent or an empty packet comes. It follows the chain at once, alone.
- It has `max_chain_size` bytes, or the next packet would take it past that. A packet that alone has that many or more follows the chain at once, whole and alone.
- `max_hold` has passed since its first packet.
- It's the oldest of `max_flows` open chains, and another flow needs a place. A packet that comes out at once needs none.

### When you set a joiner up

- **If more than `max_flows` flows send in turn, a packet each, nothing is joined at all.** Each packet ends the oldest chain before that chain's own flow sends again. With the default of 8, eight such flows are joined and nine aren't. So allow for all the flows that send at the same time.
- **Call `expire` at `next_deadline`.** The package reads no clock, so if no batch comes, nothing else makes a chain come out on time.

## The format

A batch is packets end to end. Each has a header of 16 bytes, whose numbers are big-endian, and then its payload.

| Offset | Size | Field |
|-|-|-|
| 0 | 4 | flow |
| 4 | 4 | position of the payload's first byte in its flow, which wraps around |
| 8 | 4 | route |
| 12 | 1 | hop limit |
| 13 | 1 | priority (the top six bits), urgent (0x02) and end of message (0x01) |
| 14 | 2 | the payload's size |

## A link that's full or paced

A `SendQueue` holds the chains for one link. It sends urgent pieces first, and lets flows take turns with the rest. All of its sizes count each piece's 16-byte header.

| Call | What it does |
|-|-|
| `SendQueue.new(link_size, capacity)` | Makes a queue in which at most `capacity` bytes wait. |
| `queue.add(chain)` | Adds the pieces that `chain.split(link_size)` would give now, so edit the header first. If they don't all fit, it changes nothing, and fails with a `Refusal`: `:exceeds_capacity` if the chain never could fit, or else `:full`. You still have the chain. |
| `queue.send(room, offer)` | Calls `offer` with each piece, and returns the bytes taken. `offer` returns true to take the piece, or false to leave it waiting. The call ends at a declined piece, an empty queue, or a next piece that doesn't fit what's left of `room`. No piece is shortened, or skipped for a smaller one. |
| `queue.waiting_bytes()`, `queue.waiting_flow_count()` | Say how much is waiting. |
| `queue.next_size()` | Gives the room that the next piece needs, or none if nothing waits. |

Like `deliver`, `offer` can't fail, so catch a failed send inside it, and return false.

### Which piece is next

- A flow's pieces go in the order that they were added, whatever their priorities or flags.
- A chain is urgent if `chain.header.is_urgent` is set when it's added. The end of a message doesn't make it so. An urgent chain is *held back* while an earlier ordinary piece of its own flow waits, and is *ready* otherwise.
- Ready urgent chains go ahead of every ordinary piece. They go in the order that they were added, each with all of its pieces, whatever their flows and priorities. If the next such piece doesn't fit or is declined, the call ends.
- Each priority has a line of flows. A flow whose next piece is ordinary stands in the line for that piece's priority, and joins at the back. If no urgent chain is ready, the front flow of the highest-numbered line that has any sends next.
- Its turn ends as soon as it has sent at least one link size in that turn, has nothing left, or its next piece is urgent or has another priority. If its next piece is ordinary, it joins the back of the proper line.
- Urgent pieces count toward no turn. Ordinary pieces behind them gain nothing, since their flow joins the back of their line when the urgent piece before them is taken.
- A turn that's interrupted, by a call's end, a higher priority or another flow's urgent piece, later goes on from where it stopped.

### When you set a queue up

- **Give the joiner a `max_chain_size` that fits the queue,** or a bulk flow's chains may all be refused. A chain needs its own size and 16 bytes more for each piece. So the most that fits is `capacity / link_size * (link_size - 16) + max(capacity % link_size - 16, 0)`, where the division rounds down, or 65,535 if that's less. A capacity of 65,536 allows 64,832 on a link of 1,500, and one under 17 allows no payload. The default of 65,535 needs a capacity of 66,255 on that link, and 1,114,095 on a link of 17. A single packet is never made smaller, so one that's larger than the most that fits is still refused.
- **Dropping a chain that's refused as full leaves a hole in its flow.** Keep it, and hold back all later chains too, or smaller ones could get in ahead of it for good.
- **One flow can fill the whole capacity.** Other flows' chains are then refused, whatever their priority, since a priority only orders the pieces that are already waiting.
- **Turns are fair to flows, and not to senders.** A sender with many flows gets most of the turns. If you don't trust your senders, limit how many flows each may have.
- **High priorities can starve low ones.** A line sends nothing while a higher one has a flow, and its chains take up capacity all that time. If you don't trust the senders' priorities, set them before you add.
- **Urgent traffic can starve every priority.** No line sends while an urgent chain is ready. If you don't trust your senders, set `chain.header.is_urgent = false` before you add.
- **An urgent chain doesn't pass its own flow's earlier pieces.** They take their usual turns, however long that is, and it goes right after the last of them. Other flows' urgent chains don't wait for it. Give a cancel or an alarm a flow of its own if it mustn't wait.
- **Urgent chains get no extra capacity.** They count in the waiting bytes and flows, and a full queue refuses them like any other.

### A paced gateway

This gateway's link sends 20 bytes a millisecond. It works out a largest size that fits its queue, and keeps a chain that's refused as full. It only drops a single packet that's too large for the whole queue. To try it in this folder, run `stet run demo/paced.stet`.

```stet
import net/coalesce {
  Batch, Capacity, Chain, ChainSize, Header, Joiner, LinkSize, Packet, Piece, SendQueue,
}

const bytes_per_tick = 20

type Gateway {
  joiner: Joiner,
  // Chains that the joiner has delivered, and the queue hasn't yet taken.
  pending: Deque<Chain> = Deque(),
  queue: SendQueue,
  max_burst: Int,
}

fn Gateway.new(link_size: LinkSize, capacity: Capacity) -> Gateway {
  Gateway {
    joiner: Joiner.new(max_chain_size: largest_size(link_size, capacity)),
    queue: SendQueue.new(link_size, capacity),
    max_burst: 2 * link_size,  // With less than one link size, a full piece could never go.
  }
}

// The most payload that an empty queue can take, since each piece has a header of 16 bytes.
fn largest_size(link_size: LinkSize, capacity: Capacity) -> ChainSize {
  (capacity / link_size * (link_size - 16) + max(capacity % link_size - 16, 0)).clamp(1, 65_535)
}

// A chain that's refused as full keeps its place, so that no later one gets in ahead of it.
fn Gateway.add_pending(edit self) {
  while @pending.first() is some(chain) {
    @queue.add(chain) catch refusal {
      if refusal == :full { return }
      Console.print("flow {chain.header.flow} is dropped: {refusal}")
    }

    _ = @pending.pop_front()
  }
}

// Send piece.header_bytes(), and then each slice. Return false if the link can't take them now.
fn transmit(piece: Piece, tick: Int) -> Bool {
  text = piece.payload.slices().map(slice => slice.utf8_lossy()).join("|")
  end = if piece.header.ends_message { " end" } else { "" }
  Console.print("{tick} ms: flow {piece.header.flow} at {piece.header.position}: [{text}]{end}")
  true
}

fn Gateway.is_idle(self) -> Bool {
  @joiner.open_flow_count() == 0 and @pending.is_empty() and @queue.waiting_bytes() == 0
}

fn Gateway.run(edit self, batches: [Batch]) {
  var unread = batches, room = 0, tick = 0
  while not unread.is_empty() or not @is_idle() {
    _ = Timer.sleep(1ms)
    tick += 1
    now = Clock.monotonic()

    // Due chains come out even if no batch arrives. Pieces only go on a tick, so that's soon
    // enough.
    @joiner.expire(now, (edit chain) => @pending.push_back(chain))
    @add_pending()

    // No batch is taken while a chain is pending, so those can't pile up.
    while @pending.is_empty() and unread.first() is some(batch) {
      unread = unread[1..]
      @joiner.push(batch, now, (edit chain) => @pending.push_back(chain)) catch damage {
        Console.print("{damage}")  // The whole packets before the cut were still taken in.
      }

      @add_pending()
    }

    // Room that one tick doesn't use is saved for the next.
    room = min(room + bytes_per_tick, @max_burst)
    room -= @queue.send(room, piece => transmit(piece, tick))
  }
}

fn main() fails nothing {
  var bytes = List<u8>()  // A gateway would read these from the network.
  for (flow, payload) in [(u32(1), "A long, slow message"), (2, "Hi"), (3, "One too many")] {
    Packet { header: Header { flow, position: 0, ends_message: true }, payload }.write(edit bytes)
  }

  // This one ends no message, so it waits in the joiner until it's due.
  Packet { header: Header { flow: 4, position: 0 }, payload: "And" }.write(edit bytes)

  var gateway = Gateway.new(link_size: 24, capacity: 100)
  gateway.run([Frozen.of(bytes)])
}
```

That prints:

```
2 ms: flow 1 at 0: [A long, ]
3 ms: flow 2 at 0: [Hi] end
4 ms: flow 1 at 8: [slow mes]
5 ms: flow 3 at 0: [One too ]
6 ms: flow 1 at 16: [sage] end
7 ms: flow 4 at 0: [And]
8 ms: flow 3 at 8: [many] end
```

## Memory

- **No setting limits the batches that are kept in memory,** not even a queue's capacity. A whole batch stays while any chain refers to one byte of it. So open chains can keep all the batches of the last `max_hold`, and a chain in a queue keeps all of its batches until its last piece is taken.
- An idle joiner takes 12 KB, and up to about 4 KB more for each flow that it has had open at the same time.
- A queue's own memory follows what's waiting now. It's 4 KB when it's new, and about 400 bytes for each waiting flow, 100 for each further chain and 24 for each further packet in a chain. Spare room in its tables can make that a few times as much.

## Speed

Joining and cutting take about 100 ns a packet or less, and so does queueing a piece of a long chain. These times are from one core of a shared Xeon, and vary with its other load. To time your own machine, build a benchmark and run it, as in `stet build bench/busy.stet -o tmp/busy && tmp/busy`.

| Work | Time | Benchmark |
|-|-|-|
| Joining and cutting busy traffic that isn't in the cache | 70 to 105 ns a packet | bench/busy.stet |
| Joining and cutting batches that are in the cache | 20 to 65 ns a packet | bench/main.stet |
| Starting a new flow with every packet, with 65,536 open | 160 to 300 ns a packet | bench/clock.stet |
| The same, when each batch's time is anywhere within half a second | about 700 ns a packet | bench/clock.stet |
| Adding and sending, with up to 1,000 waiting flows | 50 to 230 ns a piece | bench/queue.stet |
| The same, with a million waiting flows | 150 ns to 1 µs a piece | bench/queue.stet |

Push long batches if you can. Much of a joiner's time is spent waiting for headers to come from memory, so it fetches them from ten places in a batch at once. That needs a batch as large as ten of the last batch's longest payloads, and works best when many packets have that size. Otherwise a packet that isn't in the cache takes 100 to 200 ns.

Awkward traffic can only slow the package so far:
- A packet that's longer than any in the last batch stops the fetching, and takes about 200 ns at most, whatever it holds. Each of the others can start a round of fetching that finds nothing, which takes up to about 100 ns in the cache and 1 µs out of it (bench/sizes.stet).
- Open flows are found by a hash, so `max_flows` can be large, even if a sender chooses flows that collide.
- `now` may go backward, however often or far. A call's work then grows with the logarithm of the open flows at most, for each chain that it starts or ends.
- A queue takes the same steps for a piece, urgent or not, however many flows or chains wait.

The last two hold on average. A table's entries are moved now and then as it grows or shrinks. The urgent chains that a piece held back are all made ready when it's taken, at about 16 ns each.

## What's proved

`stet prove --thorough` proves the rules in this section. [The next section](#whats-only-tested) says where those proofs stop.

### From end to end

These hold for any batches at any times, and for any limits, in a gateway that edits no headers and has no send queue (`relay` in proved.stet).
- A receiver gets each flow's bytes once, in the order that they arrived, with their positions and their header fields. Each message ends at the same byte as it did, and empty packets keep their places. After `flush`, nothing is missing. If a batch is cut short, this covers the packets before the cut.
- An urgent packet, an empty one or the end of a message is delivered before its `push` returns, after its flow's earlier bytes.

### Joining

- A packet is only added to a chain if its position is the next and its other fields agree, and never after the end of a message.
- A chain of more than one packet never exceeds `max_chain_size`. A chain or a packet that has that many bytes or more is delivered before its `push` returns.
- A packet is joined to its flow's open chain whenever it can be. It only ends another flow's chain if it needs a place and `max_flows` are open, and then it ends the oldest.
- A chain is due `max_hold` after the `push` that started it, and its deadline never moves. One that's due when a `push` begins takes no more packets. No open chain is due after `push` or `expire`, and `next_deadline` is the earliest of their deadlines.
- `expire` delivers just the chains that are due, and `flush` delivers them all. Both go oldest first.
- `open_flow_count()` is the number of open chains, and is at most `max_flows`. A flow has at most one.
- `push` fails just when a batch is cut short, and `Truncated` has the offset where its whole packets end.
- No batch can make the package read out of bounds, panic or loop forever.

### Cutting

- The payloads of a chain's pieces, end to end, are exactly the chain's payload. Each piece fits the link and starts where the one before it ended, and all but the last fill the link.
- A chain's end-of-message flag is on its last piece, and on no other.
- Cutting a chain and reading its pieces' headers and slices allocate nothing.
- A packet reads back as it was written, and its header's fields are at the offsets above.

### The send queue

These hold for any chains, urgent or not, and for any link size and capacity.
- However the link stalls, it gets each accepted chain's pieces once, just as `split` gives them, and in order within their flow. A call with room for the whole capacity, whose pieces are all taken, leaves none behind (`pace` in proved.stet).
- The waiting bytes are the size of the pieces that haven't been taken, and never exceed the capacity. `add` accepts a chain just when it fits. Otherwise it changes nothing, and gives the right reason.
- `send` takes no more than its room, and reports what it took. It only ends at a declined piece, an empty queue or a piece that doesn't fit.
- If any flow's next piece is urgent, an urgent piece goes next. Otherwise the front flow of the highest line sends. `next_size()` is that piece's size.
- An urgent chain that's ready when it's added is put behind the other ready ones. Taking an urgent piece doesn't change their order, and counts toward no turn.
- A flow whose next piece is ordinary stands once in that priority's line, and in no other. It joins at the back, and while it waits, no other flow gets two turns in that line.
- Taking an ordinary piece adds its size to the turn's count. The turn ends just when that count reaches the link size, the flow has nothing left, or its next piece is urgent or has another priority.
- No chain or room can make the queue panic, or `send` loop forever.

## What's only tested

The proofs suppose that memory doesn't run out, and say nothing about speed. They cover the `deliver` and `offer` functions in this project. That nothing panics or hangs, and that `send` only ends when it should, is proved for one of each (`handle` and `take_some` in proved.stet). To cover your own, put a claim on the function that passes it.

Three rules are proved for each packet or piece, but not for what happens between one and the next. So over whole calls, they're only tested:
- `push` ends no chain too early.
- Ready urgent chains go in the order that they were added, each with all of its pieces.
- An interrupted turn keeps its count, so that a flow of short pieces can't keep a slow link to itself.

For the first, random traffic is compared with a plain gateway (tests/gateway.tests). It has truncated batches, gaps of any size, headers that differ in any one bit, largest sizes that are small, and times that go backward or are in no order. For the other two, random traffic on a link that stalls, with no urgent chains, a few or many, is compared with a plain queue (tests/stalls.tests). That also tests `waiting_flow_count()` and the whole order of a queue's pieces, which aren't proved.

These are tested, and not proved at all:
- None of a payload's slices is empty.
- Neither joining nor a send queue copies a payload. A joiner reuses its slots, and frees batches and long chains' lists however the chains end. A queue lets go of a chain's batches with its last piece, and gives back its own memory as it empties. These run under a memory limit (tests/memory.tests).
- A joiner's work doesn't follow its open flows when the time goes back, or the size and contents of its payloads. Flows that were chosen to collide are still found quickly, and a queue's work for a piece doesn't grow with what's waiting. The last two rely on Stet's Map (tests/work.tests).
- The formula for the largest size is right, and the two gateways above work as shown. They're also run on batches that are cut short, and the paced one on random traffic (demo/).

`stet test` runs all of the tests.
