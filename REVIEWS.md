# Reviews

## 2027-01-08, at 7f14b84

**No bug was found.**

### What was tried
All of it ran in a separate program that imports the package.
- **Answers.** 410,000 random calls on 5,000 gateways matched a model written for this review, in every chain, piece, refusal, count and deadline. They had batches cut short, repeats, packets inside payloads, positions that wrap, tied and backward times, edited headers, payloads of 0 to 65,535 bytes, declined pieces, and the smallest and largest links, rooms and capacities. Both of README.md's examples print what it says.
- **Size.** A batch of 4.5 GB, whose positions wrap, came out with the right positions and count of bytes. On a link of 17, 100 chains of 65,535 one-byte packets made the right number of pieces.
- **Time and memory.** A million chains went through a send queue in under a second, whether they were ordinary or urgent, in one flow or many, or all held back by one piece. A million flows took 400 MB. A joiner with a million open flows took under a second too. Numbering the flows in steps of 4,096 or 832,040, to make them collide, made little difference.

### For the owner to decide
README.md or NOTES.md names each of these, so they aren't counted as bugs. Each could hurt a user, and the worst is first.
1. **One earlier byte of its own flow costs an urgent packet all its urgency** (NOTES.md's first open question). Queue a full chain for each of 200 flows on a link of 1,500. Then push one ordinary byte of another flow, and its four-byte urgent "stop". 300 KB go first, which is 24 ms at 100 Mbit/s, the very delay that the ticket calls too late. Without that byte it goes first, and behind a full chain it waits 1.07 s. Behind a priority-0 piece that priority 1 starves, an urgent piece of priority 63 hadn't gone after a million others. SPEC.md forbids passing the earlier bytes. Should they be sent early with it, at the cost of fair turns?
2. **Ordinary traffic can shut an alarm out.** With a link of 1,500, a capacity of 66,255 and one full chain waiting, an urgent "stop" is refused as full, as the ticket asks. README.md's gateway would drop it. Should some capacity be kept for urgent chains?
3. **A few waiting bytes can keep a lot of memory.** Each of 10,000 batches had one byte at priority 0, and 60,000 at priority 1 that used all the room. With a capacity of 256 KB, 170 KB waited, and the program held 578 MB. A joiner with one open flow and a hold of 1 s kept as much. No setting limits that in bytes. That's settled for the joiner, but should the queue have one?
4. **Dropping a refused chain, as README.md's gateway does, can leave a hole in a message.** With a link of 20 and a capacity of 60, add one message as chains of 8, 8 and 1 bytes. The second is refused, and pieces go at 0, 4 and 16, the last with the end of the message. Only the positions show the loss. Should the example hold the chain back, since callers will copy it?
5. **Any sender can starve the rest by the urgent flag,** unless the caller clears it, which README.md's examples don't. A piece of priority 63 was still waiting after a million urgent ones of priority 0.
6. **One backward time slows the calls after it.** With 65,536 open flows and a hold of 1 s, one packet was pushed 1 µs in the past. The next 10,000 empty pushes, each with a `next_deadline`, took 6.2 s, though their times went forward. Without that step, the whole run took 0.04 s.

### What's called proved
Two slips were planted at the start of `send`, in a copy. One forgets what the front flow has sent in its turn, so a flow of short pieces keeps a slow link. The other moves the first ready urgent chain to the back. Every claim was still proved, since those on a turn's length and the urgent order cover one piece or one `add`, and not a whole `send`. The tests caught both. README.md called both rules proved, and is corrected.

## 2027-01-08, at 875e473

**No bug was found.** This review looked where the one above didn't, and left out the check of what's called proved.

### What was tried
All but `stet release`, which passes, ran in separate programs that import the package.
- **Gateways in a row.** 3,000 random streams, 467 MB in all, each went through three gateways with different settings. Every byte came out in order, with its position, fields and end of message. Each gateway read its stream in chunks of any size, carried the rest over from `Truncated`'s offset, and held refused chains back. The links went from 17 to the largest Int, with 65,550 to 65,552 among them. Holds, rooms and `max_flows` went to their limits, and the time to both ends of the clock.
- **Unusual callers.** In the same runs, `deliver` took each chain and left another flow's in its place, and a busy joiner and queue were copied, and one copy drained. Neither disturbed the traffic.
- **Several cores.** Four joiners on four cores fed 104 MB to one send queue behind a lock, and every byte came out in order.
- **Flows that keep coming and going,** at about 400 sizes of table up to 115,000, before and after a queue had shrunk. None averaged over 1 µs a packet. While a queue grew to 1.1 million flows and emptied, the longest `add` took 31 ms, and the longest `send` 19 ms.
- **README.md's figures for memory** hold for an idle joiner, a new queue and each open flow.

### For the owner to decide
These add to the six above. None breaks a rule or takes minutes, so they aren't counted as bugs. The worst is first.
1. **A queue of 64 KB refuses all of a bulk flow.** Push 4,400 consecutive packets of 1,484 bytes, and add each chain to an empty queue with a link of 1,500 and a capacity of 65,536. All 100 chains are refused as `:exceeds_capacity`, though every packet fits. README.md gives the capacity that's needed, 66,255, and with that none is refused. But a caller can't limit a chain's size or add part of one, so a small queue loses traffic just when the joiner works best. Should the joiner take a largest size?
2. **One stray byte ends a gateway that's copied from README.md.** Neither example catches `Truncated`. Add a zero byte to the first one's batch, and it exits with that error before its `flush`, so "Hello, world" is never sent. Neither calls `expire` either. Should the examples show both?
3. **A chain that's refused as `:full` may never get in, whatever its priority.** With a link of 1,500 and a capacity of 100,000, fill the queue with pieces of 1,500 bytes at priority 0, and add another each time that one is sent. A chain of 3,000 bytes at priority 63, tried first each time, was refused a million times running. README.md only says to hold back the chain's own flow. Should it say that the others have to wait too?
4. **A batch with larger packets than the last one's is much slower than README.md says.** It gives 100 to 200 ns for a packet that the fetching of headers doesn't help. After a batch of 1,484-byte payloads, a packet of 9,000 random bytes took 340 to 750 ns, and one of 60,000 took 3 to 4 µs, against under 100 ns after a batch of the same size. After a batch of 256-byte payloads, 60,000 chosen bytes took up to 28 µs. The output was right, and the time only grows in step with the batch's bytes.
5. **Tiny packets make a queue keep 54 times its capacity.** 253 chains of 65,535 one-byte packets filled a queue of 16 MB, and the program peaked at 900 MB, though every batch held nothing but waiting packets. So a limit on the batches alone, as in the third hazard above, wouldn't be enough. README.md gives the cost for each packet.
6. **Turns are fair to flows, and a sender chooses how many it has.** Beside one sender's 1,000 flows, another's single flow got 100 of 100,100 pieces. README.md warns of untrusted priorities and urgent flags, but not of this.
7. **One flow too many stops all joining.** With the default `max_flows` of 8, eight flows that sent in turn made 8 chains of their 8,000 packets. Nine made 9,000 chains of 9,000, since the oldest chain is always the next one needed.
