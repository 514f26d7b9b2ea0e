# Reviews

## 2027-01-08, at 7f14b84

**No bug was found.**

### What was tried
All of it ran in a separate program that imports the package.
- **Answers.** 410,000 random calls on 5,000 gateways matched a model written for this review, in every chain, piece, refusal, count and deadline. They had batches cut short, repeats, packets inside payloads, positions that wrap, tied and backward times, edited headers, payloads of 0 to 65,535 bytes, declined pieces, and the smallest and largest links, rooms and capacities. Both of README.md's examples print what it says.
- **Size.** A batch of 4.5 GB, whose positions wrap, came out with the right positions and count of bytes. On a link of 17, 100 chains of 65,535 one-byte packets made the right number of pieces.
- **Time and memory.** A million chains went through a send queue in under a second, whether they were ordinary or urgent, in one flow or many, or all held back by one piece. A million flows took 400 MB. A joiner with a million open flows took under a second too. Numbering the flows in steps of 4,096 or 832,040, to make them collide, made little difference.

### For the owner to decide
README.md or NOTES.md names each of these, so they aren't counted as bugs. Each could hurt a user, and the worst is first.
1. **One earlier byte of its own flow costs an urgent packet all its urgency** (NOTES.md's first open question). Queue a full chain for each of 200 flows on a link of 1,500. Then push one ordinary byte of another flow, and its four-byte urgent "stop". 300 KB go first, which is 24 ms at 100 Mbit/s, the very delay that the ticket calls too late. Without that byte it goes first, and behind a full chain it waits 1.07 s. Behind a priority-0 piece that priority 1 starves, an urgent piece of priority 63 hadn't gone after a million others. SPEC.md forbids passing the earlier bytes. Should they be sent early with it, at the cost of fair turns?
2. **Ordinary traffic can shut an alarm out.** With a link of 1,500, a capacity of 66,255 and one full chain waiting, an urgent "stop" is refused as full, as the ticket asks. README.md's gateway would drop it. Should some capacity be kept for urgent chains?
3. **A few waiting bytes can keep a lot of memory.** Each of 10,000 batches had one byte at priority 0, and 60,000 at priority 1 that used all the room. With a capacity of 256 KB, 170 KB waited, and the program held 578 MB. A joiner with one open flow and a hold of 1 s kept as much. No setting limits that in bytes. That's settled for the joiner, but should the queue have one?
4. **Dropping a refused chain, as README.md's gateway does, can leave a hole in a message.** With a link of 20 and a capacity of 60, add one message as chains of 8, 8 and 1 bytes. The second is refused, and pieces go at 0, 4 and 16, the last with the end of the message. Only the positions show the loss. Should the example hold the chain back, since callers will copy it?
5. **Any sender can starve the rest by the urgent flag,** unless the caller clears it, which README.md's examples don't. A piece of priority 63 was still waiting after a million urgent ones of priority 0.
6. **One backward time slows the calls after it.** With 65,536 open flows and a hold of 1 s, one packet was pushed 1 µs in the past. The next 10,000 empty pushes, each with a `next_deadline`, took 6.2 s, though their times went forward. Without that step, the whole run took 0.04 s.

### What's called proved
Two slips were planted at the start of `send`, in a copy. One forgets what the front flow has sent in its turn, so a flow of short pieces keeps a slow link. The other moves the first ready urgent chain to the back. Every claim was still proved, since those on a turn's length and the urgent order cover one piece or one `add`, and not a whole `send`. The tests caught both. README.md called both rules proved, and is corrected.
