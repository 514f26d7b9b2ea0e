# Notes

## Open questions
- SPEC.md says that an urgent flag ends a chain, but not whether the urgent packet is part of it. Here it isn't: it follows the chain at once, alone, so that no other bytes become urgent.
- SPEC.md doesn't say how large a chain may be. It calls one a large packet, so here it holds what a packet can, which is 65,535 bytes of payload.
- SPEC.md doesn't say what happens if the caller's time goes backward, as it may for batches from several queues. Here each chain is timed from the time that it was given, which is slow with thousands of open flows (README.md, Speed). Using the latest time so far would be quick, but would hold some chains past `max_hold`.
- SPEC.md doesn't limit the memory that open chains keep. Here one byte keeps its whole batch, so only `max_hold` limits it, and a long hold can keep a great deal. A limit in bytes would have to end chains early.

## Rules that must always hold
1. Each flow's payload comes out byte for byte in the order that it arrived, and each byte keeps its position and its header fields.
2. Packets are joined only when their positions are consecutive and their other header fields agree.
3. An end-of-message flag comes out on the last piece of its message, and on no other.
4. No piece is larger than the link that it was cut for.
5. Nothing waits longer than it should: an urgent packet or the end of a message comes out at once, and anything else when its timer is due.
6. No more flows are held open than the caller allowed.
7. A payload is never copied, unless the caller asks for that with `write`.

## Other rules
- Every piece of an urgent packet is urgent.
- An empty packet comes out as one empty piece. If it ends a message, it's that message's last piece.
- Each piece but a chain's last fills the link, so the original packets' boundaries aren't kept.
- Order is only kept within a flow. Chains that expire or are flushed together come out oldest first.
- A chain is due at its deadline exactly, and a packet that comes then starts a new one.
- A packet that comes out at once takes no other flow's place.
- The package compares the route, the hop limit and the priority, but never changes them or drops a packet for them.
