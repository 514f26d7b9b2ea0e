# Notes

## Open questions
None.

## Rules that must always hold
1. Each flow's payload comes out byte for byte in the order that it arrived, and each byte keeps its position and its header fields.
2. Packets are joined only when their positions are consecutive and their other header fields agree.
3. An end-of-message flag comes out on the last piece of its message, and on no other.
4. No piece is larger than the link that it was cut for.
5. Nothing waits in a joiner longer than it should: an urgent packet or the end of a message comes out at once, and anything else when its timer is due. In a send queue, no ordinary piece goes while any flow's next piece is urgent.
6. A joiner holds no more flows open than the caller allowed.
7. A payload is never copied, unless the caller asks for that with `write`.
8. The pieces of every chain that a send queue accepts come out exactly once, unchanged, and in order within their flow, however the link stalls.
9. A call of `send` never sends more than its room, and the waiting bytes never exceed the capacity, even for an urgent piece.
10. While a flow waits in a line, no other flow gets two turns in that line ahead of it.
11. A send queue's work for a piece doesn't grow with the number of waiting flows or chains, even if a sender chooses the flow numbers.
12. A send queue lets go of a chain's batches by the time its last piece is taken, and doesn't grow with the flows that have come and gone.
13. Traffic with nothing urgent in it leaves a send queue by priorities and turns alone.
14. A chain of more than one packet never exceeds its joiner's largest size.
15. A joiner's work doesn't grow in proportion to its open flows, whatever times it's given.

## Other rules
- Every piece of an urgent packet is urgent.
- An empty packet comes out as one empty piece. If it ends a message, it's that message's last piece.
- Each piece but a chain's last fills the link, so the original packets' boundaries aren't kept.
- Order is only kept within a flow. Chains that expire or are flushed together come out oldest first, and the oldest is the one that started first, whatever times they were given.
- A chain is due at its deadline exactly, and a packet that comes then starts a new one.
- Each chain is timed from the time that it was given, even if the caller's time has gone backward.
- Open chains have no memory limit in bytes.
- A packet that comes out at once takes no other flow's place. That includes one that alone has the largest size or more, which comes out whole.
- The package compares the route, the hop limit and the priority, but never changes them or drops a packet for them.
- A chain that alone exceeds a send queue's capacity is refused for that reason, however full the queue is.
- A send queue may have a capacity of 0, and then refuses every chain.
- A room of 0 or less sends nothing, so a pacer may be in debt.
- A flow that runs out of pieces loses the rest of its turn, even if it gets more before the next call.
- An urgent chain is held back until its own flow's earlier ordinary pieces have gone, and other flows' urgent chains pass it meanwhile.
- Urgent chains that aren't held back go in the order that they were added, each with all of its pieces, and count toward no turn.
- A flow whose next piece is urgent stands in no line, so it loses the rest of its own turn. It joins the back of a line when the urgent piece before its next ordinary one is taken.
