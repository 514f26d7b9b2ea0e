# Notes

## Rules that must always hold
1. Each flow's payload comes out byte for byte in the order that it arrived, and each byte keeps its position and its header fields. So a send queue gives out the pieces of every chain that it accepts exactly once, unchanged and in order within their flow, however the link stalls.
2. Packets are joined only when their positions are consecutive and their other header fields agree.
3. An end-of-message flag comes out on the last piece of its message, and on no other.
4. No piece is larger than the link that it was cut for, and a chain of more than one packet never exceeds its joiner's largest size.
5. Nothing waits in a joiner longer than it should: an urgent packet or the end of a message comes out at once, and anything else when its timer is due.
6. A joiner holds no more flows open than the caller allowed.
7. A payload is never copied, unless the caller asks for that with `write`.
8. A call of `send` never sends more than its room, and the waiting bytes never exceed the capacity, even for an urgent piece.
9. No ordinary piece leaves a send queue while any flow's next piece is urgent.
10. While a flow waits in a line, no other flow gets two turns in that line ahead of it.
11. A send queue lets go of a chain's batches by the time its last piece is taken, and doesn't grow with the flows that have come and gone.
12. Many flows don't make the work slow. A joiner's doesn't grow in proportion to its open flows, whatever times it's given. A send queue's work for a piece doesn't grow with the number of waiting flows or chains, even if a sender chooses the flow numbers.

## Other rules
- An empty packet comes out as one empty piece. If it ends a message, it's that message's last piece.
- The oldest chain is the one that started first, whatever times the chains were given. Each is timed from its own time, even if the caller's time has gone backward, and is due at its deadline exactly.
- The package compares the route, the hop limit and the priority, but never changes them or drops a packet for them.
- A send queue may have a capacity of 0, and then refuses every chain.
- A room of 0 or less sends nothing, so a pacer may be in debt.
