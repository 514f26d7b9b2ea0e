# Notes

## Open questions
- SPEC.md says that an urgent flag ends a chain, but not whether the urgent packet is part of it. Here it isn't: it follows the chain at once, alone, so that no other bytes become urgent.
- SPEC.md doesn't say how large a chain may be. It calls one a large packet, so here it holds what a packet can, which is 65,535 bytes of payload.

## Rules that must always hold
1. Each flow's payload comes out byte for byte in the order that it arrived, and each byte keeps its position and its header fields.
2. Packets are joined only when their positions are consecutive and their other header fields agree.
3. An end-of-message flag comes out on the last piece of its message, and on no other.
4. No piece is larger than the link that it was cut for.
5. Nothing waits longer than it should: an urgent packet or the end of a message comes out at once, and anything else when its timer is due.
6. No more flows are held open than the caller allowed.
7. A payload is never copied.
