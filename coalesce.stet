// Joins consecutive packets of a flow into one large packet, so that a gateway handles one header
// in place of many, and cuts that up again for the next link. A send queue holds the pieces while
// that link is full or paced. Payloads stay where they arrived.

pub module

// Batches come from the network, so every index and sum has to be proved safe. The only explicit
// panics are for a broken table of open chains or a broken send queue, and proved.stet proves that
// no input reaches them.
must only panic explicitly

import ./src/chain
import ./src/cuts
import ./src/joiner
import ./src/packet
import ./src/payload
import ./src/send_queue
import ./src/splitter
import ./src/receiver

pub type Cut = cuts.Cut
pub type Seen = receiver.Seen

// The bytes in a header, and the most that a packet or a chain can carry after it.
pub const header_size = packet.header_size
pub const max_payload_size = packet.max_payload_size

pub type Header = packet.Header
pub type Packet = packet.Packet
pub type PayloadSize = packet.PayloadSize
pub type Priority = packet.Priority

pub type Batch = payload.Batch
pub type Chain = chain.Chain
pub type Payload = payload.Payload
pub type Slices = payload.Slices

pub type ChainSize = chain.ChainSize
pub type FlowLimit = joiner.FlowLimit
pub type HoldTime = joiner.HoldTime
pub type Joiner = joiner.Joiner
pub type Truncated = joiner.Truncated

pub type LinkSize = splitter.LinkSize
pub type Piece = splitter.Piece
pub type Pieces = splitter.Pieces

pub type Capacity = send_queue.Capacity
pub type Refusal = send_queue.Refusal
pub type SendQueue = send_queue.SendQueue
