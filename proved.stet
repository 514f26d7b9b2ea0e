// Claims about several calls together. This file is only here for its proofs.

import ./coalesce { Batch, Chain, Joiner, LinkSize, Piece }
import ./src/receiver { is_whole, seen_in_batch }

pub type Event = received(Batch) | timer | shutdown

// No batch, however it's damaged, can crash or hang a gateway, whatever came before it.
pub fn handle(
  edit joiner: Joiner,
  event: Event,
  now: MonotonicTime,
  link_size: LinkSize,
  edit sent: List<u8>,
) {
  claim never panics
  claim terminates

  match event {
    :received(batch) => joiner.push(batch, now, (edit chain) => send(chain, link_size, edit sent))
    :timer => joiner.expire(now, (edit chain) => send(chain, link_size, edit sent))
    :shutdown => joiner.flush((edit chain) => send(chain, link_size, edit sent))
  }
}

// Nor can any chain crash or hang the code that cuts it. A receiver that reads the bytes which are
// sent sees just what was in the chain.
fn send(chain: Chain, link_size: LinkSize, edit sent: List<u8>) {
  claim never panics
  claim terminates
  claim if is_whole(old sent, 0) {
    is_whole(sent, 0) and every flow: u32 {
      seen_in_batch(sent, 0, flow) == seen_in_batch(old sent, 0, flow) + chain.seen(flow)
    }
  }

  var pieces = chain.split(link_size)
  while pieces.next() is some(piece) {
    invariant if is_whole(old sent, 0) {
      is_whole(sent, 0) and every flow: u32 {
        seen_in_batch(sent, 0, flow) + pieces.seen(flow)
          == seen_in_batch(old sent, 0, flow) + chain.seen(flow)
      }
    }

    decreases pieces.max_remaining()

    piece.write(edit sent)
  }
}

// The joiner's claims about `delivered()` are about the real calls of `deliver`.
pub fn collect(edit joiner: Joiner, event: Event, now: MonotonicTime, edit chains: List<Chain>) {
  proved require identical(chains, joiner.delivered())

  claim identical(chains, joiner.delivered())

  match event {
    :received(batch) => joiner.push(batch, now, (edit chain) => chains.push(chain))
    :timer => joiner.expire(now, (edit chain) => chains.push(chain))
    :shutdown => joiner.flush((edit chain) => chains.push(chain))
  }
}

// A receiver that puts the pieces' payloads end to end gets the chain's payload.
pub fn reassemble(chain: Chain, link_size: LinkSize) -> List<u8> {
  claim result == chain.payload().bytes()

  var pieces = chain.split(link_size), received = List<u8>()
  while pieces.next() is some(piece) {
    invariant received + pieces.uncut_bytes() == chain.payload().bytes()

    piece.payload.write(edit received)
  }

  received
}

// Every piece fits the link that the caller named, and a message ends once, on its last piece.
pub fn all_pieces(chain: Chain, link_size: LinkSize) -> List<Piece> {
  claim not result.is_empty()
  claim every piece in result { 16 + piece.payload.size <= link_size }
  claim every i, piece in result {
    piece.header.ends_message == (chain.header.ends_message and i == result.size - 1)
  }

  var pieces = chain.split(link_size), cut = List<Piece>()
  while pieces.next() is some(next) {
    invariant every i, piece in cut {
      piece.header.ends_message
        == (chain.header.ends_message and i == cut.size - 1 and pieces.max_remaining() == 0)
    }

    cut.push(next)
  }

  cut
}
