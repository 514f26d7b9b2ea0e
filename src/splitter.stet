// Cuts one large packet into pieces that fit a link.

import ./cuts { Cut, cuts_of }
import ./packet { Header, PayloadSize, header_size, max_payload_size }
import ./payload { Payload }
import ./receiver { Seen, is_whole, seen_in_batch, seen_in_packet }

// The largest packet that a link carries, with its header. There has to be room for some payload.
pub type LinkSize = Int where it > header_size

// An outgoing packet: a fresh header, and slices of the bytes that came in.
pub data Piece { header: Header, payload: Payload } where payload.size <= max_payload_size

pub spec fn Piece.seen(self, flow: u32) -> [Seen] {
  seen_in_packet(@header, @payload.bytes(), flow)
}

pub spec fn Piece.cut(self) -> Cut { Cut { header: @header, bytes: @payload.bytes() } }

// The bytes to send before the payload's slices.
pub fn Piece.header_bytes(self) -> [u8; header_size] {
  claim never allocates

  @header.encode(@payload.size)
}

// Appends the piece to a batch. That copies the payload, for a link that needs a single buffer.
pub fn Piece.write(self, edit batch: List<u8>) {
  claim if is_whole(old batch, 0) {
    is_whole(batch, 0) and every flow: u32 {
      seen_in_batch(batch, 0, flow) == seen_in_batch(old batch, 0, flow) + @seen(flow)
    }
  }

  proof if is_whole(batch, 0) {
    receiver.written_packet_is_seen_last(batch, 0, @header_bytes(), @payload.bytes())
  }

  batch.extend(@header_bytes())
  @payload.write(edit batch)
}

// The pieces of a chain, in order. Each but the last fills the link.
pub type Pieces {
  // The header and the payload of all that hasn't been cut off yet.
  header: Header,
  rest: Payload,
  link_size: LinkSize,
  // An empty `rest` can't say this, since an empty packet still makes one piece.
  is_finished: Bool,
} where rest.size <= max_payload_size

internal fn Pieces.new(header: Header, payload: Payload, link_size: LinkSize) -> Pieces {
  require payload.size <= max_payload_size

  Pieces { header, rest: payload, link_size, is_finished: false }
}

// The bytes that aren't in a piece yet.
pub spec fn Pieces.uncut_bytes(self) -> [u8] {
  if @is_finished { [] } else { @rest.bytes() }
}

// What the receiver of a flow will see in the pieces to come.
pub spec fn Pieces.seen(self, flow: u32) -> [Seen] {
  if @is_finished { [] } else { seen_in_packet(@header, @rest.bytes(), flow) }
}

// The pieces to come.
pub spec fn Pieces.cuts(self) -> [Cut] {
  if @is_finished { [] } else { cuts_of(@header, @rest.bytes(), @link_size) }
}

// A bound on the number of pieces to come.
pub spec fn Pieces.max_remaining(self) -> Int {
  if @is_finished { 0 } else { @rest.size + 1 }
}

pub Pieces is Iterator {
  fn next(edit self) -> Piece? {
    claim (result is none) == old @is_finished
    claim never allocates

    // A piece fits the link, and is only short if it's the last.
    claim if result is some(piece) {
      16 + piece.payload.size <= @link_size
        and (@is_finished or 16 + piece.payload.size == @link_size)
    }

    // The pieces go on until every byte is in one, and only the last can end a message.
    claim if result is some(piece) {
      piece.payload.size + @rest.size == old @rest.size
        and @is_finished == (@rest.size == 0)
        and piece.header.ends_message == (old @header.ends_message and @is_finished)
    }

    // No byte is changed or moved.
    claim if result is some(piece) { piece.payload.bytes() + @rest.bytes() == (old @rest).bytes() }

    // Each piece starts where the one before it ended, and its other fields are the chain's.
    claim if result is some(piece) {
      piece.header == Header { ..old @header, ends_message: piece.header.ends_message }
        and @header == Header { ..old @header, position: @header.position }
        and @header.position == (Int(piece.header.position) + piece.payload.size) % (1 << 32)
    }

    // A receiver can't tell that there was a cut.
    claim if result is some(piece) {
      every flow: u32 { piece.seen(flow) + @seen(flow) == (old self).seen(flow) }
    }

    if @is_finished { return none }
    payload = @rest.cut_front(min(@rest.size, @link_size - header_size))
    @is_finished = @rest.size == 0
    header = Header { ..@header, ends_message: @header.ends_message and @is_finished }
    @header.position = @header.position +% u32(payload.size)
    proof if not @is_finished {
      receiver.parts_look_whole(old @header, payload.bytes(), @rest.bytes())
    }

    Piece { header, payload }
  }
}
