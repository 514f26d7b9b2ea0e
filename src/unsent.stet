// A chain that's waiting for a link, and how far it has been sent.

import ./chain { Chain }
import ./packet { Header, PayloadSize, header_size, max_payload_size }
import ./payload { KeptPayload }
import ./splitter { LinkSize, Piece, Pieces }

// What's left of a chain. That's always at least one piece.
internal type Unsent { internal readonly header: Header, payload: KeptPayload, link_size: LinkSize }
  where payload.size <= max_payload_size

internal fn Unsent.of(chain: Chain, link_size: LinkSize) -> Unsent {
  Unsent { header: chain.header, payload: chain.payload().kept(), link_size }
}

// The size of all of a chain's pieces, with their headers. An empty chain makes one piece.
internal fn wire_size(payload_size: PayloadSize, link_size: LinkSize) -> Size {
  payload_size + header_size * max(payload_size.ceil_div(link_size - header_size), 1)
}

// The size of the next piece, with its header.
internal fn Unsent.next_size(self) -> Size { min(header_size + @payload.size, @link_size) }

internal fn Unsent.next_piece(self) -> Piece {
  var pieces = Pieces.new(@header, @payload.rest(), @link_size)
  pieces.next() else panic("even an empty chain has a piece")
}

internal fn Unsent.is_at_last_piece(self) -> Bool { header_size + @payload.size <= @link_size }

// Moves past a piece that isn't the last.
internal fn Unsent.advance(edit self) {
  require not @is_at_last_piece()

  size = @link_size - header_size
  @payload.drop_front(size)
  @header.position = @header.position +% u32(size)
}
