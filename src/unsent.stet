// A chain that's waiting for a link, and how far it has been sent.

import ./chain { Chain }
import ./cuts { Cut, cuts_of, total_size }
import ./packet { Header, header_size, max_payload_size }
import ./payload { KeptPayload }
import ./splitter { LinkSize, Piece, Pieces }

// What's left of a chain. That's always at least one piece.
internal type Unsent { internal readonly header: Header, payload: KeptPayload, link_size: LinkSize }
  where payload.size <= max_payload_size

internal spec fn Unsent.cuts(self) -> [Cut] {
  opaque

  claim not result.is_empty()
  claim every cut in result {
    cut.header.flow == @header.flow and cut.header.priority == @header.priority
  }

  claim every cut in result { cut.header.is_urgent == @header.is_urgent }

  cuts_of(@header, @payload.rest().bytes(), @link_size)
}

internal fn Unsent.of(chain: Chain, link_size: LinkSize) -> Unsent {
  claim result.cuts() == chain.cuts(link_size) and result.header == chain.header

  Unsent { header: chain.header, payload: chain.payload().kept(), link_size }
}

// The size of all of a chain's pieces, with their headers. An empty chain makes one piece.
internal fn wire_size(chain: Chain, link_size: LinkSize) -> Size {
  claim result == total_size(chain.cuts(link_size))

  proof cuts.size_of_cuts(chain.header, chain.payload().bytes(), link_size)
  chain.size + header_size * max(chain.size.ceil_div(link_size - header_size), 1)
}

// The size of the next piece, with its header.
internal fn Unsent.next_size(self) -> Size {
  claim result == @cuts()[0].size()

  min(header_size + @payload.size, @link_size)
}

internal fn Unsent.next_piece(self) -> Piece {
  claim result.cut() == @cuts()[0]

  var pieces = Pieces.new(@header, @payload.rest(), @link_size)
  pieces.next() else panic("even an empty chain has a piece")
}

internal fn Unsent.is_at_last_piece(self) -> Bool {
  claim result == (@cuts().size == 1)

  header_size + @payload.size <= @link_size
}

// Moves past a piece that isn't the last.
internal fn Unsent.advance(edit self) {
  require not @is_at_last_piece()

  claim @cuts() == (old self).cuts()[1..] and @header.flow == old @header.flow
  claim @header.is_urgent == old @header.is_urgent

  size = @link_size - header_size
  @payload.drop_front(size)
  @header.position = @header.position +% u32(size)
}
