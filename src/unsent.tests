import ../tests/chains { chain_of_parts }

// Joins packets of these sizes, in which each byte is its own offset. The positions wrap around.
fn numbered_chain(sizes: [Size]) -> Chain {
  bytes = List.filled_by(sizes.sum(), offset => u8.wrap(offset))
  parts = List.filled_by(sizes.size, i => bytes[sizes[..i].sum()..][..sizes[i]])
  chain_of_parts(Header { flow: 1, position: u32.wrap(-3), ends_message: true }, parts)
}

fn Piece.shown(self) -> Text { "{@header} {@payload.slices().list()}" }

fn expect_pieces_of_split(chain: Chain, link_size: LinkSize) {
  var unsent = Unsent.of(chain, link_size), total = 0
  for piece in chain.split(link_size) {
    expect unsent.next_piece().shown() == piece.shown()
    expect unsent.next_size() == 16 + piece.payload.size
    expect unsent.is_at_last_piece() == piece.header.ends_message
    total += unsent.next_size()
    if not unsent.is_at_last_piece() { unsent.advance() }
  }

  expect total == wire_size(chain, link_size)
}

test "a stored chain has the pieces that cutting gives, wherever the cuts fall" {
  chain = numbered_chain([each(1..=4), each(1..=4), each(1..=4)])
  expect_pieces_of_split(chain, each(17, 18, 19, 20, 22, 28, Int.max_value()))
}

test "an empty chain has one piece, on any link" {
  expect_pieces_of_split(numbered_chain([0]), each(17, 18, Int.max_value()))
}

test "a full chain's size counts the header of each piece" {
  full = numbered_chain([65_535])
  expect wire_size(full, 17) == 1_114_095
  expect wire_size(full, 1500) == 66_255
  expect wire_size(full, 65_550) == 65_567 and wire_size(full, 65_551) == 65_551
}
