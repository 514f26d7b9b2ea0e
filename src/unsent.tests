import ./joiner { Joiner }
import ./packet { Packet }

// Joins packets of these sizes, in which each byte is its own offset. The positions wrap around.
fn chain_of(sizes: [Size]) -> Chain {
  var bytes = List<u8>(), offset = 0
  for i, size in sizes {
    header = Header { flow: 1, position: u32.wrap(offset - 3), ends_message: i == sizes.size - 1 }
    Packet { header, payload: List.filled_by(size, at => u8.wrap(offset + at)) }.write(edit bytes)
    offset += size
  }

  var joiner = Joiner.new(), chains = List<Chain>()
  joiner.push(Frozen.of(bytes), MonotonicTime.distant_past(), (edit chain) => chains.push(chain))
  expect chains.size == 1
  chains[0]
}

fn Piece.shown(self) -> Text { "{@header} {@payload.slices().list()}" }

fn expect_pieces_of_split(chain: Chain, link_size: LinkSize) {
  var unsent = Unsent.of(chain, link_size), total = 0
  for piece in chain.split(link_size) {
    expect unsent.next_piece().shown() == piece.shown()
    expect unsent.next_size() == 16 + piece.payload.size
    expect unsent.is_at_last_piece() == piece.header.ends_message
    total += unsent.next_size()
    if not unsent.is_at_last_piece() { unsent.advance() }
  }

  expect total == wire_size(chain, link_size)
}

test "a stored chain has the pieces that cutting gives, wherever the cuts fall" {
  chain = chain_of([each(1..=4), each(1..=4), each(1..=4)])
  expect_pieces_of_split(chain, each(17, 18, 19, 20, 22, 28, Int.max_value()))
}

test "an empty chain has one piece, on any link" {
  expect_pieces_of_split(chain_of([0]), each(17, 18, Int.max_value()))
}

test "a full chain's size counts the header of each piece" {
  full = chain_of([65_535])
  expect wire_size(full, 17) == 1_114_095
  expect wire_size(full, 1500) == 66_255
  expect wire_size(full, 65_550) == 65_567 and wire_size(full, 65_551) == 65_551
}
