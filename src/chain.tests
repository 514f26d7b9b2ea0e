const first = Header { flow: 1, position: 100, route: 7, hop_limit: 9, priority: 3 }
const second = Header { ..first, position: 103 }

fn fragment_of(bytes: [u8]) -> Fragment {
  Fragment { batch: Frozen.of(copy bytes), start: 0, size: bytes.size }
}

fn raw(header: Header, payload_size: PayloadSize) -> RawHeader {
  RawHeader.read(header.encode(payload_size), 0)
}

fn started_with(header: Header, bytes: [u8]) -> Chain {
  var chain = Chain.empty()
  chain.start(raw(header, bytes.size), fragment_of(bytes))
  chain
}

test "a chain has its first packet's header and its last one's end of message" {
  var chain = started_with(first, "abc")
  last = Header { ..second, ends_message: true }
  expect chain.accepts(raw(last, 2), 65_535) and not chain.is_complete(65_535)
  chain.append(raw(last, 2), fragment_of("de"), 65_535)
  expect chain.header == Header { ..first, ends_message: true }
  expect chain.size == 5 and chain.packet_count() == 2 and chain.is_complete(65_535)
  expect chain.payload().slices().map(slice => slice.utf8_lossy()) == ["abc", "de"]
}

test "a packet that differs in any field is refused" {
  next = each(
    Header { ..second, position: 102 },
    Header { ..second, position: 104 },
    Header { ..second, flow: 2 },
    Header { ..second, route: 8 },
    Header { ..second, hop_limit: 8 },
    Header { ..second, priority: 4 },
    Header { ..second, is_urgent: true },
  )

  expect started_with(first, "abc").accepts(raw(second, 1), 65_535)
  expect not started_with(first, "abc").accepts(raw(next, 1), 65_535)
}

test "a packet is refused for any one bit of its header, but for its size and end of message" {
  bit = each(0..14 * 8 - 1)
  var bytes = second.encode(1)
  bytes[bit / 8] ^= u8(0x80 >> (bit % 8))
  expect not started_with(first, "abc").accepts(RawHeader.read(bytes, 0), 65_535)
}

test "nothing is joined after the end of a message, or to an urgent or empty packet" {
  expect not started_with(Header { ..first, ends_message: true }, "abc")
    .accepts(raw(second, 1), 65_535)
  expect not started_with(Header { ..first, is_urgent: true }, "abc")
    .accepts(raw(second, 1), 65_535)
  expect not started_with(first, "").accepts(raw(first, 1), 65_535)
  expect not started_with(first, "abc").accepts(raw(second, 0), 65_535)
}

test "positions wrap around" {
  chain = started_with(Header { ..first, position: 0xffff_fffe }, "abc")
  expect chain.accepts(raw(Header { ..first, position: 1 }, 1), 65_535)
}

test "a chain holds no more than a packet can" {
  var chain = started_with(first, List.filled(65_534, u8(0)))
  next = Header { ..first, position: 65_634 }
  expect chain.accepts(raw(next, 1), 65_535) and not chain.accepts(raw(next, 2), 65_535)
  chain.append(raw(next, 1), fragment_of("z"), 65_535)
  expect chain.is_complete(65_535)
}

test "a chain that's reused starts afresh" {
  var chain = started_with(first, "abc")
  chain.start(raw(second, 1), fragment_of("z"))
  expect chain == started_with(second, "z")
}

// Shows each piece as its position and its slices, with a full stop if it ends a message.
fn Chain.shown_pieces(self, link_size: LinkSize) -> List<Text> {
  @split(link_size).map(piece => {
    slices = piece.payload.slices().map(slice => slice.utf8_lossy()).join("|")
    "{piece.header.position} {slices}{if piece.header.ends_message { "." } else { "" }}"
  })
}

test "a chain is cut to the link's size, and only its last piece ends the message" {
  var chain = started_with(first, "abc")
  chain.append(raw(Header { ..second, ends_message: true }, 3), fragment_of("def"), 65_535)
  expect chain.shown_pieces(16 + 2) == ["100 ab", "102 c|d", "104 ef."]
  expect chain.shown_pieces(16 + 3) == ["100 abc", "103 def."]
  expect chain.shown_pieces(16 + 5) == ["100 abc|de", "105 f."]
  expect chain.shown_pieces(each(16 + 6, 16 + 7, Int.max_value())) == ["100 abc|def."]
}

test "the pieces' positions wrap around" {
  chain = started_with(Header { ..first, position: 0xffff_ffff }, "abc")
  expect chain.shown_pieces(17) == ["4294967295 a", "0 b", "1 c"]
}

test "an empty packet makes one piece" {
  expect started_with(Header { ..first, ends_message: true }, "").shown_pieces(17) == ["100 ."]
}

test "every piece gets the chain's urgent flag, and an edit to its header" {
  var chain = started_with(Header { ..first, is_urgent: true }, "abc")
  chain.header.hop_limit -= 1
  var sent = List<u8>()
  for piece in chain.split(18) { piece.write(edit sent) }
  expect sent[..18] == [0, 0, 0, 1, 0, 0, 0, 100, 0, 0, 0, 7, 8, 0b1110, 0, 2, 'a', 'b']
  expect sent[18..] == [0, 0, 0, 1, 0, 0, 0, 102, 0, 0, 0, 7, 8, 0b1110, 0, 1, 'c']
}
