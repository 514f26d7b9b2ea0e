fn written(packet: Packet) -> List<u8> {
  var bytes = List<u8>()
  packet.write(edit bytes)
  bytes
}

test "the format, worked by hand" {
  header = Header {
    flow: 0x0102_0304,
    position: 0x0506_0708,
    route: 0x090a_0b0c,
    hop_limit: 13,
    priority: 0b10_0001,
    is_urgent: true,
  }

  bytes: List<u8> = [1, 2, 3, 4, 5, 6, 7, 8, 9, 10, 11, 12, 13, 0b1000_0110, 0, 2, 'h', 'i']
  packet = Packet { header, payload: "hi" }
  expect written(packet) == bytes
  expect Packet.read(bytes) == packet
  expect packet.wire_size() == 18
  expect Header { flow: 0, position: 0, ends_message: true }.encode(0)[13] == 1
}

test "a packet reads back as it was written, whatever follows it" (
  header: Header,
  size: u8,
  rest: List<u8>,
) {
  payload = List.filled_by(size, i => u8(i))
  packet = Packet { header, payload }
  expect Packet.read(written(packet) + rest) == packet
}

test "a packet that's cut short anywhere isn't read" {
  bytes = written(Packet { header: Header { flow: 1, position: 0 }, payload: "hello" })
  expect Packet.read(bytes[..each(0..21)]) is none
}

test "the largest payload fits" {
  payload = List.filled(65_535, u8(7))
  packet = Packet { header: Header { flow: 1, position: 0 }, payload }
  expect Packet.read(written(packet)) == packet
}
