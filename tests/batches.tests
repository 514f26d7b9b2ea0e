// Makes the packets and batches that tests push.

import coalesce { Batch, Header, Packet }

pub fn packet_of(flow: u32, position: u32, payload: [u8]) -> Packet {
  Packet { header: Header { flow, position }, payload }
}

pub fn urgent(plain: Packet) -> Packet {
  Packet { ..plain, header: Header { ..plain.header, is_urgent: true } }
}

pub fn ending(plain: Packet) -> Packet {
  Packet { ..plain, header: Header { ..plain.header, ends_message: true } }
}

// Writes each packet as it's made, so that a test with a limit on memory needs no list of them.
pub fn batch_by(count: Size, packet_at: fn(Size) -> Packet) -> Batch {
  var bytes = List<u8>()
  for i in 0..count { packet_at(i).write(edit bytes) }
  Frozen.of(bytes)
}

pub fn batch_of(packets: [Packet]) -> Batch { batch_by(packets.size, i => packets[i]) }

// Has a packet for each of the parts, at consecutive positions. Only the last can end a message.
pub fn batch_of_parts(header: Header, parts: [[u8]]) -> Batch {
  var next = header.position
  batch_by(parts.size, i => {
    position = replace(edit next, next +% u32(parts[i].size))
    ends_message = header.ends_message and i == parts.size - 1
    Packet { header: Header { ..header, position, ends_message }, payload: parts[i] }
  })
}

// Has a whole message for each of the payloads, in flows that are numbered from 0.
pub fn batch_of_messages(payloads: [[u8]]) -> Batch {
  batch_by(payloads.size, flow => ending(packet_of(u32(flow), 0, payloads[flow])))
}
