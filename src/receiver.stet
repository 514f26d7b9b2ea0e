// What a receiver gets from packets, however their bytes were packed. Only claims use this. They
// say that joining and cutting leave it as it was.

import ./packet { Header, RawHeader }

// A byte, under the header that it would have if it were sent alone. So it has its own position,
// and only a message's last byte ends the message. An empty packet is seen once, with no byte.
pub spec data Seen { header: Header, byte: u8? }

pub spec fn Seen.may_wait(self) -> Bool {
  not @header.is_urgent and not @header.ends_message and @byte is not none
}

// What the receiver of a flow sees in one packet.
pub spec fn seen_in_packet(header: Header, payload: [u8], flow: u32) -> [Seen] {
  opaque

  claim result.is_empty() == (header.flow != flow)

  if header.flow != flow { return [] }
  if payload.is_empty() { return [Seen { header, byte: none }] }
  range_list(0, payload.size).map(i => Seen {
    header: Header {
      ..moved(header, i),
      ends_message: header.ends_message and i == payload.size - 1,
    },
    byte: payload[i],
  })
}

// What the receiver of a flow sees in a batch's whole packets, from an offset on.
pub spec fn seen_in_batch(bytes: [u8], offset: Int, flow: u32) -> [Seen] {
  decreases bytes.size - offset

  if not 0 <= offset <= bytes.size - 16 { return [] }
  header = RawHeader.read(bytes[offset..offset + 16], 0)
  end = offset + 16 + header.payload_size()
  if end > bytes.size { return [] }
  seen_in_packet(header.decoded(), bytes[offset + 16..end], flow) + seen_in_batch(bytes, end, flow)
}

// From the offset on, a batch has only whole packets.
pub spec fn is_whole(bytes: [u8], offset: Int) -> Bool {
  decreases bytes.size - offset

  if not 0 <= offset <= bytes.size - 16 { return offset == bytes.size }
  end = offset + 16 + RawHeader.read(bytes[offset..offset + 16], 0).payload_size()
  end <= bytes.size and is_whole(bytes, end)
}

// Where the whole packets that start at an offset end.
pub spec fn end_of_packets(bytes: [u8], offset: Int) -> Int {
  opaque

  decreases bytes.size - offset

  claim (result == bytes.size) == is_whole(bytes, offset)
  claim if offset <= bytes.size { result <= bytes.size }

  if not 0 <= offset <= bytes.size - 16 { return offset }
  end = offset + 16 + RawHeader.read(bytes[offset..offset + 16], 0).payload_size()
  if end > bytes.size { offset } else { end_of_packets(bytes, end) }
}

internal spec fn moved(header: Header, distance: Int) -> Header {
  Header { ..header, position: u32((Int(header.position) + distance).floor_mod(1 << 32)) }
}

// A receiver can't tell one packet from its two parts.
internal proof fn parts_look_whole(whole: Header, front: [u8], back: [u8]) {
  spec first = Header { ..whole, ends_message: false }
  spec second = moved(whole, front.size)

  require not front.is_empty(), not back.is_empty()

  claim every flow: u32 {
    seen_in_packet(whole, front + back, flow)
      == seen_in_packet(first, front, flow) + seen_in_packet(second, back, flow)
  }
}

internal proof fn written_packet_is_seen_last(
  bytes: [u8],
  offset: Int,
  head: [u8; 16],
  payload: [u8],
) {
  spec header = RawHeader.read(head, 0)
  spec longer = bytes + head + payload

  require 0 <= offset <= bytes.size, is_whole(bytes, offset), header.payload_size() == payload.size
  decreases bytes.size - offset

  claim is_whole(longer, offset)
  claim every flow: u32 {
    seen_in_batch(longer, offset, flow)
      == seen_in_batch(bytes, offset, flow) + seen_in_packet(header.decoded(), payload, flow)
  }

  start = offset + 16
  if offset < bytes.size {
    end = start + RawHeader.read(bytes[offset..start], 0).payload_size()
    written_packet_is_seen_last(bytes, end, head, payload)
  }
}
