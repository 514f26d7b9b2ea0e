// The wire format. A packet is a header and then its payload, and a batch is packets end to end.
// Numbers are big-endian.
//
//   offset  size  field
//        0     4  flow
//        4     4  position
//        8     4  route
//       12     1  hop limit
//       13     1  priority (the top six bits), urgent (0x02) and end of message (0x01)
//       14     2  the payload's size
//
// Any 16 bytes are a valid header.

pub const header_size = 16
pub const max_payload_size = 65_535
internal const size_offset = 14

const end_of_message_bit: u8 = 0x01
const urgent_bit: u8 = 0x02
const priority_shift = 2

pub type PayloadSize = Int where 0 <= it <= max_payload_size
pub type Priority = u8 where it < 64

// A header's fields. The payload's size isn't one of them, so that it can't disagree with the
// payload.
pub data Header {
  flow: u32,
  // Where the payload's first byte is in its flow. After 2^32 - 1 comes 0.
  position: u32,
  route: u32 = 0,
  hop_limit: u8 = 64,
  priority: Priority = 0,
  is_urgent: Bool = false,
  ends_message: Bool = false,
}

// Returns the bytes that go before a payload of the given size.
pub fn Header.encode(self, payload_size: PayloadSize) -> [u8; header_size] {
  claim decode_header(result) == (self, payload_size)

  var marks: u8 = @priority << priority_shift
  if @is_urgent { marks |= urgent_bit }
  if @ends_message { marks |= end_of_message_bit }

  // Whatever copies the header next would stall on a wide load of several narrow stores, so it's
  // written as two words.
  last_fields: u32 = (u32(@hop_limit) << 24) | (u32(marks) << 16) | u32(payload_size)
  var bytes = [u8(0); header_size]
  bytes.store_be64(0, (u64(@flow) << 32) | u64(@position))
  bytes.store_be64(8, (u64(@route) << 32) | u64(last_fields))
  bytes
}

fn decode_header(bytes: [u8]) -> (Header, PayloadSize) {
  require bytes.size >= header_size

  marks = bytes[13]
  header = Header {
    flow: bytes.load_be32(0),
    position: bytes.load_be32(4),
    route: bytes.load_be32(8),
    hop_limit: bytes[12],
    priority: marks >> priority_shift,
    is_urgent: marks & urgent_bit != 0,
    ends_message: marks & end_of_message_bit != 0,
  }

  (header, bytes.load_be16(size_offset))
}

// One packet, which borrows its payload.
pub data Packet { header: Header, payload: [u8] } where payload.size <= max_payload_size

// Reads the packet at the start of the bytes, or returns none if they end before it does.
pub fn Packet.read(bytes: [u8]) -> Packet? {
  claim (result is none) == (bytes.size < 16 or bytes.size < 16 + Int(bytes.load_be16(14)))
  claim if result is some(packet) { packet.payload == bytes[16..16 + Int(bytes.load_be16(14))] }

  if bytes.size < header_size { return none }
  (header, payload_size) = decode_header(bytes)
  Packet { header, payload: try bytes.slice(header_size, header_size + payload_size) }
}

// Appends the packet to a batch that's being built, which copies its payload.
pub fn Packet.write(self, edit batch: List<u8>) {
  batch.extend(@header.encode(@payload.size))
  batch.extend(@payload)
}

// The size of the header and the payload together.
pub fn Packet.wire_size(self) -> Size { header_size + @payload.size }
