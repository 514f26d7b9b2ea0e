// The wire format. A packet is a header and then its payload, and a batch is packets end to end.
// Numbers are big-endian.
//
//   offset  size  field
//        0     4  flow
//        4     4  position
//        8     4  route
//       12     1  hop limit
//       13     1  priority (the top six bits), urgent (0x02) and end of message (0x01)
//       14     2  the payload's size
//
// Any 16 bytes are a valid header.

pub const header_size = 16
pub const max_payload_size = 65_535
internal const size_offset = 14

const end_of_message_bit: u8 = 0x01
const urgent_bit: u8 = 0x02
const priority_shift = 2

// Where the byte with the priority and the flags is in the header's second word.
const marks_shift = 16

pub type PayloadSize = Int where 0 <= it <= max_payload_size
pub type Priority = u8 where it < 64

// A header's fields. The payload's size isn't one of them, so that it can't disagree with the
// payload.
pub data Header {
  flow: u32,
  // Where the payload's first byte is in its flow. After 2^32 - 1 comes 0.
  position: u32,
  route: u32 = 0,
  hop_limit: u8 = 64,
  priority: Priority = 0,
  is_urgent: Bool = false,
  ends_message: Bool = false,
}

// Returns the bytes that go before a payload of the given size.
pub fn Header.encode(self, payload_size: PayloadSize) -> [u8; header_size] {
  claim RawHeader.read(result, 0).decoded() == self
  claim RawHeader.read(result, 0).payload_size() == payload_size

  var marks: u8 = @priority << priority_shift
  if @is_urgent { marks |= urgent_bit }
  if @ends_message { marks |= end_of_message_bit }

  // Whatever copies the header next would stall on a wide load of several narrow stores, so it's
  // written as two words.
  last_fields: u32 = (u32(@hop_limit) << 24) | (u32(marks) << marks_shift) | u32(payload_size)
  var bytes = [u8(0); header_size]
  bytes.store_be64(0, (u64(@flow) << 32) | u64(@position))
  bytes.store_be64(8, (u64(@route) << 32) | u64(last_fields))
  bytes
}

// A header as it arrived, in two words. Comparing these is much quicker than comparing fields.
internal data RawHeader { first: u64, second: u64 }

internal inline fn RawHeader.read(bytes: [u8], at: Size) -> RawHeader {
  require at + header_size <= bytes.size

  RawHeader { first: bytes.load_be64(at), second: bytes.load_be64(at + 8) }
}

internal fn RawHeader.flow(self) -> u32 { u32(@first >> 32) }

internal fn RawHeader.position(self) -> u32 { u32.wrap(@first) }

internal fn RawHeader.payload_size(self) -> PayloadSize { u16.wrap(@second) }

internal fn RawHeader.is_urgent(self) -> Bool { @second & (u64(urgent_bit) << marks_shift) != 0 }

internal fn RawHeader.ends_message(self) -> Bool {
  @second & (u64(end_of_message_bit) << marks_shift) != 0
}

// Whether the route, the hop limit, the priority and the urgent flag are all the same.
internal fn RawHeader.agrees_with(self, other: RawHeader) -> Bool {
  spec mine = @decoded()
  spec theirs = other.decoded()

  claim result
    == (mine.route == theirs.route
      and mine.hop_limit == theirs.hop_limit
      and mine.priority == theirs.priority
      and mine.is_urgent == theirs.is_urgent)

  (@second ^ other.second) >> (marks_shift + 1) == 0
}

internal inline fn RawHeader.decoded(self) -> Header {
  Header {
    flow: @flow(),
    position: @position(),
    route: u32(@second >> 32),
    hop_limit: u8.wrap(@second >> 24),
    priority: u8.wrap(@second >> marks_shift) >> priority_shift,
    is_urgent: @is_urgent(),
    ends_message: @ends_message(),
  }
}

// The other claims read headers as the code does, so this holds that to the table at the top.
pub proof fn fields_are_at_their_offsets(bytes: [u8; 16]) {
  spec raw = RawHeader.read(bytes, 0)
  spec header = raw.decoded()

  claim header.flow == bytes.load_be32(0) and header.position == bytes.load_be32(4)
  claim header.route == bytes.load_be32(8) and header.hop_limit == bytes[12]
  claim Int(header.priority) * 4 + Int(header.is_urgent) * 2 + Int(header.ends_message) == bytes[13]
  claim raw.payload_size() == bytes.load_be16(14)
}

// One packet, which borrows its payload.
pub data Packet { header: Header, payload: [u8] } where payload.size <= max_payload_size

// Reads the packet at the start of the bytes, or returns none if they end before it does.
pub fn Packet.read(bytes: [u8]) -> Packet? {
  claim (result is none) == (bytes.size < 16 or bytes.size < 16 + Int(bytes.load_be16(14)))
  claim if result is some(packet) { packet.payload == bytes[16..16 + Int(bytes.load_be16(14))] }
  claim if result is some(packet) { packet.header == RawHeader.read(bytes, 0).decoded() }

  if bytes.size < header_size { return none }
  raw = RawHeader.read(bytes, 0)
  payload = try bytes.slice(header_size, header_size + raw.payload_size())
  Packet { header: raw.decoded(), payload }
}

// Appends the packet to a batch that's being built, which copies its payload.
pub fn Packet.write(self, edit batch: List<u8>) {
  claim batch == old batch + @header.encode(@payload.size) + @payload

  batch.extend(@header.encode(@payload.size))
  batch.extend(@payload)
}

// The size of the header and the payload together.
pub fn Packet.wire_size(self) -> Size { header_size + @payload.size }
