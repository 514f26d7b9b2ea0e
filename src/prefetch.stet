// Brings a batch's headers into the cache before they're read. Nothing here changes an answer.
//
// Each header says where the next one is, so a reader that starts at the front waits for memory
// once for every packet, and fetching the payloads too is nearly as slow. So several scouts start
// at even distances, and their waits overlap. A scout lands in the middle of some payload, and
// finds its first header by searching for the size of a full packet, which is common in bulk
// traffic. If it's fooled, or finds none, that only costs time.
//
// The first scout starts at the front, so it sees the real packets. Each round has to be paid for
// by one of those that's no larger than expected, so the work follows the packets and not their
// bytes.

import masks
import ./packet { PayloadSize, header_size, size_offset }

const line_size = 64

// More scouts would read more payload than their overlap is worth.
const scout_count = 10

// How many cache lines a lost scout searches in each round.
const search_lines = 5

// Enough for most scouts to find a header and reach the next one's start, in a batch of 64 packets.
const min_rounds = 10

// The processor keeps up with smaller packets by itself, and larger ones take too long to search.
type ExpectedSize = Int where 256 <= it <= 10_000

type Scout {
  // The next header to read or, if the scout is lost, where to search for one.
  at: Size,
  is_lost: Bool,
}

// `longest_payload` is from the last batch, and this one's full packets are expected to match it.
internal inline fn prefetch_headers(bytes: [u8], longest_payload: PayloadSize) {
  expected_size = ExpectedSize.of(longest_payload) else return
  if bytes.size >= scout_count * expected_size { run_scouts(bytes, expected_size) }
}

simd fn run_scouts(bytes: [u8], expected_size: ExpectedSize) {
  claim never panics

  if not has_expected_packet(bytes, 0, expected_size) { return }
  share = bytes.size / scout_count
  var scouts = [Scout.at_header(bytes, 0); scout_count]
  for i in 1..scout_count { scouts[i] = Scout { at: share * i, is_lost: true } }

  // The scouts take turns, so that none has to wait for all of the others' lines.
  for line in 0..=search_lines {
    for i in 1..scout_count { bytes.prefetch(share * i + line * line_size) }
  }

  for round in 0..share / header_size {
    if round >= min_rounds and scouts[0].at >= share { break }
    if not has_expected_packet(bytes, scouts[0].at, expected_size) { break }
    for edit scout in scouts { scout = scout.advanced(bytes, expected_size) }
  }
}

inline fn has_expected_packet(bytes: [u8], at: Size, expected_size: ExpectedSize) -> Bool {
  at <= bytes.size - header_size and bytes.load_be16(at + size_offset) <= expected_size
}

inline fn Scout.lost_at(bytes: [u8], at: Size) -> Scout {
  for line in 0..=search_lines { bytes.prefetch(at + line * line_size) }
  Scout { at, is_lost: true }
}

inline fn Scout.at_header(bytes: [u8], at: Size) -> Scout {
  // A header may straddle two lines.
  bytes.prefetch(at + header_size - 1)
  bytes.prefetch(at)
  Scout { at, is_lost: false }
}

// Reads what the scout asked for in the last round, and asks for what it needs next.
inline fn Scout.advanced(self, bytes: [u8], expected_size: ExpectedSize) -> Scout {
  if not @is_lost {
    if @at > bytes.size - header_size { return self }
    size = bytes.load_be16(@at + size_offset)
    if size > expected_size { return Scout.lost_at(bytes, @at) }
    return Scout.at_header(bytes, @at + header_size + size)
  }

  window = search_lines * line_size
  if @at >= bytes.size - window { return self }
  (high, low) = (u8(expected_size >> 8), u8.wrap(expected_size))
  for line in 0..search_lines {
    start = @at + line * line_size
    found = masks.bitmask_x64(k => (bytes[start + k] == high) & (bytes[start + k + 1] == low))
    if found != 0 {
      payload_start = start + masks.first_set_bit(found) + header_size - size_offset
      return Scout.at_header(bytes, payload_start + expected_size)
    }
  }

  Scout.lost_at(bytes, @at + window)
}
