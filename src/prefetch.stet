// Brings a batch's headers into the cache before they're read. Nothing here changes an answer.
//
// Each header says where the next one is, so a reader that starts at the front waits for memory
// once for every packet, and fetching the payloads too is nearly as slow. So several scouts start
// at even distances, and their waits overlap. A scout lands in the middle of some payload, and
// finds its first header by searching for the size of a full packet, which is common in bulk
// traffic. If it's fooled, or finds none, that only costs time.

import masks
import ./packet { PayloadSize, header_size, size_offset }

const line_size = 64
const scout_count = 8

// How many cache lines a lost scout searches in each round.
const search_lines = 6

// Enough for the slowest scout to reach the next one's start, in a batch of 64 packets.
const rounds = 12

type Scout {
  // The next header to read or, if the scout is lost, where to search for one.
  at: Size,
  is_lost: Bool,
}

// `full_size` is a guess at the largest payload in the batch.
internal simd fn prefetch_headers(bytes: [u8], full_size: PayloadSize) {
  // The processor keeps up with small packets by itself, and a short batch isn't worth dividing.
  if full_size < 256 or bytes.size < 16 * full_size { return }

  var scouts = [Scout { at: 0, is_lost: false }; scout_count]
  bytes.prefetch(0)
  for i in 1..scout_count {
    scouts[i] = Scout.lost_at(bytes, bytes.size / scout_count * i)
  }

  for _ in 0..rounds {
    for edit scout in scouts { scout = scout.advanced(bytes, full_size) }
  }
}

inline fn Scout.lost_at(bytes: [u8], at: Size) -> Scout {
  for line in 0..=search_lines { bytes.prefetch(at + line * line_size) }
  Scout { at, is_lost: true }
}

inline fn Scout.at_header(bytes: [u8], at: Size) -> Scout {
  bytes.prefetch(at + header_size - 1)
  bytes.prefetch(at)
  Scout { at, is_lost: false }
}

inline fn Scout.advanced(self, bytes: [u8], full_size: PayloadSize) -> Scout {
  if not @is_lost {
    if @at > bytes.size - header_size { return self }
    size = bytes.load_be16(@at + size_offset)
    if size > full_size { return Scout.lost_at(bytes, @at) }
    return Scout.at_header(bytes, @at + header_size + size)
  }

  if @at > bytes.size - search_lines * line_size - 1 { return self }
  (high, low) = (u8(full_size >> 8), u8(full_size & 0xff))
  for line in 0..search_lines {
    start = @at + line * line_size
    found = masks.bitmask_x64(k => (bytes[start + k] == high) & (bytes[start + k + 1] == low))
    if found != 0 {
      return Scout.at_header(bytes, start + masks.first_set_bit(found) + 2 + full_size)
    }
  }

  Scout.lost_at(bytes, @at + search_lines * line_size)
}
