import random

test "scouts stay inside a batch, however they're fooled" (seed: Int, extra: u16) {
  var rng = random.new(seed)
  expected_size = rng.between(256, 2000)
  var bytes = rng.bytes(scout_count * expected_size + extra)
  for _ in 0..rng.below(2000) {
    bytes.store_be16(rng.below(bytes.size - 1), u16(expected_size))
  }

  prefetch_headers(bytes, expected_size)

  // They only keep going while the packets at the front are no larger than expected.
  var at = 0
  while at <= bytes.size - header_size {
    size = rng.between(0, expected_size)
    bytes.store_be16(at + size_offset, u16(size))
    at += header_size + size
    if rng.chance(0.02) { break }
  }

  prefetch_headers(bytes, expected_size)
}
