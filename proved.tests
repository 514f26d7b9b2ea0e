import random

// Batches of small packets from a few flows, with some bytes overwritten and the end cut off.
fn damaged_batch(edit rng: random.Rng) -> Batch {
  var bytes = List<u8>()
  for _ in 0..rng.below(20) {
    header = coalesce.Header { flow: u32(rng.below(6)), position: u32(rng.below(3)) }
    coalesce.Packet { header, payload: rng.bytes(rng.below(3)) }.write(edit bytes)
  }

  if bytes.is_empty() { return Frozen.of(bytes) }
  for _ in 0..rng.below(4) { bytes[rng.below(bytes.size)] = u8(rng.below(256)) }
  if rng.chance(0.3) { bytes.truncate(rng.below(bytes.size)) }
  Frozen.of(bytes)
}

test "no run of damaged batches crashes or hangs a gateway" (seed: Int, link_size: LinkSize) {
  var rng = random.new(seed), sent = List<u8>()
  var joiner = Joiner.new(max_flows: rng.between(1, 6), max_hold: 5us)
  for _ in 0..20 {
    event: Event = match rng.below(10) {
      0 => :shutdown
      1..=2 => :timer
      else => :received(damaged_batch(edit rng))
    }

    now = MonotonicTime.distant_past() + rng.below(12) * 1us
    handle(edit joiner, event, now, link_size, edit sent) catch coalesce.Truncated(_) {}
  }
}
