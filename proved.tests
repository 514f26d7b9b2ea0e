import random
import ./tests/batches { batch_of, packet_of }

// Batches of small packets from a few flows, with some bytes overwritten and the end cut off.
fn damaged_batch(edit rng: random.Rng) -> Batch {
  var bytes = List<u8>()
  for _ in 0..rng.below(20) {
    header = coalesce.Header { flow: u32(rng.below(6)), position: u32(rng.below(3)) }
    coalesce.Packet { header, payload: rng.bytes(rng.below(3)) }.write(edit bytes)
  }

  if bytes.is_empty() { return Frozen.of(bytes) }
  for _ in 0..rng.below(4) { bytes[rng.below(bytes.size)] = u8(rng.below(256)) }
  if rng.chance(0.3) { bytes.truncate(rng.below(bytes.size)) }
  Frozen.of(bytes)
}

test "no run of damaged batches crashes or hangs a gateway" (seed: Int, link_size: LinkSize) {
  var rng = random.new(seed), sent = List<u8>()
  var joiner = Joiner.new(max_flows: rng.between(1, 6), max_hold: 5us)
  for _ in 0..20 {
    event: Event = match rng.below(10) {
      0 => :shutdown
      1..=2 => :timer
      else => :received(damaged_batch(edit rng))
    }

    now = MonotonicTime.distant_past() + rng.below(12) * 1us
    handle(edit joiner, event, now, link_size, edit sent) catch coalesce.Truncated(_) {}
  }
}

// `relay`'s claims only cover the calls that return.
test "the proved gateway joins across a damaged batch, and cuts for its link" {
  damaged = batch_of([packet_of(1, 0, "ab")])[..] + [0xff]
  expected = batch_of([packet_of(1, 0, "abc"), packet_of(1, 3, "d")])
  events: List<Event> = [
    :received(Frozen.of(damaged)),
    :timer,
    :received(batch_of([packet_of(1, 2, "cd")])),
    :shutdown,
  ]
  steps = events.map(event => Step { event, now: MonotonicTime.distant_past() })
  expect relay(steps[..3], 1, 5us, 65_535, 16 + 3) == []
  expect relay(steps, 1, 5us, 65_535, 16 + 3) == expected[..]
}
