// Times a joiner with 65,536 flows and a hold of 1 s, under clocks that go back in several ways.
// Each batch has two new flows, and the next deadline is asked for after it.

import coalesce { Header, Joiner, Packet }
import random

const batch_count = 70_000
const interval = 30us

type Timing = forward | small_slips | one_step_back | always_back | jitter

fn Timing.time_of(self, batch: Int, edit rng: random.Rng) -> Duration {
  time = batch * interval
  match self {
    :forward => time
    :small_slips => if batch % 1000 == 999 { time - interval - 1us } else { time }
    :one_step_back => if batch >= batch_count / 2 { time - 500ms } else { time }
    :always_back => 0s - time
    :jitter => time - rng.below(500_000) * 1us
  }
}

fn main() {
  batches = List.filled_by(batch_count, i => {
    var bytes = List<u8>()
    for flow in [u32(2 * i), u32(2 * i + 1)] {
      Packet { header: Header { flow, position: 0 }, payload: "a" }.write(edit bytes)
    }

    Frozen.of(bytes)
  })

  for timing in Timing.all {
    var joiner = Joiner.new(max_flows: 65_536, max_hold: 1s), rng = random.new(1)
    var chains = 0, waits = 0s
    start = Clock.monotonic()
    for i, batch in batches {
      now = start + timing.time_of(i, edit rng)
      joiner.push(batch, now, (edit _) => { chains += 1 })
      waits += (joiner.next_deadline() else now) - now
    }

    nanoseconds = (Clock.monotonic() - start).micros() * 1000 / (2 * batch_count)
    Console.print("{timing.name}: {nanoseconds} ns a packet ({chains} chains, {waits})")
  }
}
