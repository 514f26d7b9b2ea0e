// Runs the package under a limit on CPU time, to see that a sender can't make its packets costly.
// A test measures that time in steps, so the machine's speed doesn't matter.

import coalesce { Batch, Chain, FlowLimit, Header, HoldTime, Joiner, SendQueue }
import random
import tasks
import ./batches { batch_by, batch_of_messages, packet_of }
import ./chains { chain_of, chain_of_parts, urgent_chain }

const little_time = tasks.Limits { cpu: :total(1s) }

const start: MonotonicTime = MonotonicTime.distant_past() + 1000h

// Flows whose products with the golden ratio all start with the same bits. Any two of them are a
// sum of large Fibonacci numbers apart, so a sender needs no search to find them.
fn colliding_flows(count: Size) -> List<u32> {
  var flows: List<u32> = [0]
  while flows.size < count {
    candidates = [u32(121_393), 196_418, 317_811].map(gap => flows[flows.size - 1] + gap)
    next = candidates.first_where(flow => (u64(flow) *% 0x9e37_79b9_7f4a_7c15) >> 47 == 0)
    flows.push(next else panic("one of the gaps always fits"))
  }

  flows
}

// Sends each flow a packet in turn, and returns how many packets were in each chain.
fn packet_counts(flows: [u32], rounds: u32) -> List<Size> {
  var joiner = Joiner.new(max_flows: flows.size), counts = List<Size>()
  for position in 0..rounds {
    batch = batch_by(flows.size, i => packet_of(flows[i], position, "a"))
    joiner.push(batch, MonotonicTime.distant_past(), (edit _) => {})
  }

  joiner.flush((edit chain) => counts.push(chain.packet_count()))
  counts
}

test "flows that were chosen to collide are joined quickly" {
  flows = colliding_flows(16_000)
  counts = tasks.isolated(limits: little_time, () => packet_counts(flows, 4))
  expect counts == List.filled(flows.size, 4)
}

// Pushes a batch with two new flows at each of the times, and asks for the next deadline after
// each. Returns how many chains have been delivered or are open.
fn chains_started_at(times: [Duration], max_flows: FlowLimit, max_hold: HoldTime) -> Int {
  var joiner = Joiner.new(max_flows, max_hold), delivered = 0
  for i, time in times {
    batch = batch_by(2, j => packet_of(u32(2 * i + j), 0, "a"))
    joiner.push(batch, start + time, (edit _) => { delivered += 1 })
    expect joiner.next_deadline() is some(deadline) and deadline > start + time
  }

  delivered + joiner.open_flow_count()
}

test "a joiner with 65,536 flows is quick when its clock slips, or steps back" {
  times = each(
    List.filled_by(70_000, i => if i % 1000 == 999 { (i - 1) * 30us - 1us } else { i * 30us }),
    List.filled_by(70_000, i => if i >= 35_000 { i * 30us - 500ms } else { i * 30us }),
  )

  expect tasks.isolated(limits: little_time, () => chains_started_at(times, 65_536, 1s)) == 140_000
}

// What a clock does each time that it goes wrong.
type Slip = steps_back | jumps_either_way | is_off_once

fn slipping_times(count: Size, slip: Slip, distance: Duration, period: Int) -> List<Duration> {
  var rng = random.new(period), time = 0s
  List.filled_by(count, i => {
    time += 30us
    if i % period != 0 { return time }
    error = rng.between(-distance.micros(), distance.micros()) * 1us
    match slip {
      :steps_back => time -= distance
      :jumps_either_way => time += error
      :is_off_once => return time + error
    }

    time
  })
}

test "a joiner with many flows is quick however often or far its time goes back" {
  (slip, distance, period) = (each(Slip.all), each(31us, 50ms, 1m), each(1, 10, 5000))
  times = slipping_times(12_000, slip, distance, period)
  expect tasks.isolated(limits: little_time, () => chains_started_at(times, 16_384, 200ms))
    == 24_000
}

// Pushes the two batches in turn, and returns how many chains were delivered.
fn chains_from_turns(first: Batch, second: Batch, rounds: Size) -> Int {
  var joiner = Joiner.new(), delivered = 0
  for _ in 0..rounds {
    for batch in [first, second] {
      joiner.push(batch, start, (edit _) => { delivered += 1 })
    }
  }

  delivered
}

test "large packets are quick after smaller ones" {
  var rng = random.new(1)
  (size_before, payload) = each((1484, rng.bytes(60_000)), (256, List.filled(60_000, u8(0))))
  small = batch_of_messages([rng.bytes(size_before)[..]])
  large = batch_of_messages(List.filled(64, payload[..]))
  limits = tasks.Limits { cpu: :total(100ms) }
  expect tasks.isolated(limits: limits, () => chains_from_turns(small, large, 2000)) == 2000 * 65
}

// What a large payload may hold to mislead a search for headers.
type Filling = noise | zeros | ones | the_size_before

fn filled(size: Size, filling: Filling, size_before: Size) -> List<u8> {
  var rng = random.new(size)
  match filling {
    :noise => rng.bytes(size)
    :zeros => List.filled(size, u8(0))
    :ones => List.filled(size, u8(0xff))
    :the_size_before => List.filled_by(size, i => u16(size_before).be_bytes()[i % 2])
  }
}

test "the work follows the number of packets, whatever came before and whatever they hold" {
  (size_before, size) = (each(1, 256, 1484, 10_000), each(300, 9000, 65_535))
  (count, leading) = (each(1, 3, 64), each(0, 2))
  payload = filled(size, each(Filling.all), size_before)
  before = batch_of_messages([List.filled(size_before, u8(0))[..]])
  batch = batch_of_messages(List.filled(leading, "a".bytes) + List.filled(count, payload[..]))

  // These are in a test's steps. A packet of an expected size may pay for fetching other headers.
  cost = if size > size_before { 1us } else { 50us }
  limits = tasks.Limits { cpu: :total(200 * ((1 + leading) * 50us + count * cost)) }
  expect tasks.isolated(limits: limits, () => chains_from_turns(before, batch, 200))
    == 200 * (1 + leading + count)
}

// Sends one piece in each call, as a slow link would, and returns how many there were.
fn drain(edit queue: SendQueue) -> Int {
  var count = 0
  while queue.next_size() is some(size) {
    expect queue.send(size, _ => true) == size
    count += 1
  }

  count
}

// Queues the first chain for every flow, then the second, and so on, and sends them all. The flows
// take the lowest `priority_count` priorities in turn.
fn pieces_sent_for(flows: [u32], take chains: List<Chain>, priority_count: Size = 1) -> Int {
  var queue = SendQueue.new(20, Int.max_value())
  for edit chain in chains {
    for i, flow in flows {
      (chain.header.flow, chain.header.priority) = (flow, coalesce.Priority(i % priority_count))
      queue.add(chain)
    }
  }

  drain(edit queue)
}

test "a send queue is quick with many flows or chains, however the flows were chosen" {
  flows = each(
    colliding_flows(16_000),
    List.filled_by(60_000, i => u32(i)),
    List.filled_by(60_000, i => u32(i << 16)),
    List.filled(60_000, u32(1)),
  )

  chain = chain_of(0, "aaaabbbb")
  count =
    tasks.isolated(limits: little_time, () => pieces_sent_for(flows, [chain], priority_count: 64))
  expect count == 2 * flows.size
}

test "a send queue doesn't go back over the packets that it has sent" {
  chain = chain_of_parts(Header { flow: 1, position: 0 }, List.filled(65_535, "a".bytes))
  count = tasks.isolated(limits: little_time, () => {
    var queue = SendQueue.new(17, Int.max_value())
    queue.add(chain)
    drain(edit queue)
  })

  expect count == 65_535
}

test "a send queue is quick with many urgent chains, whether or not they're held back" {
  flows = each(List.filled_by(40_000, i => u32(i)), List.filled(40_000, u32(1)))
  is_held_back = each(false, true)
  chains = List.filled(Int(is_held_back), chain_of(0, "a")) + [urgent_chain(0, "AAAABBBB")]
  count = tasks.isolated(limits: little_time, () => pieces_sent_for(flows, chains))
  expect count == (2 + Int(is_held_back)) * flows.size
}
