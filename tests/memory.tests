// Runs the package under a memory limit, to see that it copies no payload, and keeps little of a
// chain that has ended.

import coalesce { Batch, Chain, Header, Joiner, Packet, SendQueue }
import sim
import tasks
import ./batches { batch_by, batch_of, batch_of_parts, packet_of, urgent }
import ./chains { chain_of, chains_in }

fn batch_of_two_large_packets() -> Batch {
  payload = List.filled(30_000, u8(0))
  batch_of_parts(Header { flow: 1, position: 0, ends_message: true }, [payload[..], payload[..]])
}

const little_memory = tasks.Limits { memory: 4 << 20 }

test "60 MB of chains from one batch fit in 4 MB, since none of them copies it" {
  total = tasks.isolated(limits: little_memory, () => {
    batch = batch_of_two_large_packets()
    var joiner = Joiner.new(), kept = List<Chain>()
    for _ in 0..1000 {
      joiner.push(batch, Clock.monotonic(), (edit chain) => kept.push(chain))
    }

    kept.sum(chain => chain.size)
  })

  expect total == 60_000_000
}

test "60 MB of batches pass through 4 MB, since each is freed with its last chain" {
  total = tasks.isolated(limits: little_memory, () => {
    var joiner = Joiner.new(), delivered = 0
    for _ in 0..1000 {
      batch = batch_of_two_large_packets()
      joiner.push(batch, Clock.monotonic(), (edit chain) => { delivered += chain.size })
    }

    delivered
  })

  expect total == 60_000_000
}

// One packet for each of the flows, and then a filler that comes out at once. Any of the packets
// keeps all 60 KB alive.
fn padded_batch(flows: [u32]) -> Batch {
  filler = List.filled(60_000, u8(0))
  batch_of(flows.map(flow => packet_of(flow, 0, "a")) + [urgent(packet_of(99, 0, filler))])
}

fn push_one(edit joiner: Joiner, header: Header, size: Size = 1) {
  payload = List.filled(size, u8(0))
  joiner.push(batch_of([Packet { header, payload }]), start, (edit _) => {})
}

const start: MonotonicTime = MonotonicTime.distant_past()

type Ending =
  | evicted
  | expired
  | due_at_push
  | flushed
  | gap
  | urgent
  | empty
  | end_of_message
  | full

fn end_chain(edit joiner: Joiner, flow: u32, ending: Ending, chain_size: Size = 1) {
  next = Header { flow, position: u32(chain_size) }
  match ending {
    :evicted => push_one(edit joiner, Header { ..next, flow: flow + 10 })
    :expired => joiner.expire(start + 1s, (edit _) => {})
    :due_at_push => joiner.push(Frozen.of([]), start + 1s, (edit _) => {})
    :flushed => joiner.flush((edit _) => {})
    :gap => push_one(edit joiner, Header { ..next, position: next.position + 1 })
    :urgent => push_one(edit joiner, Header { ..next, is_urgent: true })
    :empty => push_one(edit joiner, next, size: 0)
    :end_of_message => push_one(edit joiner, Header { ..next, ends_message: true })
    :full => push_one(edit joiner, next, size: 65_535 - chain_size)
  }
}

// Opens three chains in each of 200 joiners, and ends those of `flows`. The joiners are then left
// idle, since more traffic would reuse a slot, and hide a batch that had been left in it.
fn keep_idle_joiners(flows: [u32], ending: Ending) -> Size {
  joiners = List.filled_by(200, _ => {
    var joiner = Joiner.new(max_flows: 3)
    joiner.push(padded_batch([1, 2, 3]), start, (edit _) => {})
    for flow in flows { end_chain(edit joiner, flow, ending) }
    joiner
  })

  joiners.size
}

test "12 MB of batches are freed, however their chains end" {
  ending = each(Ending.all)
  expect tasks.isolated(limits: little_memory, () => keep_idle_joiners([1, 2, 3], ending)) == 200
}

test "the same batches don't fit while one chain still refers to each" {
  sim.allow_panics(1)
  expect tasks.isolated(
    limits: little_memory,
    () => keep_idle_joiners([1, 2], :gap),
  ) fails tasks.StopReport { reason: :memory, .. }
}

test "100,000 flows pass through 4 MB, since the table reuses its slots" {
  open = tasks.isolated(limits: little_memory, () => {
    var joiner = Joiner.new(max_flows: 3)
    for flow in 0..100_000 {
      push_one(edit joiner, Header { flow: u32(flow), position: 0 })
    }

    joiner.open_flow_count()
  })

  expect open == 3
}

fn one_byte_packets(flow: u32, count: Size) -> Batch {
  batch_by(count, position => packet_of(flow, u32(position), "a"))
}

// Passes a chain through each of a joiner's slots in turn. A repeated packet ends the chain, and
// stays in its slot, so that the next chain needs another.
fn pass_through_each_slot(slot_count: Size, packet_count: Size) -> Size {
  var joiner = Joiner.new(max_flows: slot_count)
  for flow in 0..slot_count {
    joiner.push(one_byte_packets(u32(flow), packet_count), start, (edit _) => {})
    push_one(edit joiner, Header { flow: u32(flow), position: 0 })
  }

  joiner.open_flow_count()
}

test "64 chains of 10,000 tiny packets pass through 4 MB, one after another" {
  expect tasks.isolated(limits: little_memory, () => pass_through_each_slot(64, 10_000)) == 64
}

test "idle joiners stay small, however long their chains were and however they ended" {
  (packet_count, ending) = (each(2000, 60_000), each(Ending.all))
  joiner_count = 240_000 / packet_count
  kept = tasks.isolated(limits: little_memory, () => {
    batch = one_byte_packets(1, packet_count)
    joiners = List.filled_by(joiner_count, _ => {
      var joiner = Joiner.new(max_flows: 1)
      joiner.push(batch, start, (edit _) => {})
      end_chain(edit joiner, 1, ending, chain_size: packet_count)
      joiner
    })

    joiners.size
  })

  expect kept == joiner_count
}

fn roomy_queue() -> SendQueue { SendQueue.new(1500, capacity: Int.max_value()) }

test "60 MB of chains wait in a send queue in 4 MB, since it copies no payload" {
  waiting = tasks.isolated(limits: little_memory, () => {
    var queue = roomy_queue()
    chain = chains_in(batch_of_two_large_packets())[0]
    for _ in 0..1000 { queue.add(chain) }
    queue.waiting_bytes()
  })

  expect waiting == 1000 * (60_000 + 41 * 16)
}

// Gives each of 200 queues a chain of one piece that keeps 60 KB alive, and perhaps a small chain
// after it. The queues are left idle after one call.
fn keep_idle_queues(next_flow: u32?, takes_piece: Bool, is_urgent: Bool = false) -> Size {
  queues = List.filled_by(200, _ => {
    var queue = roomy_queue()
    chains = chains_in(padded_batch([1]))
    var small = copy chains.min_by(chain => chain.size) else panic("there are two")
    small.header.is_urgent = is_urgent
    queue.add(small)
    if next_flow is some(flow) { queue.add(chain_of(flow, "b")) }
    _ = queue.send(17, _ => takes_piece)
    queue
  })

  queues.size
}

test "a send queue lets go of a batch with its chain's last piece, whatever still waits" {
  next_flow: u32? = each(none, some(u32(1)), some(u32(2)))
  is_urgent = each(false, true)
  kept = tasks.isolated(limits: little_memory, () => keep_idle_queues(next_flow, true, is_urgent))
  expect kept == 200
}

test "the same batches don't fit while that piece is declined" {
  sim.allow_panics(1)
  expect tasks.isolated(
    limits: little_memory,
    () => keep_idle_queues(none, false),
  ) fails tasks.StopReport { reason: :memory, .. }
}

test "300,000 flows pass through a send queue that's never empty, in 1 MB" {
  waiting = tasks.isolated(limits: tasks.Limits { memory: 1 << 20 }, () => {
    var queue = roomy_queue(), chain = chain_of(0, "a")
    for flow in 0..300_000 {
      chain.header.flow = u32(flow)
      queue.add(chain)
      if flow >= 10 { _ = queue.send(17, _ => true) }
    }

    queue.waiting_flow_count()
  })

  expect waiting == 10
}

// Each flow has 2,000 chains go ahead of the others, and is left with one that starves.
test "flows that are still waiting don't keep the room that their backlogs once took" {
  waiting = tasks.isolated(limits: little_memory, () => {
    var queue = roomy_queue()
    for flow in 0..50 {
      early = chain_of(u32(flow), "a", priority: 1)
      for _ in 0..2000 { queue.add(early) }
      queue.add(chain_of(u32(flow), "b"))
      _ = queue.send(2000 * 17, _ => true)
    }

    queue.waiting_flow_count()
  })

  expect waiting == 50
}

test "send queues are small again once a crowd of flows has gone" {
  (left, is_urgent) = (each(0, 1), each(false, true))
  waiting = tasks.isolated(limits: little_memory, () => {
    queues = List.filled_by(50, _ => {
      var queue = roomy_queue(), chain = chain_of(0, "a")
      chain.header.is_urgent = is_urgent
      for flow in 0..2000 {
        chain.header.flow = u32(flow)
        queue.add(chain)
      }

      _ = queue.send((2000 - left) * 17, _ => true)
      queue
    })

    queues.sum(queue => queue.waiting_flow_count())
  })

  expect waiting == 50 * left
}
