// Holds chains for one link, and gives out their pieces as the link has room.

import ./backlogs { Backlogs }
import ./chain { Chain }
import ./cuts { Cut, are_all_urgent, in_flow, line_for, starts_urgent, total_size }
import ./fifo { Fifo }
import ./lines { Lines }
import ./packet { Priority }
import ./splitter { LinkSize, Piece }
import ./unsent { Unsent, wire_size }

// The most bytes that may wait. Like every size here, it counts each piece's header.
pub type Capacity = Int where it >= 0

// A chain that's refused as `full` fits once enough has been sent. The other kind never will.
pub type Refusal = full | exceeds_capacity

pub Refusal is Shown {
  fn text(self) -> Text {
    match self {
      :full => "the send queue is full for now"
      :exceeds_capacity => "the chain alone exceeds the send queue's capacity"
    }
  }
}

pub type SendQueue {
  link_size: LinkSize,
  capacity: Capacity,
  bytes: Int = 0,
  backlogs: Backlogs = Backlogs.new(),
  // The flow of each ready urgent chain, oldest first. These go ahead of all the lines. The chains
  // stay in their backlogs, so none can pass its own flow's earlier pieces.
  urgent: Fifo<u32> = Fifo.new(),
  lines: Lines,
  sent: ProofOnly<List<Cut>> = proof_only([]),
}
  claim @bytes == @backlogs.size() and @bytes <= @capacity
  claim @lines.turn_size == @link_size
  claim every method { @link_size == old @link_size and @capacity == old @capacity }
  claim every method { @lines.follows((old self).lines) }
  claim every flow: u32 { @urgent.list().count_of(flow) == @backlogs.ready_count(flow) }
  // A flow whose next piece is ordinary stands once in that piece's line, and no flow stands in any
  // other.
  claim every priority: Priority {
    every flow: u32 {
      @lines.line(priority).count_of(flow)
        == Int(line_for(@backlogs.cuts(flow).first()) == priority)
    }
  }

pub fn SendQueue.new(link_size: LinkSize, capacity: Capacity) -> SendQueue {
  claim result.link_size == link_size and result.capacity == capacity
  claim result.taken().is_empty() and result.waiting_bytes() == 0
  claim every flow: u32 { result.waiting(flow).is_empty() }

  SendQueue { link_size, capacity, lines: Lines.new(turn_size: link_size) }
}

// For claims: the pieces that `offer` has taken so far, those of a flow that are still to come, all
// that a flow has ever had, and the one that's next.
pub spec fn SendQueue.taken(self) -> [Cut] { @sent }

pub spec fn SendQueue.waiting(self, flow: u32) -> [Cut] { @backlogs.cuts(flow) }

pub spec fn SendQueue.accepted(self, flow: u32) -> [Cut] {
  in_flow(@taken(), flow) + @waiting(flow)
}

pub spec fn SendQueue.next(self) -> Cut? { @waiting(try @next_flow()).first() }

pub spec fn SendQueue.has_sizes(self, link_size: Int, capacity: Int) -> Bool {
  @link_size == link_size and @capacity == capacity
}

// The size of all the pieces that haven't been taken.
pub fn SendQueue.waiting_bytes(self) -> Int {
  claim result == @backlogs.size() and 0 <= result <= @capacity

  @bytes
}

pub fn SendQueue.waiting_flow_count(self) -> Size { @backlogs.flow_count() }

// The least room in which `send` would offer a piece. It's none if nothing waits.
pub fn SendQueue.next_size(self) -> Size? {
  claim never panics
  claim result == @next()?.size()
  claim if result is some(size) { size <= @waiting_bytes() }
  claim if result is none {
    every flow: u32 { @waiting(flow).is_empty() }
  }

  @backlogs.first(try @next_flow()).next_size()
}

fn SendQueue.next_flow(self) -> u32? {
  claim result == if @urgent.list().is_empty() { @lines.front() } else { some(@urgent.list()[0]) }
  claim if result is some(flow) {
    not @waiting(flow).is_empty() and starts_urgent(@waiting(flow)) == not @urgent.list().is_empty()
  }

  @urgent.first() else @lines.front()
}

// Adds all of a chain's pieces, under its header as it now stands, or else fails and changes
// nothing. The queue shares the chain's batches, and the caller still has the chain either way.
pub fn SendQueue.add(edit self, chain: Chain) fails Refusal {
  spec pieces = chain.cuts(old @link_size)
  spec flow = chain.header.flow
  spec is_ready = chain.header.is_urgent and are_all_urgent((old self).waiting(flow))

  claim never panics
  claim succeeds == (old @bytes + total_size(pieces) <= @capacity)
  claim if fails Refusal(refusal) {
    (refusal == :exceeds_capacity) == (total_size(pieces) > @capacity)
  }

  claim if fails { identical(self, old self) }
  claim if succeeds {
    @waiting_bytes() == (old self).waiting_bytes() + total_size(pieces)
  }

  claim if succeeds { @waiting(flow) == (old self).waiting(flow) + pieces }
  claim every other: u32 {
    other == flow or @waiting(other) == (old self).waiting(other)
  }

  claim @taken() == (old self).taken()
  claim if succeeds {
    every any_flow: u32 {
      @accepted(any_flow) == (old self).accepted(any_flow) + in_flow(pieces, any_flow)
    }
  }

  // An urgent chain goes behind those that are ready, unless its own flow holds it back.
  claim if succeeds {
    @urgent.list() == (old self).urgent.list() + if is_ready { [flow] } else { [] }
  }

  size = wire_size(chain, @link_size)
  if size > @capacity { fail :exceeds_capacity }
  if size > @capacity - @bytes { fail :full }

  match @backlogs.add(Unsent.of(chain, @link_size)) {
    :in_line(priority) => @lines.join(chain.header.flow, priority)
    :ahead(_) => @urgent.push(chain.header.flow)  // Its other ready chains have their places.
    :nowhere_new => {}
  }

  @bytes += size
}

// Offers pieces one by one, and returns how many bytes were taken. `offer` returns true to take a
// piece, or false to leave it waiting. The call ends at a piece that's declined or doesn't fit in
// what's left of the room, or when nothing waits.
pub fn SendQueue.send(edit self, room: Int, offer: fn(Piece) -> Bool) -> Int {
  claim 0 <= result <= max(room, 0)
  claim total_size(@taken()) == total_size((old self).taken()) + result
  claim @waiting_bytes() == (old self).waiting_bytes() - result

  // Pieces only move from the front of what's waiting to the end of what's taken.
  claim every flow: u32 { @accepted(flow) == (old self).accepted(flow) }

  var taken = 0
  while @next_flow() is some(flow) {
    invariant 0 <= taken <= max(room, 0) and @bytes == old @bytes - taken
    invariant total_size(@taken()) == total_size((old self).taken()) + taken
    invariant every any_flow: u32 { @accepted(any_flow) == (old self).accepted(any_flow) }
    invariant @lines.follows((old self).lines)
    decreases @bytes

    chain = @backlogs.first(flow)
    size = chain.next_size()
    if size > room - taken or not offer(chain.next_piece()) { break }

    if @urgent.is_empty() { @take_ordinary(flow, size) } else { @take_urgent(flow, size) }
    taken += size
  }

  taken
}

fn SendQueue.take_ordinary(edit self, flow: u32, size: Size) {
  proved require @urgent.list().is_empty(), @lines.front() == flow
  proved require @backlogs.cuts(flow).first()?.size() == size

  spec priority = (old self).waiting(flow)[0].header.priority
  spec turn = (old self).lines.sent_in_turn(priority) + size
  spec next_priority = line_for((old self).waiting(flow).get(1))
  spec ends_turn = turn >= old @link_size or next_priority != priority

  // The piece counts toward its flow's turn, which ends as soon as it should.
  claim @lines.sent_in_turn(priority) == if ends_turn { 0 } else { turn }
  claim @lines.turns(priority)
    == (old self).lines.turns(priority) + if ends_turn { [flow] } else { [] }

  claim never panics
  claim @taken() == (old self).taken() + [(old self).waiting(flow)[0]]
  claim @bytes == old @bytes - size
  claim every any_flow: u32 { @accepted(any_flow) == (old self).accepted(any_flow) }

  @sent = proof_only(@sent + [@backlogs.cuts(flow)[0]])
  standing = @backlogs.advance(flow)
  @lines.count_piece(size, standing.line())
  @bytes -= size

  // No other urgent chain is ready, so those that this piece held back are now the oldest.
  for done in 0..standing.ready_count() {
    invariant every any_flow: u32 {
      @urgent.list().count_of(any_flow) == if any_flow == flow { done } else { 0 }
    }

    @urgent.push(flow)
  }
}

fn SendQueue.take_urgent(edit self, flow: u32, size: Size) {
  proved require @urgent.list().first() == flow
  proved require @backlogs.cuts(flow).first()?.size() == size

  spec ends_chain = (old self).backlogs.first(flow).cuts().size == 1
  spec next_priority = line_for((old self).waiting(flow).get(1))

  // A chain keeps its place until its last piece is taken.
  claim @urgent.list() == (old self).urgent.list()[Int(ends_chain)..]

  // The piece counts toward no turn, and an ordinary piece after it starts from the back.
  claim every at: Priority { @lines.sent_in_turn(at) == (old self).lines.sent_in_turn(at) }
  claim every at: Priority { @lines.turns(at) == (old self).lines.turns(at) }
  claim every at: Priority {
    @lines.line(at) == (old self).lines.line(at) + if next_priority == at { [flow] } else { [] }
  }

  claim never panics
  claim @taken() == (old self).taken() + [(old self).waiting(flow)[0]]
  claim @bytes == old @bytes - size
  claim every any_flow: u32 { @accepted(any_flow) == (old self).accepted(any_flow) }

  @sent = proof_only(@sent + [@backlogs.cuts(flow)[0]])
  if @backlogs.first(flow).is_at_last_piece() { _ = @urgent.pop() }
  if @backlogs.advance(flow) is :in_line(priority) { @lines.join(flow, priority) }
  @bytes -= size
}

// No ordinary piece goes while an urgent one could.
pub proof fn urgent_piece_is_next(queue: SendQueue, flow: u32) {
  claim if starts_urgent(queue.waiting(flow)) {
    queue.next() is some(next) and next.header.is_urgent
  }
}

pub proof fn lines_decide_if_nothing_is_urgent(queue: SendQueue) {
  require every flow: u32 { not starts_urgent(queue.waiting(flow)) }

  claim queue.next_flow() == queue.lines.front()
}

pub proof fn highest_priority_is_next(queue: SendQueue, flow: u32) {
  claim if queue.waiting(flow).first() is some(first) {
    queue.next() is some(next)
      and (next.header.is_urgent or next.header.priority >= first.header.priority)
  }

  if queue.waiting(flow).first() is some(first) and not first.header.is_urgent {
    // The flow's line isn't empty, so the highest line is at least as high.
    prove queue.lines.line(first.header.priority).count_of(flow) == 1
  }
}

// The lines after any call follow those before it, so that's true of any run of calls too.
pub proof fn following_carries_on(first: SendQueue, second: SendQueue, third: SendQueue) {
  require second.lines.follows(first.lines), third.lines.follows(second.lines)

  claim third.lines.follows(first.lines)
}

// Until a waiting flow has had its turn, no other flow gets two in its line.
pub proof fn no_flow_is_passed_twice(
  before: SendQueue,
  after: SendQueue,
  waiter: u32,
  priority: Priority,
) {
  spec turns_since = after.lines.turns(priority)[before.lines.turns(priority).size..]

  require after.lines.follows(before.lines)
  require line_for(before.waiting(waiter).first()) == priority
  require not turns_since.has(waiter)

  claim every other: u32 { turns_since.count_of(other) <= 1 }

  // The turns went to the front of the line as it stood, in which no flow is twice.
  spec line = before.lines.line(priority)
  prove line == turns_since + line[turns_since.size..]
}
