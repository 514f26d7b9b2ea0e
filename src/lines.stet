// Decides which flow sends next. Each priority has a line of flows, which take turns.

import ./fifo { Fifo }
import ./packet { Priority }
import ./splitter { LinkSize }

const priority_count = 64

type Line {
  flows: Fifo<u32> = Fifo.new(),
  // What the front flow has sent in its turn. Each line keeps its own, so that a turn goes on
  // after a higher priority has interrupted it.
  sent_in_turn: Int = 0,
  turns: ProofOnly<List<u32>> = proof_only([]),
} where sent_in_turn >= 0

internal type Lines {
  internal readonly turn_size: LinkSize,
  lines: List<Line>,
  // Has a priority's bit set if its line has any flows.
  occupied: u64 = 0,
} where lines.size == priority_count
  claim every priority: Priority {
    has_bit(@occupied, priority) == not @lines[priority].flows.list().is_empty()
  }

  // No turn has gone on past its size.
  claim every line in @lines { line.sent_in_turn < @turn_size }
  claim every line in @lines { line.sent_in_turn == 0 or not line.flows.list().is_empty() }

// The flows in a line, from front to back.
internal spec fn Lines.line(self, priority: Priority) -> [u32] { @lines[priority].flows.list() }

internal spec fn Lines.sent_in_turn(self, priority: Priority) -> Int {
  @lines[priority].sent_in_turn
}

// The flow of each turn that has ended in a line, oldest first.
internal spec fn Lines.turns(self, priority: Priority) -> [u32] { @lines[priority].turns }

// Whether each line's turns since `before` went to its flows in the order that they stood in, and
// the others still stand in that order, ahead of any that have joined.
internal spec fn Lines.follows(self, before: Lines) -> Bool {
  every priority: Priority {
    before.turns(priority).size <= @turns(priority).size
      and (before.turns(priority) + before.line(priority)).is_prefix_of(
        @turns(priority) + @line(priority)
      )
  }
}

internal fn Lines.new(turn_size: LinkSize) -> Lines {
  claim result.turn_size == turn_size
  claim every priority: Priority { result.line(priority).is_empty() }

  Lines { turn_size, lines: List.filled(priority_count, Line {}) }
}

// The flow that sends next, if any is waiting.
internal fn Lines.front(self) -> u32? {
  claim (result is none) == (@highest() is none)
  claim if @highest() is some(priority) { result == @line(priority)[0] }

  @lines[try @highest()].flows.first()
}

// Puts a flow that's in no line at the back of one.
internal fn Lines.join(edit self, flow: u32, priority: Priority) {
  claim @turn_size == old @turn_size
  claim every at: Priority {
    @line(at) == (old self).line(at) + if at == priority { [flow] } else { [] }
  }

  claim every at: Priority { @sent_in_turn(at) == (old self).sent_in_turn(at) }
  claim every at: Priority { @turns(at) == (old self).turns(at) }
  claim @follows(old self)

  @lines[priority].flows.push(flow)
  @occupied = with_bit(@occupied, priority, true)
}

// Counts a piece that the front flow has sent. `next` is the priority of that flow's next piece, if
// it has one.
internal fn Lines.count_piece(edit self, size: Size, next: Priority?) {
  proved require @highest() is not none

  spec top = (old self).highest() else 0
  spec sender = (old self).line(top)[0]
  spec sent = (old self).sent_in_turn(top) + size
  spec ends_turn = sent >= old @turn_size or next != top

  claim never panics
  claim @turn_size == old @turn_size
  claim @sent_in_turn(top) == if ends_turn { 0 } else { sent }
  claim every at: Priority {
    at == top or @sent_in_turn(at) == (old self).sent_in_turn(at)
  }

  claim every at: Priority {
    @line(at)
      == (old self).line(at)[Int(ends_turn and at == top)..]
        + if ends_turn and next == at { [sender] } else { [] }
  }

  claim @turns(top) == (old self).turns(top) + if ends_turn { [sender] } else { [] }
  claim every at: Priority { at == top or @turns(at) == (old self).turns(at) }
  claim @follows(old self)

  priority = @highest() else panic("a flow that sends is in a line")
  edit line = @lines[priority]
  if next == priority and size < @turn_size - line.sent_in_turn {
    line.sent_in_turn += size
    return
  }

  flow = line.flows.pop() else panic("an occupied line has a flow")
  line.sent_in_turn = 0
  line.turns = proof_only(line.turns + [flow])
  if line.flows.is_empty() { @occupied = with_bit(@occupied, priority, false) }
  if next is some(next_priority) { @join(flow, next_priority) }
}

// The highest priority whose line has any flows.
internal fn Lines.highest(self) -> Priority? {
  claim if result is some(top) { not @line(top).is_empty() }
  claim every priority: Priority {
    @line(priority).is_empty() or (result is some(top) and priority <= top)
  }

  highest_bit(@occupied)
}

spec fn has_bit(bits: u64, at: Priority) -> Bool {
  opaque

  (bits >> at) & 1 == 1
}

fn with_bit(bits: u64, at: Priority, is_set: Bool) -> u64 {
  claim has_bit(result, at) == is_set
  claim every other: Priority {
    other == at or has_bit(result, other) == has_bit(bits, other)
  }

  if is_set { bits | (u64(1) << at) } else { bits & ~(u64(1) << at) }
}

fn highest_bit(bits: u64) -> Priority? {
  claim if result is some(top) { has_bit(bits, top) }
  claim every at: Priority { not has_bit(bits, at) or (result is some(top) and at <= top) }

  if bits == 0 { none } else { Priority(63 - bits.leading_zeros()) }
}
