// Decides which flow sends next. Each priority has a line of flows, which take turns.

import ./fifo { Fifo }
import ./packet { Priority }
import ./splitter { LinkSize }

const priority_count = 64

type Line {
  flows: Fifo<u32> = Fifo.new(),
  // What the front flow has sent in its turn. Each line keeps its own, so that a turn goes on
  // after a higher priority has interrupted it.
  sent_in_turn: Int = 0,
} where sent_in_turn >= 0

internal type Lines {
  turn_size: LinkSize,
  lines: List<Line>,
  // Has a priority's bit set if its line has any flows.
  occupied: u64 = 0,
} where lines.size == priority_count

internal fn Lines.new(turn_size: LinkSize) -> Lines {
  Lines { turn_size, lines: List.filled(priority_count, Line {}) }
}

// The flow that sends next, if any is waiting.
internal fn Lines.front(self) -> u32? { @lines[try @highest()].flows.first() }

// Puts a flow that's in no line at the back of one.
internal fn Lines.join(edit self, flow: u32, priority: Priority) {
  @lines[priority].flows.push(flow)
  @occupied |= bit_of(priority)
}

// Counts a piece that the front flow has sent. `next` is the priority of that flow's next piece, if
// it has one.
internal fn Lines.count_piece(edit self, size: Size, next: Priority?) {
  priority = @highest() else panic("a flow that sends is in a line")
  edit line = @lines[priority]
  if next == priority and size < @turn_size - line.sent_in_turn {
    line.sent_in_turn += size
    return
  }

  flow = line.flows.pop() else panic("an occupied line has a flow")
  line.sent_in_turn = 0
  if line.flows.is_empty() { @occupied &= ~bit_of(priority) }
  if next is some(next_priority) { @join(flow, next_priority) }
}

fn Lines.highest(self) -> Priority? {
  if @occupied == 0 { none } else { Priority(63 - @occupied.leading_zeros()) }
}

fn bit_of(priority: Priority) -> u64 { u64(1) << priority }
