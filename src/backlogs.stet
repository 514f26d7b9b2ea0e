// Each waiting flow's chains, in the order that they were added.

import ./packet { Priority }
import ./unsent { Unsent }

// A flow is only here while it has a chain. Senders choose the flows, but can't predict a Map's
// hash.
internal type Backlogs { by_flow: Map<u32, Deque<Unsent>> = Map() }

internal fn Backlogs.new() -> Backlogs { Backlogs {} }

internal fn Backlogs.flow_count(self) -> Size { @by_flow.size }

// Puts a chain after its flow's others, and returns whether it's the only one.
internal fn Backlogs.add(edit self, take chain: Unsent) -> Bool {
  flow = chain.header.flow
  edit backlog = @by_flow.get_or_insert(flow, Deque())
  backlog.push_back(chain)
  backlog.size == 1
}

// The chain that has a waiting flow's next piece.
internal fn Backlogs.first(self, flow: u32) -> read Unsent {
  @by_flow.get(flow)?.first() else panic("a flow that's waiting has a chain")
}

// Moves past a waiting flow's next piece, and returns the priority of the one after it, if any.
internal fn Backlogs.advance(edit self, flow: u32) -> Priority? {
  edit backlog = @by_flow.get(flow) else panic("a flow that's waiting has a backlog")
  edit chain = backlog.first() else panic("a backlog has a chain")
  if chain.is_at_last_piece() { backlog.pop_front() } else { chain.advance() }
  if backlog.first() is some(next) { return next.header.priority }
  @by_flow.swap_remove(flow)
  none
}
