// Each waiting flow's chains, in the order that they were added.

import ./fifo { Fifo, is_worth_shrinking }
import ./packet { Priority }
import ./unsent { Unsent }

// A flow is only here while it has a chain. Senders choose the flows, but can't predict a Map's
// hash.
internal type Backlogs {
  by_flow: Map<u32, Fifo<Unsent>> = Map(),
  // The most flows that there have been since the Map was last shrunk.
  peak: Size = 0,
}

internal fn Backlogs.new() -> Backlogs { Backlogs {} }

internal fn Backlogs.flow_count(self) -> Size { @by_flow.size }

// Puts a chain after its flow's others, and returns whether it's the only one.
internal fn Backlogs.add(edit self, take chain: Unsent) -> Bool {
  flow = chain.header.flow
  edit backlog = @by_flow.get_or_insert(flow, Fifo.new())
  is_new_flow = backlog.is_empty()
  backlog.push(chain)
  @peak = max(@peak, @by_flow.size)
  is_new_flow
}

// The chain that has a waiting flow's next piece.
internal fn Backlogs.first(self, flow: u32) -> read Unsent {
  @by_flow.get(flow)?.first() else panic("a flow that's waiting has a chain")
}

// Moves past a waiting flow's next piece, and returns the priority of the one after it, if any.
internal fn Backlogs.advance(edit self, flow: u32) -> Priority? {
  edit backlog = @by_flow.get(flow) else panic("a flow that's waiting has a backlog")
  edit chain = backlog.first() else panic("a backlog has a chain")
  if chain.is_at_last_piece() { _ = backlog.pop() } else { chain.advance() }
  if backlog.first() is some(next) { return next.header.priority }

  @by_flow.swap_remove(flow)
  if is_worth_shrinking(@by_flow.size, @peak) {
    @by_flow.shrink_to_fit()
    @peak = @by_flow.size
  }

  none
}
