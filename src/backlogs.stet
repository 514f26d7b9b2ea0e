// Each waiting flow's chains, in the order that they were added.

import ./cuts { Cut, are_all_urgent, line_for, starts_urgent, total_size }
import ./fifo { Fifo, is_worth_shrinking }
import ./packet { Priority }
import ./unsent { Unsent }

type Backlog {
  chains: Fifo<Unsent> = Fifo.new(),
  // The urgent chains at the front are ready to go. Any others are held back by an ordinary chain,
  // since a flow's pieces have to stay in order.
  ready_count: Size = 0,
}
  claim @ready_count <= @chains.list().size
  claim every i in 0..@ready_count { @chains.list()[i].header.is_urgent }
  claim @ready_count == @chains.list().size or not @chains.list()[@ready_count].header.is_urgent

spec fn Backlog.list(self) -> [Unsent] { @chains.list() }

// Where a flow has to stand next, once a chain has been added for it or a piece has been taken.
internal type Standing =
  // In the line for its next piece, which is ordinary and has this priority.
  | in_line(Priority)
  // Ahead of the lines, once for each of its ready urgent chains, of which it now has this many.
  | ahead(Size)
  // It has nothing left, or the chain that was added has to wait behind its others.
  | nowhere_new

internal fn Standing.line(self) -> Priority? {
  if self is :in_line(priority) { priority } else { none }
}

internal fn Standing.ready_count(self) -> Size {
  if self is :ahead(count) { count } else { 0 }
}

// A flow is only here while it has a chain. Senders choose the flows, but can't predict a Map's
// hash.
internal type Backlogs {
  by_flow: Map<u32, Backlog> = Map(),
  // The most flows that there have been since the Map was last shrunk.
  peak: Size = 0,
}
  claim every flow, backlog in @by_flow {
    not backlog.list().is_empty() and every chain in backlog.list() { chain.header.flow == flow }
  }

spec fn unsent_cuts(chains: [Unsent]) -> [Cut] {
  opaque

  claim result.is_empty() == chains.is_empty()

  chains.flat_map(chain => chain.cuts())
}

spec fn size_of(chains: [Unsent]) -> Int {
  opaque

  claim result >= 0 and (result == 0) == chains.is_empty()

  total_size(unsent_cuts(chains))
}

// A flow's pieces, in the order that they'll go.
internal spec fn Backlogs.cuts(self, flow: u32) -> [Cut] {
  opaque

  claim every cut in result { cut.header.flow == flow }

  if @by_flow.get(flow) is some(backlog) { unsent_cuts(backlog.list()) } else { [] }
}

internal spec fn Backlogs.ready_count(self, flow: u32) -> Int {
  opaque

  claim result >= 0 and (result > 0) == starts_urgent(@cuts(flow))

  backlog = @by_flow.get(flow) else return 0
  proof first_chain_comes_first(backlog.list())
  backlog.ready_count
}

// The size of every flow's pieces together.
internal spec fn Backlogs.size(self) -> Int {
  opaque

  claim result >= 0

  @by_flow.values().sum(backlog => size_of(backlog.list()))
}

internal fn Backlogs.new() -> Backlogs {
  claim result.size() == 0 and result.flow_count() == 0
  claim every flow: u32 { result.cuts(flow).is_empty() }

  Backlogs {}
}

internal fn Backlogs.flow_count(self) -> Size { @by_flow.size }

// Puts a chain after its flow's others.
internal fn Backlogs.add(edit self, take chain: Unsent) -> Standing {
  spec added = old chain
  spec earlier = (old self).cuts(added.header.flow)
  spec is_ready = added.header.is_urgent and are_all_urgent(earlier)

  claim result.line() == if earlier.is_empty() { line_for(added.cuts().first()) } else { none }
  claim (result is :ahead(_)) == is_ready
  claim if is_ready { result.ready_count() == @ready_count(added.header.flow) }
  claim @flow_count() == (old self).flow_count() + Int(earlier.is_empty())
  claim every any_flow: u32 {
    @ready_count(any_flow)
      == (old self).ready_count(any_flow) + Int(is_ready and any_flow == added.header.flow)
  }

  claim @size() == (old self).size() + total_size(added.cuts())
  claim @cuts(added.header.flow) == (old self).cuts(added.header.flow) + added.cuts()
  claim every other: u32 {
    other == added.header.flow or @cuts(other) == (old self).cuts(other)
  }

  flow = chain.header.flow
  edit backlog = @by_flow.get_or_insert(flow, Backlog {})
  proof last_chain_comes_last(backlog.list(), chain)
  standing = backlog.push(chain)
  @peak = max(@peak, @by_flow.size)
  standing
}

// The chain that has a waiting flow's next piece.
internal fn Backlogs.first(self, flow: u32) -> read Unsent {
  proved require not @cuts(flow).is_empty()

  claim result.cuts()[0] == @cuts(flow)[0] and result.header.flow == flow
  claim @cuts(flow)[0].size() <= @size()

  proof first_chain_comes_first(@by_flow[flow].list())
  @by_flow.get(flow)?.chains.first() else panic("a flow that's waiting has a chain")
}

// Moves past a waiting flow's next piece.
internal fn Backlogs.advance(edit self, flow: u32) -> Standing {
  proved require not @cuts(flow).is_empty()

  claim never panics
  claim result.line() == line_for(@cuts(flow).first())
  claim result.ready_count() == @ready_count(flow)
  claim if (old self).ready_count(flow) > 0 {
    @ready_count(flow)
      == (old self).ready_count(flow) - Int((old self).first(flow).cuts().size == 1)
  }

  claim every other: u32 {
    other == flow or @ready_count(other) == (old self).ready_count(other)
  }

  claim @flow_count() == (old self).flow_count() - Int(@cuts(flow).is_empty())
  claim @size() == (old self).size() - (old self).cuts(flow)[0].size()
  claim @cuts(flow) == (old self).cuts(flow)[1..]
  claim every other: u32 { other == flow or @cuts(other) == (old self).cuts(other) }

  edit backlog = @by_flow.get(flow) else panic("a flow that's waiting has a backlog")
  backlog.advance()
  if backlog.chains.first()?.header is some(header) {
    return if header.is_urgent { :ahead(backlog.ready_count) } else { :in_line(header.priority) }
  }

  @by_flow.swap_remove(flow)
  if is_worth_shrinking(@by_flow.size, @peak) {
    @by_flow.shrink_to_fit()
    @peak = @by_flow.size
  }

  :nowhere_new
}

fn Backlog.push(edit self, take chain: Unsent) -> Standing {
  spec added = old chain.header
  spec is_ready = added.is_urgent and are_all_urgent(unsent_cuts((old self).list()))

  claim identical(@list(), (old self).list() + [old chain])
  claim @ready_count == old @ready_count + Int(is_ready)
  claim result
    == if is_ready {
      :ahead(@ready_count)
    } else if (old self).list().is_empty() {
      :in_line(added.priority)
    } else {
      :nowhere_new
    }

  proof pieces_are_as_urgent_as_chains(@list())
  header = chain.header
  earlier_count = @chains.size()
  @chains.push(chain)
  if header.is_urgent and @ready_count == earlier_count {
    @ready_count = @chains.size()
    return :ahead(@ready_count)
  }

  if earlier_count == 0 { :in_line(header.priority) } else { :nowhere_new }
}

fn Backlog.advance(edit self) {
  spec before = (old self).list()

  proved require not @list().is_empty()

  claim never panics
  claim if old @ready_count > 0 {
    @ready_count == old @ready_count - Int(before[0].cuts().size == 1)
  }

  claim unsent_cuts(@list()) == unsent_cuts(before)[1..]
  claim size_of(@list()) == size_of(before) - unsent_cuts(before)[0].size()
  claim every flow: u32 {
    if before.all(chain => chain.header.flow == flow) {
      @list().all(chain => chain.header.flow == flow)
    }
  }

  proof first_chain_comes_first(before)
  edit chain = @chains.first() else panic("a backlog has a chain")
  if chain.is_at_last_piece() { @pop() } else { chain.advance() }
  proof if not @list().is_empty() { first_chain_comes_first(@list()) }
  prove unsent_cuts(@list()) == unsent_cuts(before)[1..]
}

fn Backlog.pop(edit self) {
  proved require not @list().is_empty()

  claim identical(@list(), (old self).list()[1..])
  claim if old @ready_count > 0 { @ready_count == old @ready_count - 1 }

  _ = @chains.pop()
  if @ready_count > 0 {
    @ready_count -= 1
    return
  }

  // A chain only becomes ready once, so this costs one step for each.
  while @chains.get(@ready_count) is some(chain) and chain.header.is_urgent {
    invariant @ready_count <= @chains.list().size
    invariant every i in 0..@ready_count { @chains.list()[i].header.is_urgent }
    decreases @chains.list().size - @ready_count

    @ready_count += 1
  }
}

proof fn first_chain_comes_first(chains: [Unsent]) {
  require not chains.is_empty()

  claim unsent_cuts(chains) == chains[0].cuts() + unsent_cuts(chains[1..])
}

proof fn last_chain_comes_last(chains: [Unsent], last: Unsent) {
  claim unsent_cuts(chains + [last]) == unsent_cuts(chains) + last.cuts()
  claim size_of(chains + [last]) == size_of(chains) + total_size(last.cuts())
}

proof fn pieces_are_as_urgent_as_chains(chains: [Unsent]) {
  claim are_all_urgent(unsent_cuts(chains)) == chains.all(chain => chain.header.is_urgent)

  if not chains.is_empty() {
    first_chain_comes_first(chains)
    pieces_are_as_urgent_as_chains(chains[1..])
  }
}
