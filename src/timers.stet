// Which deadline each flow's chain should have, and a lemma for each change to the chains.

part of ledger

internal spec fn Ledger.deadline_of(self, flow: u32) -> MonotonicTime? {
  opaque

  @held.first_where(each => each.chain.header.flow == flow)?.deadline
}

internal spec fn Ledger.delivery_count(self, flow: u32) -> Int {
  opaque

  @delivered.count(chain => chain.header.flow == flow)
}

// The deadline that a flow's chain had before, unless it has been delivered since.
spec fn Ledger.kept_deadline(self, before: Ledger, flow: u32) -> MonotonicTime? {
  if @delivery_count(flow) == before.delivery_count(flow) { before.deadline_of(flow) } else { none }
}

// No deadline has moved since `before`, and no chain has started.
internal spec fn Ledger.keeps_timers_of(self, before: Ledger) -> Bool {
  every flow: u32 {
    @delivery_count(flow) >= before.delivery_count(flow)
      and @deadline_of(flow) == @kept_deadline(before, flow)
  }
}

// No deadline has moved since `before`, and each chain that has started since is due at `fresh`.
internal spec fn Ledger.adds_timers_to(self, before: Ledger, fresh: MonotonicTime) -> Bool {
  every flow: u32 {
    @delivery_count(flow) >= before.delivery_count(flow)
      and (@deadline_of(flow) else fresh) == (@kept_deadline(before, flow) else fresh)
  }
}

proof fn deadline_is_found(ledger: Ledger, flow: u32) {
  require has_one_chain_per_flow(ledger.held)

  claim every each in ledger.held {
    if each.chain.header.flow == flow { ledger.deadline_of(flow) == each.deadline }
  }
}

internal proof fn closing_keeps_timers(before: Ledger, place: Int) {
  spec after = before.closed(place)

  require has_one_chain_per_flow(before.held), 0 <= place < before.held.size

  claim after.keeps_timers_of(before)
}

internal proof fn growing_keeps_timers(before: Ledger, after: Ledger) {
  require has_one_chain_per_flow(before.held)
  require identical(after.delivered, before.delivered), after.held.size == before.held.size
  require every place, each in after.held {
    each.deadline == before.held[place].deadline
      and each.chain.header.flow == before.held[place].chain.header.flow
  }

  claim after.keeps_timers_of(before)
}

internal proof fn lone_chain_keeps_timers(before: Ledger, chain: Chain) {
  require every each in before.held { each.chain.header.flow != chain.header.flow }

  claim Ledger { ..before, delivered: before.delivered + [chain] }.keeps_timers_of(before)
}

internal proof fn new_chain_adds_timer(before: Ledger, added: Held) {
  require every each in before.held { each.chain.header.flow != added.chain.header.flow }

  claim Ledger { ..before, held: before.held + [added] }.adds_timers_to(before, added.deadline)
}

internal proof fn no_timer_is_due(
  before: Ledger,
  after: Ledger,
  now: MonotonicTime,
  fresh: MonotonicTime,
) {
  require has_one_chain_per_flow(after.held), after.adds_timers_to(before, fresh)
  require fresh > now, every each in before.held { each.deadline > now }

  claim every each in after.held { each.deadline > now } by {
    deadline_is_found(after, each.chain.header.flow)
  }
}
