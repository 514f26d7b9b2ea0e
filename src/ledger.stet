// The joiner's chains as plain lists, with a lemma for each thing that it does to them. Only claims
// use this.

part timers

import ./chain { Chain, seen_in_chains }
import ./receiver { Seen }

internal spec data Held { chain: Chain, deadline: MonotonicTime }

internal spec fn chains_of(held: [Held]) -> [Chain] { held.map(each => each.chain) }

internal spec fn due_chains(held: [Held], now: MonotonicTime) -> [Chain] {
  opaque

  claim every chain in result {
    any each in held { identical(chain, each.chain) }
  }

  chains_of(held.filter(each => each.deadline <= now))
}

internal spec fn not_due(held: [Held], now: MonotonicTime) -> [Held] {
  opaque

  claim every each in result { each.deadline > now }
  claim every each in result {
    any other in held { identical(each, other) }
  }

  held.filter(each => each.deadline > now)
}

proof fn next_is_due_or_not(held: [Held], place: Int, now: MonotonicTime) {
  spec next = held[place]
  spec before = held[..place]
  spec after = held[..place + 1]

  require 0 <= place < held.size

  claim if next.deadline <= now {
    identical(due_chains(after, now), due_chains(before, now) + [next.chain])
      and identical(not_due(after, now), not_due(before, now))
  } else {
    identical(due_chains(after, now), due_chains(before, now))
      and identical(not_due(after, now), not_due(before, now) + [next])
  }
}

// Delivering the due chains would leave two joiners with the same held and delivered ones.
internal spec fn are_same_once_expired(
  held: [Held],
  delivered: [Chain],
  other_held: [Held],
  other_delivered: [Chain],
  now: MonotonicTime,
) -> Bool {
  identical(not_due(held, now), not_due(other_held, now))
    and identical(delivered + due_chains(held, now), other_delivered + due_chains(other_held, now))
}

internal proof fn none_is_due(held: [Held], now: MonotonicTime) {
  require every each in held { each.deadline > now }

  claim due_chains(held, now).is_empty() and identical(not_due(held, now), held)
}

internal proof fn oldest_due_comes_first(held: [Held], place: Int, now: MonotonicTime) {
  spec rest = held.without(place)

  require 0 <= place < held.size, held[place].deadline <= now
  require every i in 0..place { held[i].deadline > now }

  claim identical(due_chains(held, now), [held[place].chain] + due_chains(rest, now))
  claim identical(not_due(held, now), not_due(rest, now))

  (front, back) = (held[..place], held[place + 1..])
  prove identical(held, front + [held[place]] + back) and identical(rest, front + back)
  none_is_due(front, now)
}

// Every packet that a joiner has taken in is in one of these chains.
internal spec data Ledger { delivered: List<Chain>, held: List<Held> }

internal spec fn has_one_chain_per_flow(held: [Held]) -> Bool {
  every j in 0..held.size {
    held[j].chain.header.flow == held[j].chain.flow()
      and every i in 0..j { held[i].chain.flow() != held[j].chain.flow() }
  }
}

// What the receiver of a flow would have seen, if every held chain were delivered now.
internal spec fn Ledger.taken(self, flow: u32) -> [Seen] {
  opaque

  seen_in_chains(@delivered, flow) + seen_in_chains(chains_of(@held), flow)
}

// Whether these were the first chains to be delivered.
internal spec fn Ledger.has_delivered(self, first: [Chain]) -> Bool {
  first.size <= @delivered.size and identical(@delivered[..first.size], first)
}

internal spec fn Ledger.closed(self, place: Int) -> Ledger {
  require 0 <= place < @held.size

  Ledger { delivered: @delivered + [@held[place].chain], held: @held.without(place) }
}

// Of the first `end` held chains, those that are due have been delivered.
internal spec fn Ledger.expired(self, now: MonotonicTime, end: Int) -> Ledger {
  require 0 <= end <= @held.size

  Ledger {
    delivered: @delivered + due_chains(@held[..end], now),
    held: not_due(@held[..end], now) + @held[end..],
  }
}

proof fn seen_in_two_runs(front: [Chain], back: [Chain], flow: u32) {
  claim seen_in_chains(front + back, flow)
    == seen_in_chains(front, flow) + seen_in_chains(back, flow)
}

proof fn other_flows_are_unseen(chains: [Chain], flow: u32) {
  require every chain in chains { chain.header.flow != flow }

  claim seen_in_chains(chains, flow).is_empty()
}

// Since a flow has just one held chain, it doesn't matter where in the list that is.
proof fn held_chain_can_move(held: [Held], place: Int, flow: u32) {
  spec all = seen_in_chains(chains_of(held), flow)
  spec others = seen_in_chains(chains_of(held.without(place)), flow)
  spec own = held[place].chain.seen(flow)

  require has_one_chain_per_flow(held), 0 <= place < held.size

  claim if held[place].chain.flow() == flow {
    all == own and others.is_empty()
  } else {
    all == others and own.is_empty()
  }

  (front, back) = (chains_of(held[..place]), chains_of(held[place + 1..]))
  prove identical(chains_of(held), front + [held[place].chain] + back)
  prove identical(chains_of(held.without(place)), front + back)
  seen_in_two_runs(front, back, flow)
  seen_in_two_runs(front, [held[place].chain], flow)
  seen_in_two_runs(front + [held[place].chain], back, flow)
  if held[place].chain.flow() == flow {
    other_flows_are_unseen(front, flow)
    other_flows_are_unseen(back, flow)
  }
}

internal proof fn closing_keeps_bytes(before: Ledger, place: Int) {
  require has_one_chain_per_flow(before.held), 0 <= place < before.held.size

  claim has_one_chain_per_flow(before.closed(place).held)
  claim every flow: u32 { before.closed(place).taken(flow) == before.taken(flow) } by {
    held_chain_can_move(before.held, place, flow)
    seen_in_two_runs(before.delivered, [before.held[place].chain], flow)
  }
}

// A chain for a flow that had none was either held or delivered.
internal proof fn new_chain_comes_last(before: Ledger, after: Ledger, chain: Chain) {
  require every held in before.held { held.chain.header.flow != chain.header.flow }
  require (identical(after.delivered, before.delivered + [chain])
      and identical(after.held, before.held))
    or (identical(after.delivered, before.delivered)
      and identical(chains_of(after.held), chains_of(before.held) + [chain]))

  claim every flow: u32 { after.taken(flow) == before.taken(flow) + chain.seen(flow) } by {
    seen_in_two_runs(before.delivered, [chain], flow)
    if chain.header.flow == flow { other_flows_are_unseen(chains_of(before.held), flow) }
  }
}

// One held chain changed. Its bytes are the last of its flow, before and after.
internal proof fn held_chain_comes_last(before: Ledger, after: Ledger, place: Int) {
  spec others = Ledger { ..before, held: before.held.without(place) }

  require has_one_chain_per_flow(before.held), has_one_chain_per_flow(after.held)
  require 0 <= place < before.held.size, after.held.size == before.held.size
  require identical(after.delivered, before.delivered)
  require identical(after.held, before.held.with_item_at(place, after.held[place]))

  claim every flow: u32 {
    before.taken(flow) == others.taken(flow) + before.held[place].chain.seen(flow)
      and after.taken(flow) == others.taken(flow) + after.held[place].chain.seen(flow)
  } by {
    held_chain_can_move(before.held, place, flow)
    held_chain_can_move(after.held, place, flow)
  }
}

// Expiring is closing one chain after another.
internal proof fn expiring_keeps_bytes_and_timers(before: Ledger, now: MonotonicTime, end: Int) {
  spec after = before.expired(now, end)

  require has_one_chain_per_flow(before.held), 0 <= end <= before.held.size
  decreases end

  claim has_one_chain_per_flow(after.held)
  claim after.keeps_timers_of(before)
  claim every flow: u32 { after.taken(flow) == before.taken(flow) }

  if end == 0 {
    prove identical(after, before)
    return
  }

  earlier = before.expired(now, end - 1)
  place = not_due(before.held[..end - 1], now).size
  expiring_keeps_bytes_and_timers(before, now, end - 1)
  next_is_due_or_not(before.held, end - 1, now)
  if before.held[end - 1].deadline <= now {
    prove identical(after, earlier.closed(place))
    closing_keeps_bytes(earlier, place)
    closing_keeps_timers(earlier, place)
  }
}
