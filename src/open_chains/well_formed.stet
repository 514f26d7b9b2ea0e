// What the table's methods rely on, and keep true. Each job describes its own fields apart, so that
// a change to one plainly leaves the others alone.

part of open_chains

internal spec fn OpenChains.is_well_formed(self) -> Bool {
  opaque

  @age_list().is_valid()
    and @runs().is_valid_for(@by_age)
    and finds_just(@by_flow, @flows())
    and @free_list().is_valid_for(@flows())
    and lists_each_flow_once(@by_age, @flows())
    and @count == @flows().count(flow => flow is not none)
    and every slot in @slots {
      if slot.is_open() { slot.chain.is_unedited() }
    }
}

spec fn lists_each_flow_once(order: [Int], flows: [u32?]) -> Bool {
  every at, flow in flows {
    order.has(at) == (flow is not none) and (flow is none or every i in 0..at { flows[i] != flow })
  }
}

// Each slot's flow, or none if it's free.
spec fn OpenChains.flows(self) -> [u32?] { @slots.map(slot => slot.flow()) }

spec fn Slot.flow(self) -> u32? {
  if @is_open() { @chain.flow() } else { none }
}

spec fn OpenChains.has_chains_of(self, other: OpenChains) -> Bool {
  @slots.size == other.slots.size
    and every at, slot in @slots { identical(slot.chain, other.slots[at].chain) }
}

// The tables only differ in one slot's chain.
spec fn OpenChains.differs_only_in_chain(self, other: OpenChains, at: Int) -> Bool {
  0 <= at < other.slots.size
    and @slots.size == other.slots.size
    and identical(self, OpenChains { ..other, slots: @slots })
    and identical(@slots[at], Slot { ..other.slots[at], chain: @slots[at].chain })
    and every i, slot in @slots { i == at or identical(slot, other.slots[i]) }
}

// The lists treat a slot as free, but its chain hasn't been cleared yet.
spec fn OpenChains.is_detached_from(self, before: OpenChains, at: Int) -> Bool {
  opaque

  0 <= at < before.slots.size
    and @has_chains_of(before)
    and @age_list().is_valid()
    and @runs().is_valid_for(@by_age)
    and @runs().deadlines == before.runs().deadlines
    and finds_just(@by_flow, before.flows().with_item_at(at, none))
    and @free_list().is_valid_for(before.flows().with_item_at(at, none))
}

proof fn open_slot_is_held(open: OpenChains, at: Int) {
  require open.is_well_formed(), open.is_open(at)

  claim 0 <= at < open.slots.size
    and open.slots[at].is_open()
    and open.slots[at].chain.is_unedited()
  claim identical(open.held()[open.place(at)], held_in(open.slots, at))
}

proof fn held_is_open_slots(open: OpenChains) {
  require open.is_well_formed()

  claim every at, slot in open.slots {
    if slot.is_open() {
      open.is_open(at) and identical(open.held()[open.place(at)], held_in(open.slots, at))
    }
  }

  claim every place, held in open.held() {
    at = open.by_age[place]
    0 <= at < open.slots.size
      and open.slots[at].is_open()
      and identical(held, held_in(open.slots, at))
  }
}

internal proof fn held_chains_are_sound(open: OpenChains) {
  require open.is_well_formed()

  claim open.count == open.held().size and ledger.has_one_chain_per_flow(open.held())
  claim every held in open.held() { held.chain.is_unedited() }

  held_is_open_slots(open)
  prove every place, held in open.held() { open.flows()[open.by_age[place]] == held.chain.flow() }
}

proof fn lists_ignore_chain(before: OpenChains, after: OpenChains, at: Int) {
  require after.differs_only_in_chain(before, at)

  claim after.age_list() == before.age_list() and after.free_list() == before.free_list()
  claim after.runs() == before.runs()
  claim after.flows() == before.flows().with_item_at(at, after.slots[at].flow())
}

proof fn chain_can_grow(before: OpenChains, after: OpenChains, at: Int) {
  require before.is_well_formed(), before.is_open(at), after.differs_only_in_chain(before, at)
  require after.slots[at].flow() == before.slots[at].flow(), after.slots[at].chain.is_unedited()

  claim after.is_well_formed() and after.changes_one_chain_of(before, at)

  lists_ignore_chain(before, after, at)
  prove after.flows() == before.flows()
}

proof fn well_formed_after_add(before: OpenChains, after: OpenChains, at: Int) {
  spec added = after.slots[at]
  spec flow = added.chain.flow()
  spec flows = before.flows().with_item_at(at, flow)

  require before.is_well_formed(), at == before.first_free, 0 <= at < before.slots.size
  require after.slots.size == before.slots.size, added.is_open(), added.chain.is_unedited()
  require every held in before.held() { held.chain.flow() != flow }
  require every i, slot in after.slots { i == at or identical(slot.chain, before.slots[i].chain) }
  require after.age_list().is_valid(), after.by_age == before.by_age + [at]
  require after.runs().is_valid_for(after.by_age)
  require after.runs().deadlines == before.runs().deadlines.with_item_at(at, added.deadline)
  require finds_just(after.by_flow, flows), after.free_list().is_valid_for(flows)

  claim after.is_well_formed() and after.place(at) == before.by_age.size
  claim identical(after.held(), before.held() + [held_in(after.slots, at)])

  first_free_is_free(before)
  prove not before.flows().has(flow) by { held_is_open_slots(before) }
  prove after.flows() == flows
  prove every i in 0..after.slots.size {
    i == at or identical(held_in(after.slots, i), held_in(before.slots, i))
  }
}

proof fn well_formed_after_close(
  before: OpenChains,
  detached: OpenChains,
  after: OpenChains,
  at: Int,
) {
  require before.is_well_formed(), before.is_open(at), detached.is_detached_from(before, at)
  require detached.by_age == before.by_age.without(before.place(at))
  require after.differs_only_in_chain(detached, at), not after.slots[at].is_open()

  claim after.is_well_formed()
  claim identical(after.held(), before.held().without(before.place(at)))

  open_slot_is_held(before, at)
  lists_ignore_chain(detached, after, at)
  prove detached.flows() == before.flows()
  flow_can_close(before.by_age, before.flows(), before.place(at))
  prove every i in 0..after.slots.size {
    i == at or identical(held_in(after.slots, i), held_in(before.slots, i))
  }
}

proof fn flow_can_close(order: [Int], flows: [u32?], place: Int) {
  require lists_each_flow_once(order, flows), slot_lists.has_no_repeats(order)
  require 0 <= place < order.size, 0 <= order[place] < flows.size

  claim lists_each_flow_once(order.without(place), flows.with_item_at(order[place], none))
}
