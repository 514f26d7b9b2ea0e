// What the table's methods rely on, and keep true. The list by age and the hash table are described
// apart, so that a change to one plainly leaves the other alone.

part of open_chains

internal spec fn OpenChains.is_well_formed(self) -> Bool {
  opaque

  @age_list().is_valid()
    and @hash_table().is_valid_for(@flows())
    and lists_each_flow_once(@by_age, @flows())
    and @count == @flows().count(flow => flow is not none)
    and every slot in @slots {
      if slot.is_open() { slot.chain.is_unedited() }
    }
}

spec fn lists_each_flow_once(order: [Int], flows: [u32?]) -> Bool {
  every at, flow in flows {
    order.has(at) == (flow is not none) and (flow is none or every i in 0..at { flows[i] != flow })
  }
}

// Each slot's flow, or none if it's free.
spec fn OpenChains.flows(self) -> [u32?] { @slots.map(slot => slot.flow()) }

spec fn Slot.flow(self) -> u32? {
  if @is_open() { @chain.flow() } else { none }
}

spec fn OpenChains.has_chains_of(self, other: OpenChains) -> Bool {
  @slots.size == other.slots.size
    and every at, slot in @slots { identical(slot.chain, other.slots[at].chain) }
}

spec data AgeList {
  order: List<Int>,
  count: Int,
  oldest: Int,
  newest: Int,
  older: List<Int>,
  newer: List<Int>,
  deadlines: List<MonotonicTime>,
  is_in_order: Bool,
}

spec fn OpenChains.age_list(self) -> AgeList {
  AgeList {
    order: @by_age,
    count: @count,
    oldest: @oldest,
    newest: @newest,
    older: @slots.map(slot => slot.older),
    newer: @slots.map(slot => slot.newer),
    deadlines: @slots.map(slot => slot.deadline),
    is_in_order: @is_in_order,
  }
}

spec fn AgeList.is_valid(self) -> Bool {
  opaque

  @count == @order.size
    and links.is_list(@oldest, @newer, @order)
    and links.is_backward_list(@newest, @older, @order)
    and (not @is_in_order or @is_sorted_up_to(@count))
}

// Among the first `end` chains, none is due before an older one.
spec fn AgeList.is_sorted_up_to(self, end: Int) -> Bool {
  every j in 0..end {
    every i in 0..j { @deadline_of(i) <= @deadline_of(j) }
  }
}

spec fn AgeList.deadline_of(self, place: Int) -> MonotonicTime {
  @deadlines.get(links.link_to(@order, place)) else MonotonicTime.distant_future()
}

spec data HashTable { by_flow: FlowIndex, free: List<Int>, first_free: Int, next: List<Int> }

spec fn OpenChains.hash_table(self) -> HashTable {
  HashTable {
    by_flow: @by_flow,
    free: @free,
    first_free: @first_free,
    next: @slots.map(slot => slot.next_free),
  }
}

// The index finds just the slots that have a flow, and the others are in the free list.
spec fn HashTable.is_valid_for(self, flows: [u32?]) -> Bool {
  opaque

  flows.size == @next.size
    and @finds_just(flows)
    and links.is_list(@first_free, @next, @free)
    and every at, flow in flows { @free.has(at) == (flow is none) }
}

spec fn HashTable.finds_just(self, flows: [u32?]) -> Bool {
  (every flow: u32 {
    if @by_flow.get(flow) is some(at) { 0 <= at < flows.size and flows[at] == flow }
  })
    and every at in 0..flows.size {
      if flows[at] is some(flow) { @by_flow.get(flow) == at }
    }
}

spec fn is_sorted_up_to(held: [Held], end: Int) -> Bool {
  every j in 0..min(end, held.size) {
    every i in 0..j { held[i].deadline <= held[j].deadline }
  }
}

// The tables only differ in one slot's chain.
spec fn OpenChains.has_links_of(self, other: OpenChains, at: Int) -> Bool {
  0 <= at < other.slots.size
    and @slots.size == other.slots.size
    and identical(self, OpenChains { ..other, slots: @slots })
    and identical(@slots[at], Slot { ..other.slots[at], chain: @slots[at].chain })
    and every i, slot in @slots { i == at or identical(slot, other.slots[i]) }
}

// The links treat a slot as free, but its chain hasn't been cleared yet.
spec fn OpenChains.is_unlinked_from(self, before: OpenChains, at: Int) -> Bool {
  opaque

  0 <= at < before.slots.size
    and @has_chains_of(before)
    and @age_list().is_valid()
    and @age_list().deadlines == before.age_list().deadlines
    and @hash_table().is_valid_for(before.flows().with_item_at(at, none))
}

proof fn open_slot_is_held(open: OpenChains, at: Int) {
  require open.is_well_formed(), open.is_open(at)

  claim 0 <= at < open.slots.size
    and open.slots[at].is_open()
    and open.slots[at].chain.is_unedited()
  claim identical(open.held()[open.place(at)], held_in(open.slots, at))
}

proof fn held_is_open_slots(open: OpenChains) {
  require open.is_well_formed()

  claim every at, slot in open.slots {
    if slot.is_open() {
      open.is_open(at) and identical(open.held()[open.place(at)], held_in(open.slots, at))
    }
  }

  claim every place, held in open.held() {
    at = open.by_age[place]
    0 <= at < open.slots.size
      and open.slots[at].is_open()
      and identical(held, held_in(open.slots, at))
  }
}

proof fn index_has_flow(open: OpenChains, flow: u32) {
  require open.is_well_formed()

  claim if open.by_flow.get(flow) is some(at) {
    open.is_open(at) and open.chain_at(at).flow() == flow
  } else {
    every held in open.held() { held.chain.flow() != flow }
  }

  held_is_open_slots(open)
}

proof fn age_list_leads_to(open: OpenChains, place: Int) {
  spec at = link_to(open.by_age, place)

  require open.is_well_formed(), 0 <= place <= open.by_age.size

  claim open.oldest == link_to(open.by_age, 0) and open.count == open.by_age.size
  claim (open.slots.get(at) is none) == (place == open.by_age.size)
  claim if open.slots.get(at) is some(slot) {
    open.place(at) == place
      and slot.deadline == open.held()[place].deadline
      and slot.newer == link_to(open.by_age, place + 1)
  }

  claim if open.is_in_order { is_sorted_up_to(open.held(), open.by_age.size) }

  held_is_open_slots(open)
  prove every i, held in open.held() { held.deadline == open.age_list().deadline_of(i) }
}

internal proof fn held_chains_are_sound(open: OpenChains) {
  require open.is_well_formed()

  claim open.count == open.held().size and ledger.has_one_chain_per_flow(open.held())
  claim every held in open.held() { held.chain.is_unedited() }

  held_is_open_slots(open)
  prove every place, held in open.held() { open.flows()[open.by_age[place]] == held.chain.flow() }
}

internal proof fn oldest_is_first(open: OpenChains) {
  require open.is_well_formed()

  claim open.count == open.held().size
  claim if open.count > 0 { open.is_open(open.oldest) and open.place(open.oldest) == 0 }
}

// In a sorted table, no chain is due after one that isn't. `all` ends with the same chains.
proof fn rest_are_not_due(held: [Held], kept: Int, all: [Held], passed: Int, now: MonotonicTime) {
  require 0 <= kept < held.size, 0 <= passed <= all.size, identical(held[kept..], all[passed..])
  require is_sorted_up_to(held, held.size), held[kept].deadline > now

  claim identical(due_chains(all, now), due_chains(all[..passed], now))
  claim identical(not_due(all, now), not_due(all[..passed], now) + all[passed..])

  ledger.none_is_due_from(all, passed, now)
}

proof fn order_can_be_noted(open: OpenChains, is_in_order: Bool) {
  require open.is_well_formed()
  require if is_in_order { is_sorted_up_to(open.held(), open.by_age.size) }

  claim OpenChains { ..open, is_in_order }.is_well_formed()
  claim identical(OpenChains { ..open, is_in_order }.held(), open.held())
}

proof fn links_ignore_chain(before: OpenChains, after: OpenChains, at: Int) {
  require after.has_links_of(before, at)

  claim after.age_list() == before.age_list() and after.hash_table() == before.hash_table()
  claim after.flows() == before.flows().with_item_at(at, after.slots[at].flow())
}

proof fn chain_can_grow(before: OpenChains, after: OpenChains, at: Int) {
  require before.is_well_formed(), before.is_open(at), after.has_links_of(before, at)
  require after.slots[at].flow() == before.slots[at].flow(), after.slots[at].chain.is_unedited()

  claim after.is_well_formed() and after.changes_one_chain_of(before, at)

  links_ignore_chain(before, after, at)
  prove after.flows() == before.flows()
}

proof fn first_free_is_free(open: OpenChains) {
  spec at = open.first_free

  require open.is_well_formed(), at != nowhere

  claim 0 <= at < open.slots.size and open.flows()[at] is none and not open.by_age.has(at)
  claim open.age_list().is_valid() and open.hash_table().is_valid_for(open.flows())
  claim open.count <= open.slots.size
}

proof fn well_formed_after_add(before: OpenChains, after: OpenChains, at: Int) {
  spec added = after.slots[at]
  spec flow = added.chain.flow()
  spec flows = before.flows().with_item_at(at, flow)

  require before.is_well_formed(), at == before.first_free, 0 <= at < before.slots.size
  require after.slots.size == before.slots.size, added.is_open(), added.chain.is_unedited()
  require every held in before.held() { held.chain.flow() != flow }
  require every i, slot in after.slots { i == at or identical(slot.chain, before.slots[i].chain) }
  require after.age_list().is_valid(), after.by_age == before.by_age + [at]
  require after.age_list().deadlines == before.age_list().deadlines.with_item_at(at, added.deadline)
  require after.hash_table().is_valid_for(flows)

  claim after.is_well_formed() and after.place(at) == before.by_age.size
  claim identical(after.held(), before.held() + [held_in(after.slots, at)])

  first_free_is_free(before)
  prove not before.flows().has(flow) by { held_is_open_slots(before) }
  prove after.flows() == flows
  prove every i in 0..after.slots.size {
    i == at or identical(held_in(after.slots, i), held_in(before.slots, i))
  }
}

proof fn well_formed_after_close(
  before: OpenChains,
  unlinked: OpenChains,
  after: OpenChains,
  at: Int,
) {
  require before.is_well_formed(), before.is_open(at), unlinked.is_unlinked_from(before, at)
  require unlinked.by_age == before.by_age.without(before.place(at))
  require after.has_links_of(unlinked, at), not after.slots[at].is_open()

  claim after.is_well_formed()
  claim identical(after.held(), before.held().without(before.place(at)))

  open_slot_is_held(before, at)
  links_ignore_chain(unlinked, after, at)
  prove unlinked.flows() == before.flows()
  flow_can_close(before.by_age, before.flows(), before.place(at))
  prove every i in 0..after.slots.size {
    i == at or identical(held_in(after.slots, i), held_in(before.slots, i))
  }
}

proof fn age_list_after_removal(before: AgeList, after: AgeList, place: Int) {
  spec older = links.link_to(before.order, place - 1)
  spec newer = links.link_to(before.order, place + 1)

  require before.is_valid(), 0 <= place < before.order.size
  require after.order == before.order.without(place), after.count == before.count - 1
  require after.oldest == if place == 0 { newer } else { before.oldest }
  require after.newest == if place == after.count { older } else { before.newest }
  require after.newer == links.relinked(before.newer, older, newer)
  require after.older == links.relinked(before.older, newer, older)
  require after.deadlines == before.deadlines, after.is_in_order == before.is_in_order

  claim after.is_valid()

  links.list_after_removal(before.oldest, before.newer, before.order, place)
  links.backward_list_after_removal(before.newest, before.older, before.order, place)
  prove if after.is_in_order { after.is_sorted_up_to(after.count) }
}

proof fn age_list_ignores_new_slot(before: AgeList, after: AgeList) {
  require before.is_valid(), before.deadlines.size == before.newer.size
  require after
    == AgeList { ..before, older: after.older, newer: after.newer, deadlines: after.deadlines }
  require before.older.is_prefix_of(after.older), before.newer.is_prefix_of(after.newer)
  require before.deadlines.is_prefix_of(after.deadlines)

  claim after.is_valid()
}

proof fn new_slot_is_free(before: HashTable, after: HashTable, flows: [u32?]) {
  spec at = flows.size

  require before.is_valid_for(flows), before.first_free == nowhere
  require after == HashTable { ..before, first_free: at, free: [at], next: before.next + [nowhere] }

  claim after.is_valid_for(flows + [none])
}

proof fn flow_can_close(order: [Int], flows: [u32?], place: Int) {
  require lists_each_flow_once(order, flows), links.has_no_repeats(order)
  require 0 <= place < order.size, 0 <= order[place] < flows.size

  claim lists_each_flow_once(order.without(place), flows.with_item_at(order[place], none))
}
