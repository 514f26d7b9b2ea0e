// What the table's methods rely on, and keep true. Each job describes its own fields apart, so that
// a change to one plainly leaves the others alone.

part of open_chains

internal spec fn OpenChains.is_well_formed(self) -> Bool {
  opaque

  @age_list().is_valid()
    and finds_just(@by_flow, @flows())
    and @free_list().is_valid_for(@flows())
    and lists_each_flow_once(@by_age, @flows())
    and @count == @flows().count(flow => flow is not none)
    and every slot in @slots {
      if slot.is_open() { slot.chain.is_unedited() }
    }
}

spec fn lists_each_flow_once(order: [Int], flows: [u32?]) -> Bool {
  every at, flow in flows {
    order.has(at) == (flow is not none) and (flow is none or every i in 0..at { flows[i] != flow })
  }
}

// Each slot's flow, or none if it's free.
spec fn OpenChains.flows(self) -> [u32?] { @slots.map(slot => slot.flow()) }

spec fn Slot.flow(self) -> u32? {
  if @is_open() { @chain.flow() } else { none }
}

spec fn OpenChains.has_chains_of(self, other: OpenChains) -> Bool {
  @slots.size == other.slots.size
    and every at, slot in @slots { identical(slot.chain, other.slots[at].chain) }
}

spec data AgeList {
  order: List<Int>,
  count: Int,
  oldest: Int,
  newest: Int,
  older: List<Int>,
  newer: List<Int>,
  deadlines: List<MonotonicTime>,
  numbers: List<Int>,
  next_number: Int,
  run_starts: DeadlineTree,
}

spec fn OpenChains.age_list(self) -> AgeList {
  AgeList {
    order: @by_age,
    count: @count,
    oldest: @oldest,
    newest: @newest,
    older: @slots.map(slot => slot.older),
    newer: @slots.map(slot => slot.newer),
    deadlines: @slots.map(slot => slot.deadline),
    numbers: @slots.map(slot => slot.number),
    next_number: @next_number,
    run_starts: @run_starts,
  }
}

spec fn AgeList.is_valid(self) -> Bool {
  opaque

  @count == @order.size
    and slot_lists.is_list(@oldest, @newer, @order)
    and slot_lists.is_backward_list(@newest, @older, @order)
    and @is_numbered()
    and @has_run_starts()
}

spec fn AgeList.is_numbered(self) -> Bool {
  opaque

  every j in 0..@order.size {
    @number_of(j) < @next_number and every i in 0..j { @number_of(i) < @number_of(j) }
  }
}

// The tree has only open chains' deadlines, and has each one that's earlier than the one before it.
spec fn AgeList.has_run_starts(self) -> Bool {
  opaque

  (every at: SlotIndex {
    if @run_starts.get(at) != no_deadline {
      @order.has(at) and @deadlines.get(at) == @run_starts.get(at)
    }
  })
    and every place in 1..@order.size {
      @deadline_of(place - 1) <= @deadline_of(place) or @run_start_at(place) == @deadline_of(place)
    }
}

// The chain at a place has left the list. No number has changed, and only the next chain can have
// come to start a run.
spec fn AgeList.keeps_runs_of(self, before: AgeList, place: Int) -> Bool {
  @numbers == before.numbers and every at: SlotIndex {
    at == slot_at(before.order, place + 1)
      or @run_starts.get(at)
        == if at == slot_at(before.order, place) { no_deadline } else { before.run_starts.get(at) }
  }
}

spec fn AgeList.run_start_at(self, place: Int) -> MonotonicTime {
  at = slot_at(@order, place)
  if 0 <= at < 1 << 56 { @run_starts.get(at) } else { no_deadline }
}

spec fn AgeList.number_of(self, place: Int) -> Int { @numbers.get(slot_at(@order, place)) else 0 }

spec fn AgeList.deadline_of(self, place: Int) -> MonotonicTime {
  @deadlines.get(slot_lists.slot_at(@order, place)) else MonotonicTime.distant_future()
}

// The tables only differ in their numbers, and the first `end` chains have their places as those.
spec fn OpenChains.is_renumbered_from(self, before: OpenChains, end: Int) -> Bool {
  @slots.size == before.slots.size
    and identical(self, OpenChains { ..before, slots: @slots })
    and (every at, slot in @slots {
      identical(slot, Slot { ..before.slots[at], number: slot.number })
    })
    and every place in 0..end { @age_list().number_of(place) == place }
}

// The tables only differ in one slot's chain.
spec fn OpenChains.differs_only_in_chain(self, other: OpenChains, at: Int) -> Bool {
  0 <= at < other.slots.size
    and @slots.size == other.slots.size
    and identical(self, OpenChains { ..other, slots: @slots })
    and identical(@slots[at], Slot { ..other.slots[at], chain: @slots[at].chain })
    and every i, slot in @slots { i == at or identical(slot, other.slots[i]) }
}

// The lists treat a slot as free, but its chain hasn't been cleared yet.
spec fn OpenChains.is_detached_from(self, before: OpenChains, at: Int) -> Bool {
  opaque

  0 <= at < before.slots.size
    and @has_chains_of(before)
    and @age_list().is_valid()
    and @age_list().deadlines == before.age_list().deadlines
    and finds_just(@by_flow, before.flows().with_item_at(at, none))
    and @free_list().is_valid_for(before.flows().with_item_at(at, none))
}

proof fn open_slot_is_held(open: OpenChains, at: Int) {
  require open.is_well_formed(), open.is_open(at)

  claim 0 <= at < open.slots.size
    and open.slots[at].is_open()
    and open.slots[at].chain.is_unedited()
  claim identical(open.held()[open.place(at)], held_in(open.slots, at))
}

proof fn held_is_open_slots(open: OpenChains) {
  require open.is_well_formed()

  claim every at, slot in open.slots {
    if slot.is_open() {
      open.is_open(at) and identical(open.held()[open.place(at)], held_in(open.slots, at))
    }
  }

  claim every place, held in open.held() {
    at = open.by_age[place]
    0 <= at < open.slots.size
      and open.slots[at].is_open()
      and identical(held, held_in(open.slots, at))
  }
}

proof fn age_list_leads_to(open: OpenChains, place: Int) {
  spec at = slot_at(open.by_age, place)

  require open.is_well_formed(), 0 <= place <= open.by_age.size

  claim open.oldest == slot_at(open.by_age, 0) and open.count == open.by_age.size
  claim (open.slots.get(at) is none) == (place == open.by_age.size)
  claim if open.slots.get(at) is some(slot) {
    open.place(at) == place
      and slot.deadline == open.held()[place].deadline
      and slot.newer == slot_at(open.by_age, place + 1)
  }
}

internal proof fn held_chains_are_sound(open: OpenChains) {
  require open.is_well_formed()

  claim open.count == open.held().size and ledger.has_one_chain_per_flow(open.held())
  claim every held in open.held() { held.chain.is_unedited() }

  held_is_open_slots(open)
  prove every place, held in open.held() { open.flows()[open.by_age[place]] == held.chain.flow() }
}

internal proof fn oldest_is_first(open: OpenChains) {
  require open.is_well_formed()

  claim open.count == open.held().size
  claim if open.count > 0 { open.is_open(open.oldest) and open.place(open.oldest) == 0 }
}

proof fn run_starts_are_open(open: OpenChains) {
  require open.is_well_formed()

  claim every at: SlotIndex {
    if open.run_starts.get(at) != no_deadline {
      0 <= at < open.slots.size
        and open.is_open(at)
        and open.run_starts.get(at) == open.slots[at].deadline
        and open.run_starts.get(at) == open.held()[open.place(at)].deadline
    }
  }

  held_is_open_slots(open)
}

proof fn chain_follows_or_starts_run(open: OpenChains, place: Int) {
  require open.is_well_formed(), 0 < place < open.by_age.size

  claim open.held()[place - 1].deadline <= open.held()[place].deadline
    or open.run_starts.get(open.by_age[place]) == open.held()[place].deadline

  prove open.age_list().has_run_starts()
}

// Among the first `end` chains, none is due before the oldest and all those that start a run.
proof fn earliest_starts_a_run(open: OpenChains, end: Int) {
  require open.is_well_formed(), 0 <= end <= open.by_age.size
  decreases end

  claim every i in 0..end {
    min(open.held()[0].deadline, open.run_starts.earliest()) <= open.held()[i].deadline
  }

  if end > 1 {
    earliest_starts_a_run(open, end - 1)
    chain_follows_or_starts_run(open, end - 1)
  }
}

proof fn none_is_due_before(open: OpenChains, end: Int, now: MonotonicTime) {
  require open.is_well_formed(), 0 <= end <= open.by_age.size
  require open.held().is_empty() or open.held()[0].deadline > now
  require every i in 0..end { open.run_starts.get(open.by_age[i]) > now }
  decreases end

  claim every i in 0..end { open.held()[i].deadline > now }

  if end > 1 {
    none_is_due_before(open, end - 1, now)
    chain_follows_or_starts_run(open, end - 1)
  }
}

// Of the due chains that start a run, the one with the lowest number is the oldest due chain.
proof fn oldest_due_run_is_first(open: OpenChains, start: SlotIndex, now: MonotonicTime) {
  spec numbers = open.age_list().numbers

  require open.is_well_formed(), open.run_starts.get(start) <= now, now < no_deadline
  require open.held().is_empty() or open.held()[0].deadline > now
  require 0 <= start < numbers.size
  require every at in 0..numbers.size {
    if open.run_starts.get(at) <= now { numbers[start] <= numbers[at] }
  }

  claim start == slot_at(open.by_age, open.place(start))
  claim every i in 0..open.place(start) { open.held()[i].deadline > now }

  run_starts_are_open(open)
  prove open.age_list().is_numbered()
  prove every i in 0..open.place(start) {
    open.age_list().number_of(i) < open.age_list().number_of(open.place(start))
  }

  none_is_due_before(open, open.place(start), now)
}

proof fn well_formed_after_renumbering(before: OpenChains, renumbered: OpenChains) {
  spec after = OpenChains { ..renumbered, next_number: before.count }

  require before.is_well_formed(), renumbered.is_renumbered_from(before, before.count)

  claim after.is_well_formed() and identical(after.held(), before.held())
  claim before.count <= before.slots.size

  prove after.flows() == before.flows() and after.free_list() == before.free_list()
  prove after.age_list()
    == AgeList { ..before.age_list(), numbers: after.age_list().numbers, next_number: before.count }
  prove after.age_list().is_numbered()
  prove after.age_list().has_run_starts()
}

proof fn lists_ignore_chain(before: OpenChains, after: OpenChains, at: Int) {
  require after.differs_only_in_chain(before, at)

  claim after.age_list() == before.age_list() and after.free_list() == before.free_list()
  claim after.flows() == before.flows().with_item_at(at, after.slots[at].flow())
}

proof fn chain_can_grow(before: OpenChains, after: OpenChains, at: Int) {
  require before.is_well_formed(), before.is_open(at), after.differs_only_in_chain(before, at)
  require after.slots[at].flow() == before.slots[at].flow(), after.slots[at].chain.is_unedited()

  claim after.is_well_formed() and after.changes_one_chain_of(before, at)

  lists_ignore_chain(before, after, at)
  prove after.flows() == before.flows()
}

proof fn well_formed_after_add(before: OpenChains, after: OpenChains, at: Int) {
  spec added = after.slots[at]
  spec flow = added.chain.flow()
  spec flows = before.flows().with_item_at(at, flow)

  require before.is_well_formed(), at == before.first_free, 0 <= at < before.slots.size
  require after.slots.size == before.slots.size, added.is_open(), added.chain.is_unedited()
  require every held in before.held() { held.chain.flow() != flow }
  require every i, slot in after.slots { i == at or identical(slot.chain, before.slots[i].chain) }
  require after.age_list().is_valid(), after.by_age == before.by_age + [at]
  require after.age_list().deadlines == before.age_list().deadlines.with_item_at(at, added.deadline)
  require finds_just(after.by_flow, flows), after.free_list().is_valid_for(flows)

  claim after.is_well_formed() and after.place(at) == before.by_age.size
  claim identical(after.held(), before.held() + [held_in(after.slots, at)])

  first_free_is_free(before)
  prove not before.flows().has(flow) by { held_is_open_slots(before) }
  prove after.flows() == flows
  prove every i in 0..after.slots.size {
    i == at or identical(held_in(after.slots, i), held_in(before.slots, i))
  }
}

proof fn well_formed_after_close(
  before: OpenChains,
  detached: OpenChains,
  after: OpenChains,
  at: Int,
) {
  require before.is_well_formed(), before.is_open(at), detached.is_detached_from(before, at)
  require detached.by_age == before.by_age.without(before.place(at))
  require after.differs_only_in_chain(detached, at), not after.slots[at].is_open()

  claim after.is_well_formed()
  claim identical(after.held(), before.held().without(before.place(at)))

  open_slot_is_held(before, at)
  lists_ignore_chain(detached, after, at)
  prove detached.flows() == before.flows()
  flow_can_close(before.by_age, before.flows(), before.place(at))
  prove every i in 0..after.slots.size {
    i == at or identical(held_in(after.slots, i), held_in(before.slots, i))
  }
}

proof fn age_list_after_removal(before: AgeList, after: AgeList, place: Int) {
  spec older = slot_lists.slot_at(before.order, place - 1)
  spec newer = slot_lists.slot_at(before.order, place + 1)

  require before.is_valid(), 0 <= place < before.order.size
  require after.order == before.order.without(place), after.count == before.count - 1
  require after.oldest == if place == 0 { newer } else { before.oldest }
  require after.newest == if place == after.count { older } else { before.newest }
  require after.newer == slot_lists.redirected(before.newer, older, newer)
  require after.older == slot_lists.redirected(before.older, newer, older)
  require after.deadlines == before.deadlines, after.next_number == before.next_number
  require after.keeps_runs_of(before, place)
  require if before.run_start_at(place) != no_deadline
      and 0 < place < after.count
      and before.deadline_of(place - 1) > before.deadline_of(place + 1) {
    after.run_start_at(place) == before.deadline_of(place + 1)
  } else {
    after.run_start_at(place) == before.run_start_at(place + 1)
  }

  require after.run_starts.get(nowhere) == no_deadline

  claim after.is_valid()

  slot_lists.list_after_removal(before.oldest, before.newer, before.order, place)
  slot_lists.backward_list_after_removal(before.newest, before.older, before.order, place)
  prove every i in 0..after.order.size {
    from = if i < place { i } else { i + 1 }
    after.number_of(i) == before.number_of(from)
      and after.deadline_of(i) == before.deadline_of(from)
      and (i == place or after.run_start_at(i) == before.run_start_at(from))
  }

  prove after.is_numbered()
  prove after.has_run_starts()
}

proof fn age_list_after_adding(
  before: AgeList,
  after: AgeList,
  slot: SlotIndex,
  deadline: MonotonicTime,
) {
  spec last = before.order.size - 1
  spec starts_run = last >= 0 and before.deadline_of(last) > deadline

  require before.is_valid(), after.order == before.order + [slot], not before.order.has(slot)
  require 0 <= slot < before.deadlines.size, before.numbers.size == before.deadlines.size
  require after.deadlines == before.deadlines.with_item_at(slot, deadline)
  require after.numbers == before.numbers.with_item_at(slot, before.next_number)
  require after.next_number == before.next_number + 1
  require every at: SlotIndex {
    after.run_starts.get(at)
      == if at == slot and starts_run { deadline } else { before.run_starts.get(at) }
  }

  claim after.is_numbered() and after.has_run_starts()
}

proof fn age_list_ignores_new_slot(before: AgeList, after: AgeList) {
  require before.is_valid(), before.deadlines.size == before.newer.size
  require after == AgeList {
    ..before,
    older: after.older,
    newer: after.newer,
    deadlines: after.deadlines,
    numbers: after.numbers,
  }

  require before.numbers.size == before.newer.size, before.numbers.is_prefix_of(after.numbers)
  require before.older.is_prefix_of(after.older), before.newer.is_prefix_of(after.newer)
  require before.deadlines.is_prefix_of(after.deadlines)

  claim after.is_valid()
}

proof fn flow_can_close(order: [Int], flows: [u32?], place: Int) {
  require lists_each_flow_once(order, flows), slot_lists.has_no_repeats(order)
  require 0 <= place < order.size, 0 <= order[place] < flows.size

  claim lists_each_flow_once(order.without(place), flows.with_item_at(order[place], none))
}
