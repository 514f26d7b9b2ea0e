// Keeps the open chains in a doubly linked list, from the oldest to the newest, so that any of them
// can leave it at once.

part of open_chains

spec data AgeList {
  order: List<Int>,
  count: Int,
  oldest: Int,
  newest: Int,
  older: List<Int>,
  newer: List<Int>,
}

spec fn OpenChains.age_list(self) -> AgeList {
  AgeList {
    order: @by_age,
    count: @count,
    oldest: @oldest,
    newest: @newest,
    older: @slots.map(slot => slot.older),
    newer: @slots.map(slot => slot.newer),
  }
}

spec fn AgeList.is_valid(self) -> Bool {
  opaque

  @count == @order.size
    and slot_lists.is_list(@oldest, @newer, @order)
    and slot_lists.is_backward_list(@newest, @older, @order)
}

// Puts a slot at the newest end.
inline fn OpenChains.join_age_list(edit self, at: SlotIndex) {
  proved require @age_list().is_valid(), 0 <= at < @slots.size, not @by_age.has(at)
  proved require @count <= @slots.size

  claim never panics
  claim terminates
  claim @age_list().is_valid() and @by_age == old @by_age + [at]
  claim @runs() == (old self).runs() and @free_list() == (old self).free_list()
  claim @has_chains_of(old self)

  older = replace(edit @newest, at)
  if edit @slots.get(older) is some(slot) { slot.newer = at } else { @oldest = at }
  @count += 1
  @by_age = proof_only(@by_age + [at])

  edit slot = @slot(at)
  (slot.older, slot.newer) = (older, nowhere)
}

inline fn OpenChains.leave_age_list(edit self, at: SlotIndex) {
  proved require @age_list().is_valid(), @by_age.has(at)

  claim never panics
  claim terminates
  claim @age_list().is_valid() and @by_age == (old @by_age).without(place_of(old @by_age, at))
  claim @runs() == (old self).runs() and @free_list() == (old self).free_list()
  claim @has_chains_of(old self)

  Slot { older, newer, .. } = @slot(at)
  if edit @slots.get(older) is some(slot) { slot.newer = newer } else { @oldest = newer }
  if edit @slots.get(newer) is some(slot) { slot.older = older } else { @newest = older }
  @count -= 1
  @by_age = proof_only(@by_age.without(place_of(@by_age, at)))
  proof age_list_after_removal((old self).age_list(), @age_list(), place_of(old @by_age, at))
}

proof fn age_list_leads_to(open: OpenChains, place: Int) {
  spec at = slot_at(open.by_age, place)

  require open.is_well_formed(), 0 <= place <= open.by_age.size

  claim open.oldest == slot_at(open.by_age, 0) and open.count == open.by_age.size
  claim (open.slots.get(at) is none) == (place == open.by_age.size)
  claim if open.slots.get(at) is some(slot) {
    open.place(at) == place
      and slot.deadline == open.held()[place].deadline
      and slot.newer == slot_at(open.by_age, place + 1)
  }
}

internal proof fn oldest_is_first(open: OpenChains) {
  require open.is_well_formed()

  claim open.count == open.held().size
  claim if open.count > 0 { open.is_open(open.oldest) and open.place(open.oldest) == 0 }
}

proof fn age_list_after_removal(before: AgeList, after: AgeList, place: Int) {
  spec older = slot_at(before.order, place - 1)
  spec newer = slot_at(before.order, place + 1)

  require before.is_valid(), 0 <= place < before.order.size
  require after.order == before.order.without(place), after.count == before.count - 1
  require after.oldest == if place == 0 { newer } else { before.oldest }
  require after.newest == if place == after.count { older } else { before.newest }
  require after.newer == slot_lists.redirected(before.newer, older, newer)
  require after.older == slot_lists.redirected(before.older, newer, older)

  claim after.is_valid()

  slot_lists.list_after_removal(before.oldest, before.newer, before.order, place)

  // The list has to hold together from its newest end too.
  slot_lists.backward_list_after_removal(before.newest, before.older, before.order, place)
}

proof fn age_list_ignores_new_slot(before: AgeList, after: AgeList) {
  require before.is_valid(), after == AgeList { ..before, older: after.older, newer: after.newer }
  require before.older.is_prefix_of(after.older), before.newer.is_prefix_of(after.newer)

  claim after.is_valid()
}
