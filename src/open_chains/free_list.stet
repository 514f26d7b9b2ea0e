// Keeps the slots that have no chain in a linked list, so that they're reused. The table only grows
// when that list is empty.

part of open_chains

spec data FreeList { order: List<Int>, first: Int, next: List<Int> }

spec fn OpenChains.free_list(self) -> FreeList {
  FreeList { order: @free, first: @first_free, next: @slots.map(slot => slot.next_free) }
}

// The list has just the slots that have no flow.
spec fn FreeList.is_valid_for(self, flows: [u32?]) -> Bool {
  opaque

  flows.size == @next.size
    and slot_lists.is_list(@first, @next, @order)
    and every at, flow in flows { @order.has(at) == (flow is none) }
}

// Takes the first free slot out of the list.
inline fn OpenChains.leave_free_list(edit self, at: SlotIndex) {
  spec flows = (old self).flows()

  proved require @free_list().is_valid_for(flows), at == @first_free, at != nowhere

  claim never panics
  claim terminates
  claim every flow: u32 { @free_list().is_valid_for(flows.with_item_at(at, flow)) }
  claim identical(self, OpenChains { ..old self, first_free: @first_free, free: @free })

  @first_free = @slot(at).next_free
  @free = proof_only(@free[1..])
}

// Puts a slot at the front of the list, so that it's the next to be used.
inline fn OpenChains.join_free_list(edit self, at: SlotIndex) {
  spec flows = (old self).flows()

  proved require @free_list().is_valid_for(flows), 0 <= at < flows.size and flows[at] is not none

  claim never panics
  claim terminates
  claim @free_list().is_valid_for(flows.with_item_at(at, none))
  claim @age_list() == (old self).age_list() and @runs() == (old self).runs()
  claim @has_chains_of(old self)

  @slot(at).next_free = replace(edit @first_free, at)
  @free = proof_only([at] + @free)
}

// Adds a free slot, when all the others are open.
fn OpenChains.grow(edit self) {
  proved require @is_well_formed(), @first_free == nowhere

  claim never panics
  claim terminates
  claim @is_well_formed() and @first_free != nowhere
  claim identical(@held(), (old self).held()) and @count == old @count

  @first_free = @slots.size
  @free = proof_only([@first_free])
  @slots.push(Slot {})
  prove @flows() == (old self).flows() + [none]
  proof {
    age_list_ignores_new_slot((old self).age_list(), @age_list())
    runs_ignore_new_slot((old self).runs(), @runs(), @by_age)
    new_slot_is_free((old self).free_list(), @free_list(), (old self).flows())
  }
}

proof fn first_free_is_free(open: OpenChains) {
  spec at = open.first_free

  require open.is_well_formed(), at != nowhere

  claim 0 <= at < open.slots.size and open.flows()[at] is none and not open.by_age.has(at)
  claim open.age_list().is_valid() and open.free_list().is_valid_for(open.flows())
  claim finds_just(open.by_flow, open.flows()) and open.runs().is_valid_for(open.by_age)
  claim open.count <= open.slots.size
}

proof fn new_slot_is_free(before: FreeList, after: FreeList, flows: [u32?]) {
  spec at = flows.size

  require before.is_valid_for(flows), before.first == nowhere
  require after == FreeList { order: [at], first: at, next: before.next + [nowhere] }

  claim after.is_valid_for(flows + [none])
}
