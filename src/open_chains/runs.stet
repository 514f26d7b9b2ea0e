// Keeps track of where the deadlines are out of order, for a clock that goes back.
//
// While the caller's time goes forward, the order of age is also the order of deadlines. Each time
// that it goes back, the next chain starts a new run of chains that are in order. A tree has the
// first chain of each such run. The tree doesn't know their ages, so each chain has a number too.

part of open_chains

spec data Runs {
  deadlines: List<MonotonicTime>,
  numbers: List<Int>,
  next_number: Int,
  starts: DeadlineTree,
}

spec fn OpenChains.runs(self) -> Runs {
  Runs {
    deadlines: @slots.map(slot => slot.deadline),
    numbers: @slots.map(slot => slot.number),
    next_number: @next_number,
    starts: @run_starts,
  }
}

// `order` has the open slots, oldest first.
spec fn Runs.is_valid_for(self, order: [Int]) -> Bool {
  opaque

  @numbers_follow(order) and @has_starts_of(order)
}

spec fn Runs.numbers_follow(self, order: [Int]) -> Bool {
  opaque

  every j in 0..order.size {
    @number_at(order, j) < @next_number
      and every i in 0..j { @number_at(order, i) < @number_at(order, j) }
  }
}

// The tree has only open chains' deadlines, and has each one that's earlier than the one before it.
spec fn Runs.has_starts_of(self, order: [Int]) -> Bool {
  opaque

  (every at: SlotIndex {
    if @starts.get(at) != no_deadline { order.has(at) and @deadlines.get(at) == @starts.get(at) }
  })
    and every place in 1..order.size {
      @deadline_at(order, place - 1) <= @deadline_at(order, place)
        or @start_at(order, place) == @deadline_at(order, place)
    }
}

spec fn Runs.number_at(self, order: [Int], place: Int) -> Int {
  @numbers.get(slot_at(order, place)) else 0
}

spec fn Runs.deadline_at(self, order: [Int], place: Int) -> MonotonicTime {
  @deadlines.get(slot_at(order, place)) else MonotonicTime.distant_future()
}

// A spec's numbers have no limit, but the tree is real code, and can only be asked about one that
// fits an Int. The range leaves out no slot.
spec fn Runs.start_at(self, order: [Int], place: Int) -> MonotonicTime {
  at = slot_at(order, place)
  if 0 <= at < max_slot_count { @starts.get(at) } else { no_deadline }
}

// The chain at a place has left. No number has changed, and only the next chain can have come to
// start a run.
spec fn Runs.has_lost_one_of(self, before: Runs, order: [Int], place: Int) -> Bool {
  @numbers == before.numbers and every at: SlotIndex {
    at == slot_at(order, place + 1)
      or @starts.get(at)
        == if at == slot_at(order, place) { no_deadline } else { before.starts.get(at) }
  }
}

// Gives a deadline and a number to a slot that's about to be the newest.
inline fn OpenChains.join_runs(edit self, at: SlotIndex, deadline: MonotonicTime) {
  proved require @age_list().is_valid(), @runs().is_valid_for(@by_age), @count <= @slots.size
  proved require 0 <= at < @slots.size, not @by_age.has(at), @next_number < Int.max_value()

  claim never panics
  claim terminates
  claim @runs().is_valid_for(@by_age + [at])
  claim @runs().deadlines == (old self).runs().deadlines.with_item_at(at, deadline)
  claim @age_list() == (old self).age_list() and @free_list() == (old self).free_list()
  claim @has_chains_of(old self)

  edit slot = @slot(at)
  (slot.deadline, slot.number) = (deadline, @next_number)
  @next_number += 1
  if @slots.get(@newest) is some(before) and before.deadline > deadline {
    @run_starts.set(at, deadline)
  }

  proof runs_after_adding((old self).runs(), @runs(), @by_age, at, deadline)
}

// Takes a slot out of its run, just before it leaves the list by age.
inline fn OpenChains.leave_runs(edit self, at: SlotIndex) {
  spec place = (old self).place(at)

  proved require @age_list().is_valid(), @runs().is_valid_for(@by_age), @by_age.has(at)

  claim never panics
  claim terminates
  claim @runs().is_valid_for(@by_age.without(place))
  claim @runs().has_lost_one_of((old self).runs(), @by_age, place)
  claim identical(self, OpenChains { ..old self, run_starts: @run_starts })

  // The next chain starts the run now, unless it's in order with the one before.
  if @run_starts.get(at) != no_deadline {
    @run_starts.set(at, no_deadline)
    Slot { older, newer, .. } = @slot(at)
    if @slots.get(older) is some(before)
        and @slots.get(newer) is some(after)
        and before.deadline > after.deadline {
      @run_starts.set(newer, after.deadline)
    }
  }

  proof runs_after_removal((old self).runs(), @runs(), @by_age, place)
}

// Numbers the chains from 0 again. That's only needed after 2^63 of them.
fn OpenChains.renumber(edit self) {
  proved require @is_well_formed()

  claim never panics
  claim terminates
  claim @is_well_formed() and @next_number < Int.max_value()
  claim identical(@held(), (old self).held()) and @count == old @count

  var at = @oldest
  for number in 0..@count {
    invariant at == slot_at(@by_age, number) and @is_renumbered_from(old self, number)

    proof age_list_leads_to(old self, number)
    @slot(at).number = number
    at = @slot(at).newer
  }

  spec renumbered = self
  @next_number = @count
  proof well_formed_after_renumbering(old self, renumbered)
}

// The tables only differ in their numbers, and the first `end` chains have their places as those.
spec fn OpenChains.is_renumbered_from(self, before: OpenChains, end: Int) -> Bool {
  @slots.size == before.slots.size
    and identical(self, OpenChains { ..before, slots: @slots })
    and (every at, slot in @slots {
      identical(slot, Slot { ..before.slots[at], number: slot.number })
    })
    and every place in 0..end { @runs().number_at(@by_age, place) == place }
}

proof fn run_starts_are_open(open: OpenChains) {
  require open.is_well_formed()

  claim every at: SlotIndex {
    if open.run_starts.get(at) != no_deadline {
      0 <= at < open.slots.size
        and open.is_open(at)
        and open.run_starts.get(at) == open.slots[at].deadline
        and open.run_starts.get(at) == open.held()[open.place(at)].deadline
    }
  }

  held_is_open_slots(open)
}

proof fn chain_follows_or_starts_run(open: OpenChains, place: Int) {
  require open.is_well_formed(), 0 < place < open.by_age.size

  claim open.held()[place - 1].deadline <= open.held()[place].deadline
    or open.run_starts.get(open.by_age[place]) == open.held()[place].deadline

  prove open.runs().has_starts_of(open.by_age)
}

proof fn runs_after_adding(
  before: Runs,
  after: Runs,
  order: [Int],
  slot: SlotIndex,
  deadline: MonotonicTime,
) {
  spec starts_run = order.size > 0 and before.deadline_at(order, order.size - 1) > deadline

  require before.is_valid_for(order), not order.has(slot)
  require 0 <= slot < before.deadlines.size, before.numbers.size == before.deadlines.size
  require after.deadlines == before.deadlines.with_item_at(slot, deadline)
  require after.numbers == before.numbers.with_item_at(slot, before.next_number)
  require after.next_number == before.next_number + 1
  require every at: SlotIndex {
    after.starts.get(at) == if at == slot and starts_run { deadline } else { before.starts.get(at) }
  }

  claim after.is_valid_for(order + [slot])

  longer = order + [slot]

  // The older chains are as they were, so only the new one has to be looked at.
  prove every i in 0..order.size {
    after.number_at(longer, i) == before.number_at(order, i)
      and after.deadline_at(longer, i) == before.deadline_at(order, i)
      and after.start_at(longer, i) == before.start_at(order, i)
  }
}

proof fn runs_after_removal(before: Runs, after: Runs, order: [Int], place: Int) {
  spec rest = order.without(place)

  require before.is_valid_for(order), slot_lists.has_no_repeats(order), 0 <= place < order.size
  require every at in order { 0 <= at < before.deadlines.size }
  require after.deadlines == before.deadlines, after.next_number == before.next_number
  require after.has_lost_one_of(before, order, place), after.starts.get(nowhere) == no_deadline
  require if before.start_at(order, place) != no_deadline
      and 0 < place < rest.size
      and before.deadline_at(order, place - 1) > before.deadline_at(order, place + 1) {
    after.start_at(rest, place) == before.deadline_at(order, place + 1)
  } else {
    after.start_at(rest, place) == before.start_at(order, place + 1)
  }

  claim after.is_valid_for(rest)

  prove every i in 0..rest.size {
    from = if i < place { i } else { i + 1 }
    after.number_at(rest, i) == before.number_at(order, from)
      and after.deadline_at(rest, i) == before.deadline_at(order, from)
      and (i == place or after.start_at(rest, i) == before.start_at(order, from))
  }

  prove after.has_starts_of(rest)
}

proof fn runs_ignore_new_slot(before: Runs, after: Runs, order: [Int]) {
  require before.is_valid_for(order), before.numbers.size == before.deadlines.size
  require every at in order { 0 <= at < before.deadlines.size }
  require after == Runs { ..before, deadlines: after.deadlines, numbers: after.numbers }
  require before.deadlines.is_prefix_of(after.deadlines), before.numbers.is_prefix_of(after.numbers)

  claim after.is_valid_for(order)
}

proof fn well_formed_after_renumbering(before: OpenChains, renumbered: OpenChains) {
  spec after = OpenChains { ..renumbered, next_number: before.count }

  require before.is_well_formed(), renumbered.is_renumbered_from(before, before.count)

  claim after.is_well_formed() and identical(after.held(), before.held())
  claim before.count <= before.slots.size

  prove after.flows() == before.flows() and after.free_list() == before.free_list()
  prove after.age_list() == before.age_list()
  prove after.runs()
    == Runs { ..before.runs(), numbers: after.runs().numbers, next_number: before.count }
  prove after.runs().numbers_follow(after.by_age)
  prove after.runs().has_starts_of(after.by_age)
}
