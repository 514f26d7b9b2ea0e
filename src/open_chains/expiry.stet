// Finds the chains that are due, and the next deadline.
//
// The deadlines are in order within each run (runs.stet). So only the oldest chain and the first of
// each later run have to be looked at, and a run is only followed for as long as its chains are
// due.

part of open_chains

internal fn OpenChains.next_deadline(self) -> MonotonicTime? {
  proved require @is_well_formed()

  claim never panics
  claim terminates
  claim (result is none) == @held().is_empty()
  claim if result is some(next) { @deadlines().has(next) }

  claim if result is some(next) {
    every held in @held() { next <= held.deadline }
  }

  proof {
    age_list_leads_to(self, 0)
    run_starts_are_open(self)
    earliest_starts_a_run(self, @by_age.size)
  }

  oldest = try @slots.get(@oldest)
  min(oldest.deadline, @run_starts.earliest())
}

// Closes the chains that are due, oldest first.
internal fn OpenChains.close_due(
  edit self,
  now: MonotonicTime,
  edit deliveries: Deliveries,
  deliver: fn(edit Chain),
) {
  spec all = (old self).held()

  proved require @is_well_formed()

  claim @is_well_formed() and @count <= old @count
  claim identical(@held(), not_due(all, now))
  claim identical(deliveries.chains, old deliveries.chains + due_chains(all, now))

  proof age_list_leads_to(self, 0)
  @close_while_due(@oldest, now, edit deliveries, deliver)
  proof age_list_leads_to(self, 0)
  if @count > 0 and @run_starts.earliest() <= now {
    starts = @due_run_starts(now)
    spec numbers = @runs().numbers
    for done, start in starts {
      invariant @is_well_formed() and @count <= old @count and @runs().numbers == numbers
      invariant are_same_once_expired(@held(), deliveries.chains, all, old deliveries.chains, now)

      // The oldest chain isn't due, so the oldest one that is starts a run.
      invariant @held().is_empty() or @held()[0].deadline > now

      // The runs that have been passed have nothing due.
      invariant every at: SlotIndex {
        if @run_starts.get(at) <= now { starts[done..].has(at) }
      }

      // It has gone already, if all of the run before it was due.
      if @run_starts.get(start) <= now {
        proof oldest_due_run_is_first(self, start, now)
        @close_while_due(start, now, edit deliveries, deliver)
      }
    }
  }

  proof {
    none_is_due_before(self, @by_age.size, now)
    ledger.none_is_due(@held(), now)
  }
}

// The first chain of each later run that has one due, oldest first.
fn OpenChains.due_run_starts(self, now: MonotonicTime) -> List<SlotIndex> {
  spec numbers = @runs().numbers

  proved require @is_well_formed(), now < no_deadline

  claim never panics
  claim terminates
  claim every at: SlotIndex {
    if @run_starts.get(at) <= now { result.has(at) }
  }

  claim every j, at in result {
    0 <= at < numbers.size and every i in 0..j {
      numbers.get(result[i]) is some(number) and number <= numbers[at]
    }
  }

  proof run_starts_are_open(self)
  var numbered = @run_starts.due(now).map(at => (@slot(at).number, at))
  numbered.sort()
  numbered.map(((_, at)) => at)
}

// Closes a chain and those after it, up to the first that isn't due.
internal fn OpenChains.close_while_due(
  edit self,
  first: SlotIndex,
  now: MonotonicTime,
  edit deliveries: Deliveries,
  deliver: fn(edit Chain),
) {
  spec all = (old self).held()
  spec place = (old self).place(first)

  proved require @is_well_formed(), first == slot_at(@by_age, @place(first))
  proved require every i in 0..@place(first) { @held()[i].deadline > now }

  claim @is_well_formed() and @count <= old @count
  claim @runs().numbers == (old self).runs().numbers
  claim @held().is_empty() or @held()[0].deadline > now
  claim are_same_once_expired(@held(), deliveries.chains, all, old deliveries.chains, now)
  claim every other: SlotIndex {
    if @run_starts.get(other) <= now < no_deadline {
      other != first and (old @run_starts).get(other) <= now
    }
  }

  var at = first
  while @slots.get(at) is some(Slot { deadline, newer, .. }) and deadline <= now {
    invariant place <= @by_age.size and at == slot_at(@by_age, place)

    // No older chain is due, so they're delivered oldest first.
    invariant every i in 0..place { @held()[i].deadline > now }

    // Closing a chain only does part of what expiring would.
    invariant are_same_once_expired(@held(), deliveries.chains, all, old deliveries.chains, now)
    invariant every other: SlotIndex {
      if other != at and @run_starts.get(other) <= now < no_deadline {
        other != first and (old @run_starts).get(other) <= now
      }
    }

    decreases @count

    proof {
      age_list_leads_to(self, place)
      ledger.oldest_due_comes_first(@held(), place, now)
    }

    @close(at, edit deliveries, deliver)
    at = newer
  }

  proof {
    age_list_leads_to(self, place)
    run_starts_are_open(self)
  }
}

// Among the first `end` chains, none is due before the oldest and all those that start a run.
proof fn earliest_starts_a_run(open: OpenChains, end: Int) {
  require open.is_well_formed(), 0 <= end <= open.by_age.size
  decreases end

  claim every i in 0..end {
    min(open.held()[0].deadline, open.run_starts.earliest()) <= open.held()[i].deadline
  }

  if end > 1 {
    earliest_starts_a_run(open, end - 1)
    chain_follows_or_starts_run(open, end - 1)
  }
}

proof fn none_is_due_before(open: OpenChains, end: Int, now: MonotonicTime) {
  require open.is_well_formed(), 0 <= end <= open.by_age.size
  require open.held().is_empty() or open.held()[0].deadline > now
  require every i in 0..end { open.run_starts.get(open.by_age[i]) > now }
  decreases end

  claim every i in 0..end { open.held()[i].deadline > now }

  if end > 1 {
    none_is_due_before(open, end - 1, now)
    chain_follows_or_starts_run(open, end - 1)
  }
}

// Of the due chains that start a run, the one with the lowest number is the oldest due chain.
proof fn oldest_due_run_is_first(open: OpenChains, start: SlotIndex, now: MonotonicTime) {
  spec numbers = open.runs().numbers

  require open.is_well_formed(), open.run_starts.get(start) <= now, now < no_deadline
  require open.held().is_empty() or open.held()[0].deadline > now
  require 0 <= start < numbers.size
  require every at in 0..numbers.size {
    if open.run_starts.get(at) <= now { numbers[start] <= numbers[at] }
  }

  claim start == slot_at(open.by_age, open.place(start))
  claim every i in 0..open.place(start) { open.held()[i].deadline > now }

  run_starts_are_open(open)
  prove open.runs().numbers_follow(open.by_age)

  none_is_due_before(open, open.place(start), now)
}
