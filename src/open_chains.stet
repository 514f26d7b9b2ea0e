// The table of chains that are waiting for more packets. This file has its slots, and starts, grows
// and closes the chain in one. The other jobs each have a part in open_chains/, with its own
// lemmas:
//
//   by_flow      finds a flow's slot
//   free_list    hands out slots, and takes them back
//   age_list     keeps the chains in order of age
//   runs         knows where their deadlines are out of that order
//   expiry       finds the chains that are due, from those two
//   well_formed  says how the parts agree with each other, for the proofs
//
// A slot has the fields of every job, so that one lookup finds all that a chain needs.

part open_chains/age_list, open_chains/by_flow, open_chains/expiry, open_chains/free_list
part open_chains/runs, open_chains/well_formed

import ./chain { Chain, ChainSize }
import ./deadline_tree { DeadlineTree, no_deadline }
import ./deliveries { Deliveries }
import ./flow_index { FlowIndex }
import ./ledger { Held, are_same_once_expired, due_chains, not_due }
import ./packet { RawHeader }
import ./payload { Fragment }
import ./receiver { seen_in_packet }
import ./reader { Reader }
import ./slot_lists { SlotIndex, max_slot_count, nowhere, place_of, slot_at }

// A chain stays in one slot until it ends. The slot is then reused, along with the chain's list if
// that's short, so that ordinary traffic doesn't allocate.
type Slot {
  chain: Chain = Chain.empty(),
  deadline: MonotonicTime = MonotonicTime.distant_past(),
  // A newer chain has a higher number.
  number: Int = 0,
  older: SlotIndex = nowhere,
  newer: SlotIndex = nowhere,
  // The next free slot, if this one isn't open.
  next_free: SlotIndex = nowhere,
}

fn Slot.is_open(self) -> Bool { @chain.packet_count() > 0 }

internal type OpenChains {
  slots: List<Slot> = [],
  by_flow: FlowIndex = FlowIndex.new(),
  // The list by age. For the proofs, `by_age` has the slots that it should visit.
  internal readonly count: Int = 0,
  internal readonly oldest: SlotIndex = nowhere,
  newest: SlotIndex = nowhere,
  by_age: ProofOnly<List<SlotIndex>> = proof_only([]),
  // The free list, and the slots that it should visit.
  first_free: SlotIndex = nowhere,
  free: ProofOnly<List<SlotIndex>> = proof_only([]),
  // The runs. The tree has the deadline of each chain that's due before the next older one.
  next_number: Int = 0,
  run_starts: DeadlineTree = DeadlineTree.new(),
}

internal fn OpenChains.new() -> OpenChains {
  claim result.is_well_formed() and result.held().is_empty()

  OpenChains {}
}

// The open chains, oldest first. The methods' claims say what they do to this list.
internal spec fn OpenChains.held(self) -> [Held] {
  opaque

  claim result.size == @by_age.size

  @by_age.map(at => held_in(@slots, at))
}

spec fn held_in(slots: [Slot], at: Int) -> Held {
  slot = slots.get(at) else Slot {}
  Held { chain: slot.chain, deadline: slot.deadline }
}

internal spec fn OpenChains.deadlines(self) -> [MonotonicTime] {
  @held().map(held => held.deadline)
}

internal spec fn OpenChains.is_open(self, at: Int) -> Bool { @place(at) < @by_age.size }

// Where an open slot's chain is in `held()`.
internal spec fn OpenChains.place(self, at: Int) -> Int { place_of(@by_age, at) }

internal spec fn OpenChains.chain_at(self, at: Int) -> Chain {
  require @is_open(at)

  @held()[@place(at)].chain
}

inline fn OpenChains.slot(self, at: SlotIndex) -> edit Slot {
  @slots.get(at) else panic("an index that's used is that of a slot")
}

// Starts a chain for a flow that has none, and returns where it is.
internal inline fn OpenChains.add(
  edit self,
  first: RawHeader,
  take fragment: Fragment,
  deadline: MonotonicTime,
) -> SlotIndex {
  require fragment.size == first.payload_size()
  proved require @is_well_formed()
  proved require every held in @held() { held.chain.flow() != first.flow() }

  claim never panics
  claim terminates
  claim @is_well_formed() and @count == old @count + 1
  claim @is_open(result) and @place(result) == (old self).held().size
  claim @held().last() is some(added)
    and identical(@held(), (old self).held() + [added])
    and added.deadline == deadline
    and added.chain.header == first.decoded()
    and added.chain.size == first.payload_size()
    and every flow: u32 {
      added.chain.seen(flow) == seen_in_packet(first.decoded(), (old fragment).bytes(), flow)
    }

  if @next_number == Int.max_value() { @renumber() }
  if @first_free == nowhere { @grow() }
  at = @first_free
  spec before = self
  prove not @flows().has(first.flow()) by { held_is_open_slots(self) }
  @join_index(at, first.flow())
  @leave_free_list(at)
  @join_runs(at, deadline)
  @join_age_list(at)
  spec attached = self
  @slot(at).chain.start(first, fragment)
  proof {
    lists_ignore_chain(attached, self, at)
    well_formed_after_add(before, self, at)
  }

  at
}

// Adds a packet that a slot's chain accepts, under the joiner's largest size.
internal inline fn OpenChains.append(
  edit self,
  at: SlotIndex,
  next: RawHeader,
  take fragment: Fragment,
  max_size: ChainSize,
) {
  require fragment.size == next.payload_size(), @accepts(at, next, max_size)
  proved require @is_well_formed(), @is_open(at)

  claim never panics
  claim terminates
  claim @is_well_formed() and @changes_one_chain_of(old self, at)
  claim @chain_at(at).size == (old self).chain_at(at).size + next.payload_size()
  claim every flow: u32 {
    @chain_at(at).seen(flow)
      == (old self).chain_at(at).seen(flow)
        + seen_in_packet(next.decoded(), (old fragment).bytes(), flow)
  }

  proof open_slot_is_held(self, at)
  @slot(at).chain.append(next, fragment, max_size)
  proof chain_can_grow(old self, self, at)
}

internal inline fn OpenChains.accepts(
  self,
  at: SlotIndex,
  next: RawHeader,
  max_size: ChainSize,
) -> Bool {
  @slots.get(at) is some(slot) and slot.chain.accepts(next, max_size)
}

// Adds the reader's packets to a slot's chain, for as long as it accepts them.
internal inline fn OpenChains.append_burst(
  edit self,
  at: SlotIndex,
  edit reader: Reader,
  max_size: ChainSize,
) {
  proved require @is_well_formed(), @is_open(at)

  claim never panics
  claim terminates
  claim @is_well_formed() and @changes_one_chain_of(old self, at)
  claim @chain_at(at).size <= max((old self).chain_at(at).size, max_size)
  claim reader.offset >= old reader.offset
  claim every flow: u32 {
    @chain_at(at).seen(flow) + reader.unread(flow)
      == (old self).chain_at(at).seen(flow) + (old reader).unread(flow)
  }

  proof open_slot_is_held(self, at)
  @slot(at).chain.append_burst(edit reader, max_size)
  proof chain_can_grow(old self, self, at)
}

internal spec fn OpenChains.changes_one_chain_of(self, before: OpenChains, at: Int) -> Bool {
  place = before.place(at)
  @is_open(at)
    and @by_age == before.by_age
    and @count == before.count
    and identical(@held(), before.held().with_item_at(place, @held()[place]))
    and @held()[place].deadline == before.held()[place].deadline
    and @held()[place].chain.flow() == before.held()[place].chain.flow()
}

internal inline fn OpenChains.is_complete(self, at: SlotIndex, max_size: ChainSize) -> Bool {
  proved require @is_well_formed(), @is_open(at)

  claim never panics
  claim result == not @chain_at(at).may_wait(max_size)

  @slot(at).chain.is_complete(max_size)
}

// Lends a slot's chain to `deliver`, and frees the slot.
internal fn OpenChains.close(
  edit self,
  at: SlotIndex,
  edit deliveries: Deliveries,
  deliver: fn(edit Chain),
) {
  spec place = (old self).place(at)

  proved require @is_well_formed(), @is_open(at)

  claim @is_well_formed() and @count == old @count - 1
  claim identical(@held(), (old self).held().without(place))
  claim @by_age == (old @by_age).without(place)
  claim identical(deliveries.chains, old deliveries.chains + [(old self).held()[place].chain])
  claim @runs().has_lost_one_of((old self).runs(), old @by_age, place)

  @detach(at)
  spec detached = self
  deliveries.lend(edit @slot(at).chain, deliver)
  proof well_formed_after_close(old self, detached, self, at)
}

// Takes a slot out of everything that leads to its chain, and makes it the next to be reused.
inline fn OpenChains.detach(edit self, at: SlotIndex) {
  proved require @is_well_formed(), @is_open(at)

  claim never panics
  claim terminates
  claim 0 <= at < @slots.size and @is_detached_from(old self, at)
  claim identical(@slots[at].chain, (old @slots)[at].chain)
  claim @by_age == (old @by_age).without((old self).place(at)) and @count == old @count - 1
  claim @runs().has_lost_one_of((old self).runs(), old @by_age, (old self).place(at))

  @leave_index(at)
  @join_free_list(at)
  @leave_runs(at)
  @leave_age_list(at)
}
