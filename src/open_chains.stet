// The chains that are waiting for more packets. A hash table finds a flow's chain, and a linked
// list keeps them in order of age, so that nothing has to search through all of them.

import ./chain { Chain }
import ./packet { RawHeader }
import ./payload { Fragment }
import ./reader { Reader }

// A slot's index, or `nowhere`. Looking that up with `get` finds nothing, which ends a list.
internal type Link = Int

const nowhere = -1

// Most buckets are kept empty, since the processor can't predict a collision.
const buckets_per_slot = 8

// A chain stays in one slot until it ends. The slot is then reused, along with the chain's list, so
// that steady traffic doesn't allocate.
type Slot {
  chain: Chain = Chain.empty(),
  deadline: MonotonicTime = MonotonicTime.distant_past(),
  older: Link = nowhere,
  newer: Link = nowhere,
  // The next slot in the same bucket or, if this one isn't open, the next free slot.
  next: Link = nowhere,
}

fn Slot.is_open(self) -> Bool { @chain.packet_count() > 0 }

internal type OpenChains {
  slots: List<Slot> = [],
  buckets: List<Link> = [nowhere],
  internal readonly count: Int = 0,
  internal readonly oldest: Link = nowhere,
  newest: Link = nowhere,
  first_free: Link = nowhere,
  // Whether no chain is due before an older one. That's so unless the caller's times went backward.
  is_in_order: Bool = true,
} where not buckets.is_empty()

internal fn OpenChains.new() -> OpenChains { OpenChains {} }

// The open chains' deadlines, found without the lists that the code relies on.
internal spec fn OpenChains.deadlines(self) -> [MonotonicTime] {
  @slots.filter(slot => slot.is_open()).map(slot => slot.deadline)
}

// What the methods below rely on, and keep true.
internal spec fn OpenChains.is_well_formed(self) -> Bool {
  open = range_list(0, @slots.size).filter(at => @slots[at].is_open())
  free = range_list(0, @slots.size).filter(at => not @slots[at].is_open())
  by_age = followed(@slots.map(slot => slot.newer), @oldest, @slots.size)
  next = @slots.map(slot => slot.next)
  in_buckets = @buckets.flat_map(first => followed(next, first, @slots.size))

  @count == open.size
    and is_permutation(by_age, open)
    and by_age.reversed() == followed(@slots.map(slot => slot.older), @newest, @slots.size)
    and (not @is_in_order or by_age.map(at => @slots[at].deadline).is_sorted())
    and is_permutation(in_buckets, open)
    and open.all(at => @find(@slots[at].chain.flow()) == at)
    and is_permutation(followed(next, @first_free, @slots.size), free)
    and open.all(at => @slots[at].chain.is_unedited())
}

// The list that starts at a link. If it's broken or too long, it ends with `nowhere`.
spec fn followed(links: [Link], at: Link, max_size: Int) -> [Link] {
  decreases max_size

  if at == nowhere { return [] }
  if max_size <= 0 or not 0 <= at < links.size { return [nowhere] }
  [at] + followed(links, links[at], max_size - 1)
}

inline fn OpenChains.slot(self, at: Link) -> edit Slot {
  @slots.get(at) else panic("a link that's followed leads to a slot")
}

// Where the flow's chain is, if it has one.
internal inline fn OpenChains.find(self, flow: u32) -> Link? {
  var at = @buckets[@bucket_of(flow)]
  while @slots.get(at) is some(slot) {
    if slot.chain.flow() == flow { return at }
    at = slot.next
  }

  none
}

// Starts a chain for a flow that has none, and returns where it is.
internal inline fn OpenChains.add(
  edit self,
  first: RawHeader,
  take fragment: Fragment,
  deadline: MonotonicTime,
) -> Link {
  require fragment.size == first.payload_size()

  if @first_free == nowhere { @grow() }
  at = @first_free
  @join_bucket(at, first.flow())
  @join_age_list(at, deadline)
  @slot(at).chain.start(first, fragment)
  at
}

// Adds a packet that a slot's chain accepts.
internal inline fn OpenChains.append(
  edit self,
  at: Link,
  next: RawHeader,
  take fragment: Fragment,
) {
  require fragment.size == next.payload_size(), @accepts(at, next)

  @slot(at).chain.append(next, fragment)
}

internal inline fn OpenChains.accepts(self, at: Link, next: RawHeader) -> Bool {
  @slots.get(at) is some(slot) and slot.chain.accepts(next)
}

// Adds the reader's packets to a slot's chain, for as long as it accepts them.
internal inline fn OpenChains.append_burst(edit self, at: Link, edit reader: Reader) {
  @slot(at).chain.append_burst(edit reader)
}

internal inline fn OpenChains.is_complete(self, at: Link) -> Bool { @slot(at).chain.is_complete() }

// Lends a slot's chain to `deliver`, and frees the slot.
internal fn OpenChains.close(edit self, at: Link, deliver: fn(edit Chain)) {
  @leave_age_list(at)
  @leave_bucket(at)

  edit chain = @slot(at).chain
  deliver(edit chain)
  chain.clear()
}

// Closes the chains that are due, oldest first.
internal fn OpenChains.close_due(edit self, now: MonotonicTime, deliver: fn(edit Chain)) {
  var at = @oldest, last_kept = MonotonicTime.distant_past(), is_in_order = true
  while @slots.get(at) is some(Slot { deadline, newer, .. }) {
    if deadline <= now {
      @close(at, deliver)
    } else {
      if @is_in_order { return }
      if deadline < last_kept { is_in_order = false }
      last_kept = deadline
    }

    at = newer
  }

  @is_in_order = is_in_order
}

internal fn OpenChains.next_deadline(self) -> MonotonicTime? {
  if @is_in_order { return @slots.get(@oldest)?.deadline }
  var earliest: MonotonicTime? = none
  for slot in @slots {
    if slot.is_open() { earliest = min(slot.deadline, earliest else slot.deadline) }
  }

  earliest
}

inline fn OpenChains.bucket_of(self, flow: u32) -> Size {
  // The top bits of a product with the golden ratio spread out flows that are numbered in turn.
  hash = (u64(flow) *% 0x9e37_79b9_7f4a_7c15).mul_high(u64(@buckets.size))
  Size(hash)
}

inline fn OpenChains.join_age_list(edit self, at: Link, deadline: MonotonicTime) {
  older = replace(edit @newest, at)
  if edit @slots.get(older) is some(slot) {
    slot.newer = at
    if slot.deadline > deadline { @is_in_order = false }
  } else {
    @oldest = at
  }

  @count += 1

  edit slot = @slot(at)
  (slot.deadline, slot.older, slot.newer) = (deadline, older, nowhere)
}

inline fn OpenChains.leave_age_list(edit self, at: Link) {
  Slot { older, newer, .. } = @slot(at)
  if edit @slots.get(older) is some(slot) { slot.newer = newer } else { @oldest = newer }
  if edit @slots.get(newer) is some(slot) { slot.older = older } else { @newest = older }
  @count -= 1
}

// Moves the first free slot to the front of a flow's bucket.
inline fn OpenChains.join_bucket(edit self, at: Link, flow: u32) {
  bucket = @bucket_of(flow)
  next = replace(edit @buckets[bucket], at)
  @first_free = replace(edit @slot(at).next, next)
}

// Moves a slot from its bucket to the front of the free list.
inline fn OpenChains.leave_bucket(edit self, at: Link) {
  bucket = @bucket_of(@slot(at).chain.flow())
  next = @slot(at).next
  var before = @buckets[bucket]
  if before == at {
    @buckets[bucket] = next
  } else {
    while @slot(before).next != at { before = @slot(before).next }
    @slot(before).next = next
  }

  @slot(at).next = replace(edit @first_free, at)
}

// Adds a free slot, when all the others are open.
fn OpenChains.grow(edit self) {
  needed = (@slots.size + 1) * buckets_per_slot
  if @buckets.size < needed {
    @buckets = List.filled(max(needed, @buckets.size * 2), nowhere)
    for at in 0..@slots.size {
      bucket = @bucket_of(@slots[at].chain.flow())
      @slots[at].next = replace(edit @buckets[bucket], at)
    }
  }

  @first_free = @slots.size
  @slots.push(Slot {})
}
