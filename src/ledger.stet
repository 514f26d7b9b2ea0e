// The joiner's chains as plain lists. Only claims use this.

import ./chain { Chain }

internal spec data Held { chain: Chain, deadline: MonotonicTime }

internal spec fn chains_of(held: [Held]) -> [Chain] { held.map(each => each.chain) }

internal spec fn due_chains(held: [Held], now: MonotonicTime) -> [Chain] {
  opaque

  chains_of(held.filter(each => each.deadline <= now))
}

internal spec fn not_due(held: [Held], now: MonotonicTime) -> [Held] {
  opaque

  claim every each in result { each.deadline > now }

  held.filter(each => each.deadline > now)
}

internal proof fn next_is_due_or_not(held: [Held], place: Int, now: MonotonicTime) {
  spec next = held[place]
  spec before = held[..place]
  spec after = held[..place + 1]

  require 0 <= place < held.size

  claim if next.deadline <= now {
    identical(due_chains(after, now), due_chains(before, now) + [next.chain])
      and identical(not_due(after, now), not_due(before, now))
  } else {
    identical(due_chains(after, now), due_chains(before, now))
      and identical(not_due(after, now), not_due(before, now) + [next])
  }
}

internal proof fn none_is_due_from(held: [Held], place: Int, now: MonotonicTime) {
  require 0 <= place <= held.size, every i in place..held.size { held[i].deadline > now }
  decreases held.size - place

  claim identical(due_chains(held, now), due_chains(held[..place], now))
  claim identical(not_due(held, now), not_due(held[..place], now) + held[place..])

  if place < held.size {
    next_is_due_or_not(held, place, now)
    none_is_due_from(held, place + 1, now)
  }
}
