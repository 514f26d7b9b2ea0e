// What it means for slots to form a linked list, and lemmas for taking a slot out of one. `next`
// has the slot that each one leads to, and `order` is the slots that the list should visit.

// A slot's index in the table of open chains, or `nowhere`. Looking that up with `get` finds
// nothing, which ends a list.
internal type SlotIndex = Int

internal const nowhere = -1

// The most items that a List has room for. The table keeps its slots in one, so it never has more.
internal const max_slot_count = 1 << 48

internal spec fn slot_at(order: [Int], place: Int) -> Int {
  if 0 <= place < order.size { order[place] } else { nowhere }
}

// How many slots come before this one. They all come before `nowhere`.
internal spec fn place_of(order: [Int], at: Int) -> Int {
  claim 0 <= result <= order.size

  order.find(at) else order.size
}

internal spec fn has_no_repeats(order: [Int]) -> Bool {
  every j in 0..order.size {
    every i in 0..j { order[i] != order[j] }
  }
}

// Following the list from `first` visits the slots in order, and then ends.
internal spec fn is_list(first: Int, next: [Int], order: [Int]) -> Bool {
  first == slot_at(order, 0) and has_no_repeats(order) and every place, at in order {
    0 <= at < next.size and next[at] == slot_at(order, place + 1)
  }
}

internal spec fn is_backward_list(last: Int, next: [Int], order: [Int]) -> Bool {
  last == slot_at(order, order.size - 1) and every place, at in order {
    0 <= at < next.size and next[at] == slot_at(order, place - 1)
  }
}

// Where each slot leads once `from` leads to `to`. Nothing changes if `from` is `nowhere`.
internal spec fn redirected(next: [Int], from: Int, to: Int) -> [Int] {
  if 0 <= from < next.size { next.with_item_at(from, to) } else { next }
}

internal proof fn list_after_removal(first: Int, next: [Int], order: [Int], place: Int) {
  require is_list(first, next, order), 0 <= place < order.size

  spec following = slot_at(order, place + 1)

  claim is_list(
    if place == 0 { following } else { first },
    redirected(next, slot_at(order, place - 1), following),
    order.without(place),
  )
}

internal proof fn backward_list_after_removal(last: Int, next: [Int], order: [Int], place: Int) {
  require is_backward_list(last, next, order), has_no_repeats(order), 0 <= place < order.size

  spec previous = slot_at(order, place - 1)

  claim is_backward_list(
    if place == order.size - 1 { previous } else { last },
    redirected(next, slot_at(order, place + 1), previous),
    order.without(place),
  )
}
