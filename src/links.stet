// What it means for links to form a list, and lemmas for taking a slot out of one.
// `links` has each slot's link, and `order` is the slots that the list should visit.

// A slot's index, or `nowhere`. Looking that up with `get` finds nothing, which ends a list.
internal type Link = Int

internal const nowhere = -1

internal spec fn link_to(order: [Int], place: Int) -> Int {
  if 0 <= place < order.size { order[place] } else { nowhere }
}

// How many slots come before this one. They all come before `nowhere`.
internal spec fn place_of(order: [Int], at: Int) -> Int {
  claim 0 <= result <= order.size

  order.find(at) else order.size
}

internal spec fn has_no_repeats(order: [Int]) -> Bool {
  every j in 0..order.size {
    every i in 0..j { order[i] != order[j] }
  }
}

// Following the links from `first` visits the slots in order, and then ends.
internal spec fn is_list(first: Int, links: [Int], order: [Int]) -> Bool {
  first == link_to(order, 0) and has_no_repeats(order) and every place, at in order {
    0 <= at < links.size and links[at] == link_to(order, place + 1)
  }
}

internal spec fn is_backward_list(last: Int, links: [Int], order: [Int]) -> Bool {
  last == link_to(order, order.size - 1) and every place, at in order {
    0 <= at < links.size and links[at] == link_to(order, place - 1)
  }
}

// The links after one is set. Setting the link of `nowhere` does nothing.
internal spec fn relinked(links: [Int], from: Int, to: Int) -> [Int] {
  if 0 <= from < links.size { links.with_item_at(from, to) } else { links }
}

internal proof fn list_after_removal(first: Int, links: [Int], order: [Int], place: Int) {
  require is_list(first, links, order), 0 <= place < order.size

  spec next = link_to(order, place + 1)

  claim is_list(
    if place == 0 { next } else { first },
    relinked(links, link_to(order, place - 1), next),
    order.without(place),
  )
}

internal proof fn backward_list_after_removal(last: Int, links: [Int], order: [Int], place: Int) {
  require is_backward_list(last, links, order), has_no_repeats(order), 0 <= place < order.size

  spec previous = link_to(order, place - 1)

  claim is_backward_list(
    if place == order.size - 1 { previous } else { last },
    relinked(links, link_to(order, place + 1), previous),
    order.without(place),
  )
}
