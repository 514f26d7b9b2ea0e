// Keeps a deadline for some of a table's slots, and finds the earliest one or those that are due
// without going through the rest.
//
// Each slot is a node of a binary tree, whose root is slot 0. A node knows the earliest deadline at
// or below it, so a change only affects the nodes on the way up to the root.

import ./slot_lists { SlotIndex, max_slot_count }

// What a slot has until it's given a deadline.
internal const no_deadline: MonotonicTime = MonotonicTime.distant_future()

type Node { deadline: MonotonicTime = no_deadline, earliest: MonotonicTime = no_deadline }

internal type DeadlineTree { nodes: List<Node> = [] }
  claim every at in 0..@nodes.size { is_up_to_date(@nodes, at) }

spec fn is_up_to_date(nodes: [Node], at: Int) -> Bool {
  0 <= at < nodes.size
    and nodes[at].earliest == min(
      nodes[at].deadline,
      min(earliest_from(nodes, 2 * at + 1), earliest_from(nodes, 2 * at + 2)),
    )
}

fn earliest_from(nodes: [Node], at: SlotIndex) -> MonotonicTime {
  nodes.get(at)?.earliest else no_deadline
}

internal fn DeadlineTree.new() -> DeadlineTree {
  claim every at: SlotIndex { result.get(at) == no_deadline }

  DeadlineTree {}
}

internal fn DeadlineTree.get(self, at: SlotIndex) -> MonotonicTime {
  @nodes.get(at)?.deadline else no_deadline
}

internal fn DeadlineTree.set(edit self, slot: SlotIndex, deadline: MonotonicTime) {
  // The list of nodes has to have room for one at this index.
  proved require 0 <= slot < max_slot_count

  claim never panics
  claim terminates
  claim @get(slot) == deadline
  claim every other: SlotIndex { other == slot or @get(other) == (old self).get(other) }

  @nodes.grow_to(slot + 1, Node {})
  @nodes[slot].deadline = deadline
  var at = slot
  loop {
    invariant every other in 0..@nodes.size { other == at or is_up_to_date(@nodes, other) }
    decreases at

    below = min(earliest_from(@nodes, 2 * at + 1), earliest_from(@nodes, 2 * at + 2))
    earliest = min(@nodes[at].deadline, below)
    if replace(edit @nodes[at].earliest, earliest) == earliest or at == 0 { return }
    at = (at - 1) / 2
  }
}

internal fn DeadlineTree.earliest(self) -> MonotonicTime {
  claim every at: SlotIndex { result <= @get(at) } by { root_is_earliest(self, at) }
  claim result == no_deadline or any at: SlotIndex { @get(at) == result }

  proof earliest_is_a_deadline(self, 0)
  earliest_from(@nodes, 0)
}

// The slots whose deadlines are `now` or earlier.
internal fn DeadlineTree.due(self, now: MonotonicTime) -> List<SlotIndex> {
  proved require now < no_deadline

  claim never panics
  claim terminates
  claim every at in result { @get(at) <= now }
  claim every at: SlotIndex {
    if @get(at) <= now { result.has(at) }
  }

  // The root, and the other nodes that have something due at or below them, level by level.
  var found: List<SlotIndex> = [0], done = 0
  while found.get(done) is some(parent) {
    invariant every i, at in found { i <= at and (at == 0 or at < @nodes.size) }
    invariant every j in 0..found.size {
      every i in 0..j { found[i] < found[j] }
    }

    invariant found[found.size - 1] <= if done == 0 { 0 } else { 2 * found[done - 1] + 2 }
    invariant every at in found[..done] { @has_due_children_in(found, at, now) }
    decreases @nodes.size + 1 - done

    (left, right) = (2 * parent + 1, 2 * parent + 2)
    if earliest_from(@nodes, left) <= now { found.push(left) }
    if earliest_from(@nodes, right) <= now { found.push(right) }
    done += 1
  }

  prove every at: SlotIndex {
    if earliest_from(@nodes, at) <= now { found.has(at) }
  } by {
    search_misses_nothing(self, found, now, at)
  }

  found.retain(at => @get(at) <= now)
  found
}

spec fn DeadlineTree.has_due_children_in(self, found: [Int], at: Int, now: MonotonicTime) -> Bool {
  0 <= at <= @nodes.size
    and (earliest_from(@nodes, 2 * at + 1) > now or found.has(2 * at + 1))
    and (earliest_from(@nodes, 2 * at + 2) > now or found.has(2 * at + 2))
}

proof fn root_is_earliest(tree: DeadlineTree, at: SlotIndex) {
  decreases at

  claim earliest_from(tree.nodes, 0) <= earliest_from(tree.nodes, at) <= tree.get(at)

  if 0 < at < tree.nodes.size { root_is_earliest(tree, (at - 1) / 2) }
}

proof fn earliest_is_a_deadline(tree: DeadlineTree, from: SlotIndex) {
  spec earliest = earliest_from(tree.nodes, from)

  decreases tree.nodes.size - from

  claim earliest == no_deadline or any at: SlotIndex { tree.get(at) == earliest }

  if 0 <= from < tree.nodes.size and tree.get(from) != earliest {
    earliest_is_a_deadline(tree, 2 * from + 1)
    earliest_is_a_deadline(tree, 2 * from + 2)
  }
}

proof fn search_misses_nothing(
  tree: DeadlineTree,
  found: [Int],
  now: MonotonicTime,
  at: SlotIndex,
) {
  require now < no_deadline, found.has(0)
  require every parent in found { tree.has_due_children_in(found, parent, now) }
  decreases at

  claim if earliest_from(tree.nodes, at) <= now { found.has(at) }

  if 0 < at < tree.nodes.size { search_misses_nothing(tree, found, now, (at - 1) / 2) }
}
