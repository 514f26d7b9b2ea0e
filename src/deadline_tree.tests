fn time_at(micros: u8) -> MonotonicTime { MonotonicTime.distant_past() + Int(micros) * 1us }

test "it finds what a search of every slot would" (changes: List<(u8, u8?, u8)>) {
  var tree = DeadlineTree.new(), model = List.filled(256, no_deadline)
  for (slot, deadline, now) in changes {
    model[slot] = deadline.map(time_at) else no_deadline
    tree.set(slot, model[slot])
    expect tree.get(slot) == model[slot] and tree.earliest() == model.min()
    expect tree.due(time_at(now))
      == List.filled_by(256, at => at).filter(at => model[at] <= time_at(now))
  }
}
