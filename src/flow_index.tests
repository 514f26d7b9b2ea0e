test "flows that share a cell are found as a Map would find them" (turns: List<u8>) {
  flows = [u32(0), 1597, 4181, 10_946]
  expect flows.all(flow => cell_of(flow) == cell_of(0))

  var index = FlowIndex.new(), model = Map<u32, SlotIndex>()
  for at, turn in turns {
    toggled = flows[turn % 4]
    if model.swap_remove(toggled) is none {
      model[toggled] = at
      index.add(toggled, at)
    } else {
      index.remove(toggled)
    }

    expect flows.all(flow => index.get(flow) == model.get(flow))
  }
}
