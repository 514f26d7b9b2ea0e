import ./packet { Header }

fn OpenChains.start_chain(edit self, flow: u32, deadline: MonotonicTime) {
  header = RawHeader.read(Header { flow, position: 0 }.encode(1), 0)
  _ = @add(header, Fragment { batch: Frozen.of([u8(0)]), start: 0, size: 1 }, deadline)
}

test "due chains still come out oldest first when their numbers run out" {
  start = MonotonicTime.distant_past()
  var open = OpenChains { next_number: Int.max_value() - each(0..=6) }
  for flow, micros in [9, 4, 9, 3, 9, 2] { open.start_chain(u32(flow), start + micros * 1us) }

  var deliveries = Deliveries.new(), flows = List<u32>()
  open.close_due(start + 5us, edit deliveries, (edit chain) => flows.push(chain.header.flow))
  expect flows == [1, 3, 5]
}
