fn lines_of(flows: [u32]) -> Lines {
  var lines = Lines.new(turn_size: 40)
  for flow in flows { lines.join(flow, 0) }
  lines
}

test "the higher of any two lines goes first" {
  high = each(1..64)
  low = each(0..high)
  var lines = lines_of([])
  lines.join(1, Priority(low))
  lines.join(2, Priority(high))
  expect lines.front() == 2
  lines.count_piece(16, none)
  expect lines.front() == 1
  lines.count_piece(16, none)
  expect lines.front() is none
}

test "a turn ends once it has reached its size, and the next one starts from nothing" {
  var lines = lines_of([1, 2])
  for (size, front) in [(20, 1), (19, 1), (16, 2), (20, 2), (20, 1), (39, 1)] {
    lines.count_piece(Size(size), 0)
    expect lines.front() == u32(front)
  }
}

test "a flow whose next piece has another priority joins the back of that line" {
  var lines = lines_of([1])
  lines.join(2, 5)
  lines.count_piece(16, 0)
  expect lines.front() == 1
  lines.count_piece(16, 9)
  expect lines.front() == 1
  lines.count_piece(16, none)
  expect lines.front() == 2
}

test "a turn that a higher priority interrupts goes on from where it stopped" {
  var lines = lines_of([1, 2])
  lines.count_piece(20, 0)
  lines.join(3, 1)
  lines.count_piece(30, none)
  expect lines.front() == 1
  lines.count_piece(20, 0)
  expect lines.front() == 2
}
