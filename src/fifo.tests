import tasks

test "items come out in order, as it grows and shrinks" (bursts: List<(u8, u8)>) {
  var fifo = Fifo<Int>.new(), pushed = 0, popped = 0
  for (pushes, pops) in bursts {
    for _ in 0..pushes {
      fifo.push(pushed)
      pushed += 1
    }

    for _ in 0..min(Int(pops), pushed - popped) {
      expect fifo.first() == popped and fifo.pop() == popped
      popped += 1
    }

    expect fifo.is_empty() == (popped == pushed)
  }
}

test "8 MB of items pass through 100 queues in 1 MB, though none is left empty" {
  fifos = tasks.isolated(limits: tasks.Limits { memory: 1 << 20 }, () => {
    List.filled_by(100, _ => {
      var fifo = Fifo<Int>.new()
      for item in 0..=10_000 { fifo.push(item) }
      for _ in 0..10_000 { _ = fifo.pop() }
      fifo
    })
  })

  expect fifos.all(fifo => fifo.first() == 10_000)
}
