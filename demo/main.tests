import system { FakeLog, FakeStdout }

test "the demo joins, cuts and delivers all three flows" {
  var stdout = FakeStdout.new()
  with Console = edit stdout, Log = FakeLog.new() { main() }
  expect stdout.out.utf8_lossy().trim_end() == """
    The first batch is all held.
    The second has the end of a message, a gap and an urgent packet.
      flow 1: 3 packets
        at 0: [The quick ][br]
        at 12: [own fox ][jump]
        at 24: [s.] end of message
      flow 2: 2 packets
        at 0: [one ][two ]
      flow 3: 1 packet
        at 0: [stop] urgent
    Nothing more comes, so a timer ends the last chain.
      flow 2: 1 packet
        at 14: [four]
    """
}
