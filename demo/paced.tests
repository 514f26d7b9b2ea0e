import system { FakeLog, FakeStdout }

const readme: Str = embed "../README.md"
const source: Str = embed "paced.stet"

test "the paced gateway is the one in README.md, and prints what that shows" {
  var stdout = FakeStdout.new()
  with Console = edit stdout, Log = FakeLog.new() { main() }
  expect readme.contains("That prints:\n\n```\n{stdout.out.utf8_lossy()}```")

  (_, after_import) = source.cut_text("import coalesce")
  expect after_import is some(program)
    and readme.contains("```stet\nimport net/coalesce{program}```")
}

fn printed_by(take gateway: Gateway, batches: [List<u8>]) -> List<Text> {
  var stdout = FakeStdout.new()
  with Console = edit stdout { gateway.run(batches.map(bytes => Frozen.of(bytes))) }
  stdout.out.utf8_lossy().lines().map(line => copy line)
}

fn three_messages() -> List<u8> {
  var bytes = List<u8>()
  for (flow, payload) in [(u32(1), "A long, slow message"), (2, "Hi"), (3, "One too many")] {
    Packet { header: Header { flow, position: 0, ends_message: true }, payload }.write(edit bytes)
  }

  bytes
}

test "a stray byte is reported, and all the same pieces are sent" {
  gateway = Gateway.new(link_size: 24, capacity: 100)
  var printed = printed_by(gateway, [three_messages() + [0]])
  report = printed.find("the packet at byte 82 of the batch is cut short") else panic("no report")
  printed.remove(report)
  expect printed == printed_by(gateway, [three_messages()])
}

test "wherever a batch is cut, the gateway says so and sends the rest, and the next batch too" {
  kept = each(1..82)
  whole = if kept < 36 { 0 } else if kept < 54 { 36 } else { 54 }
  gateway = Gateway.new(link_size: 24, capacity: 1000)
  var printed = printed_by(gateway, [three_messages()[..kept], three_messages()])
  if kept > whole {
    expect printed.remove(0) == "the packet at byte {whole} of the batch is cut short"
  }

  expect printed == printed_by(gateway, [three_messages()[..whole], three_messages()])
}

test "a chain goes when it's due, though no batch arrives, and not before" {
  var bytes = List<u8>(), gateway = Gateway.new(link_size: 24, capacity: 100)
  gateway.joiner = Joiner.new(max_hold: 4500us)
  Packet { header: Header { flow: 1, position: 0 }, payload: "So" }.write(edit bytes)
  expect printed_by(gateway, [bytes]) == ["6 ms: flow 1 at 0: [So]"]
}

// What was printed for a flow's pieces, without the times.
fn pieces_of(flow: Int, printed: [Text]) -> List<Text> {
  printed.filter_map(line => line.cut_text(" ms: flow {flow} at ").1.map(piece => copy piece))
}

test "all three messages go out whole" {
  printed = printed_by(Gateway.new(link_size: 24, capacity: 100), [three_messages()])
  expect pieces_of(1, printed) == ["0: [A long, ]", "8: [slow mes]", "16: [sage] end"]
  expect pieces_of(2, printed) == ["0: [Hi] end"]
  expect pieces_of(3, printed) == ["0: [One too ]", "8: [many] end"]
}

// The routes differ, so that each packet is a chain, and one call delivers all three.
fn message_in_three_chains() -> List<u8> {
  var bytes = List<u8>()
  for i, payload in ["aaaabbbb", "ccccdddd", "e"] {
    header = Header { flow: 1, position: u32(8 * i), route: u32(i), ends_message: i == 2 }
    Packet { header, payload }.write(edit bytes)
  }

  bytes
}

test "a chain that's refused as full leaves no hole in its message" {
  printed = printed_by(Gateway.new(link_size: 20, capacity: 60), [message_in_three_chains()])
  expect pieces_of(1, printed)
    == ["0: [aaaa]", "4: [bbbb]", "8: [cccc]", "12: [dddd]", "16: [e] end"]
}
