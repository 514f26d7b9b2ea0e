import system { FakeLog, FakeStdout }

const readme: Str = embed "../README.md"
const source: Str = embed "paced.stet"

test "the paced gateway is the one in README.md, and prints what that shows" {
  var stdout = FakeStdout.new()
  code = with Console = edit stdout, Log = FakeLog.new() { main() }
  expect code == 0
  expect readme.contains("That prints:\n\n```\n{stdout.out.utf8_lossy()}```")

  (_, after_import) = source.cut_text("import coalesce")
  expect after_import is some(program)
    and readme.contains("```stet\nimport net/coalesce{program}```")
}

fn printed_by(take gateway: Gateway, batches: [List<u8>]) -> List<Text> {
  var stdout = FakeStdout.new()
  with Console = edit stdout { gateway.run(batches.map(bytes => Frozen.of(bytes))) }
  stdout.out.utf8_lossy().lines().map(line => copy line)
}

fn three_messages() -> List<u8> {
  var bytes = List<u8>()
  for (flow, payload) in [(u32(1), "A long, slow message"), (2, "Hi"), (3, "One too many")] {
    Packet { header: Header { flow, position: 0, ends_message: true }, payload }.write(edit bytes)
  }

  bytes
}

test "a stray byte is reported, and all the same pieces are sent" {
  gateway = Gateway.new(link_size: 24, capacity: 100)
  var printed = printed_by(gateway, [three_messages() + [0]])
  report = printed.find("the packet at byte 82 of the batch is cut short") else panic("no report")
  printed.remove(report)
  expect printed == printed_by(gateway, [three_messages()])
}
