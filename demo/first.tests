import system { FakeLog, FakeStdout }
import ../tests/batches { batch_of, packet_of }

const readme: Str = embed "../README.md"
const source: Str = embed "first.stet"

test "the first gateway is the one in README.md, and prints what that says" {
  var stdout = FakeStdout.new()
  with Console = edit stdout, Log = FakeLog.new() { main() }
  expect stdout.out.utf8_lossy() == "0: Hello, |w\n8: orld\n"
  expect readme.contains("```\n{stdout.out.utf8_lossy()}```")

  (_, after_import) = source.cut_text("import coalesce")
  expect after_import is some(program)
    and readme.contains("```stet\nimport net/coalesce{program}```")
}

fn printed_for(bytes: [u8]) -> Text {
  var stdout = FakeStdout.new()
  with Console = edit stdout { relay(Frozen.of(copy bytes)) }
  stdout.out.utf8_lossy()
}

test "a stray byte is reported, and the packets before it are still sent" {
  greeting = batch_of([packet_of(1, 0, "Hello, "), packet_of(1, 7, "world")])
  expect printed_for(greeting[..] + [0])
    == "the packet at byte 44 of the batch is cut short\n0: Hello, |w\n8: orld\n"
}
