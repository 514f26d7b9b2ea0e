import system { FakeLog, FakeStdout }

const readme: Str = embed "../README.md"
const source: Str = embed "first.stet"

test "the first gateway is the one in README.md, and prints what that says" {
  var stdout = FakeStdout.new()
  code = with Console = edit stdout, Log = FakeLog.new() { main() }
  expect code == 0
  expect stdout.out.utf8_lossy() == "0: Hello, |w\n8: orld\n"

  (_, after_import) = source.cut_text("import coalesce")
  expect after_import is some(program)
    and readme.contains("```stet\nimport net/coalesce{program}```")
}
