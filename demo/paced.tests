import system { FakeLog, FakeStdout }

const readme: Str = embed "../README.md"
const source: Str = embed "paced.stet"

test "the paced gateway is the one in README.md, and prints what that shows" {
  var stdout = FakeStdout.new()
  code = with Console = edit stdout, Log = FakeLog.new() { main() }
  expect code == 0
  expect readme.contains("That prints:\n\n```\n{stdout.out.utf8_lossy()}```")

  (_, after_import) = source.cut_text("import coalesce")
  expect after_import is some(program)
    and readme.contains("```stet\nimport net/coalesce{program}```")
}
