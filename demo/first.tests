import system { FakeLog, FakeStdout }

const readme: [u8] = embed "../README.md"
const source: [u8] = embed "first.stet"

test "README.md shows just this code" {
  expect source.cut_bytes("\nimport ").1 is some(code)
    and readme.contains(concat(["```stet\nimport me/", code, "```"]))
}

test "it prints what README.md says" {
  var stdout = FakeStdout.new()
  code = with Console = edit stdout, Log = FakeLog.new() { main() }
  expect code == 0 and stdout.out.utf8_lossy() == "Wash has 5 votes\nDry has 4 votes\n"
  expect readme.contains(concat(["```text\n", stdout.out, "```"]))
}
