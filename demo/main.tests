import system { FakeLog, FakeStdout }

test "the late row is reported, and then added in" {
  var stdout = FakeStdout.new()
  code = with Console = edit stdout, Log = FakeLog.new() { main() }
  expect code == 0

  lines = stdout.out.utf8_lossy().lines().map(line => line.words().list().join(" "))
  expect lines[1] == "store year region sales returns top_10_2023_north"
  expect lines.filter(line => line.starts_with("Conflict"))
    == [`Conflict: sales_2023_north of (store="A") could be "10" at index 0 or "2.5" at index 3`]
  expect lines.has("A 12.5 (absent)")
}
