import system { FakeLog, FakeStdout }

test "the demo shows what its captions say" {
  var stdout = FakeStdout.new()
  code = with Console = edit stdout, Log = FakeLog.new() { main() }
  expect code == 0
  printed = stdout.out.utf8_lossy()
  [_, spilled, offered, grouped, opened, dissolved, _] =
    printed.split_text("\n\n").list() else panic("six pictures")
  expect spilled.contains("Notes    ____     Photos") and spilled.contains("has Clock, Books")
  expect offered.contains("[Photos Camera]?")
  expect grouped.contains("[Photos Camera] Clock") and grouped.contains("has Books")
  expect opened.contains("folder   Photos   Camera")
  expect dissolved.contains("Books    Camera") and dissolved.contains("Notes, Photos, Clock")
}
