import system { FakeLog, FakeStdout }

test "the demo prints what README.md shows" {
  var stdout = FakeStdout.new()
  code = with Console = edit stdout, Log = FakeLog.new() { main() }
  expect code == 0
  expect stdout.out.utf8_lossy().lines() == [
    "1000 lookups in a tree of 20000 keys",
    "van Emde Boas: 17014 -> 11494 cache lines, same answers",
    "by traffic: 17014 -> 7031 cache lines, same answers",
  ]
}
