import system { FakeLog, FakeStdout }

test "the sweep finds every spark, and the map shrinks back" {
  var stdout = FakeStdout.new()
  code = with Console = edit stdout, Log = FakeLog.new() { main() }
  expect code == 0
  printed = stdout.out.utf8_lossy()
  expect printed.contains("frame 120: 10000 sparks, room for 16384\n")
  expect printed.contains("frame 224: 0 sparks, room for 8\n")
}
