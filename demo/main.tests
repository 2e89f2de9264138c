import system { FakeLog, FakeStdout }

test "the demo reports the dark fiber's gap, and blames the long fiber" {
  var stdout = FakeStdout.new()
  code = with Console = edit stdout, Log = FakeLog.new() { main() }
  printed = stdout.out.utf8_lossy()
  expect code == 0
  expect printed.contains("lost 16000 bytes from byte 24000\n")
  expect printed.contains("fiber 0 is late (lane 2, 2297 bits behind)\n")
  expect printed.contains("76000 of 132000 bytes arrived, and 16000 fell in a gap\n")
}
