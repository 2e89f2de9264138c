import system { FakeLog, FakeStdout }

test "the demo reports the dark fiber's gap, and blames the long fiber" {
  var stdout = FakeStdout.new()
  code = with Console = edit stdout, Log = FakeLog.new() { main() }
  printed = stdout.out.utf8_lossy()
  expect code == 0
  expect printed.contains("lost 15872 bytes from byte 23808\n")
  expect printed.contains("fiber 0 is late (lane 2, 2297 bits behind)\n")
  expect printed.contains("75392 of 132000 bytes arrived, and 15872 fell in a gap\n")
}
