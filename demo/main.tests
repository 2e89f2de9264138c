import system { FakeLog, FakeStdout }

test "the demo reports the dark fiber's gap, and blames the long fiber" {
  var stdout = FakeStdout.new()
  code = with Console = edit stdout, Log = FakeLog.new() { main() }
  printed = stdout.out.utf8_lossy()
  expect code == 0
  expect printed.contains("lost 15872 bytes from byte 23808\n")
  expect printed.contains("fiber 0 is late (lane 2, 2297 bits behind)\n")
  expect printed.contains("75392 of 132000 bytes arrived, and 15872 fell in a gap\n")
}

test "the demo warns of a fading fiber, which loses nothing" {
  var stdout = FakeStdout.new()
  _ = with Console = edit stdout, Log = FakeLog.new() { main() }
  printed = stdout.out.utf8_lossy()
  expect printed.contains("fiber 1 is ok and fading (lane 0, 0 bits behind)\n")
  expect printed.contains("132000 of 132000 bytes arrived, and 0 fell in a gap\n")
}
