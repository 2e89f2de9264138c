import ../lanealign { Receiver }
import ./rig { frame_bytes, hit, lanes_of, play, random_bytes, rows }

test "with repair off, a fiber that keeps costing rows is fading, and still ok" {
  var fibers = lanes_of(random_bytes(rows(60)), 2), receiver = Receiver(2, 1000)
  for frame in 20..=50 by 2 { hit(edit fibers[1], frame) }
  recording = play(edit receiver, fibers)
  expect recording.flow.filter(line => line.starts_with("lost"))
    == List.filled_by(16, i => "lost {1984 * (12 + 2 * i)}..{1984 * (13 + 2 * i)}")
  expect recording.bytes.size == rows(44)

  // That's before the last gap, which comes with the 28th row.
  expect recording.statuses == ["0 ok", "1 ok", "1 ok"]
  expect recording.fading == ["1 starts after {rows(27)} bytes"]
  expect receiver.health().map(health => health.is_fading) == [false, true]
  expect receiver.health()[1].counts.damaged_frames == 16
}

test "with repair off, the end of fading is reported while the stream flows" {
  var fibers = lanes_of(random_bytes(rows(310)), 2), receiver = Receiver(2, 1000)
  for frame in 20..=50 by 2 { hit(edit fibers[1], frame) }
  recording = play(edit receiver, fibers)
  expect recording.fading[1..] == ["1 stops after {rows(27 + 255)} bytes"]
  expect recording.flow.last() == "{rows(267)} bytes"
}

test "frames that aren't in the totals don't make a fiber fade" {
  var fibers = lanes_of(random_bytes(rows(60)), 2), receiver = Receiver(2, 1000)
  for frame in 20..60 { hit(edit fibers[1], frame) }
  expect play(edit receiver, fibers).fading == []
  expect receiver.health()[1].counts.damaged_frames == 3
}

test "a frame that loses the lock and starts the fading brings one event" {
  var fibers = lanes_of(random_bytes(rows(60)), 2), receiver = Receiver(2, 1000)
  for frame in 20..50 by 2 { hit(edit fibers[1], frame) }
  fibers[1][50 * frame_bytes..].fill(0)
  recording = play(edit receiver, fibers)
  expect recording.statuses == ["0 ok", "1 ok", "1 unlocked"]
  expect recording.fading == ["1 starts after {rows(27)} bytes"]
}
