// When a fiber starts and stops fading, and when the caller hears of it.

import ../lanealign { Receiver }
import ./helpers/recording { play }
import ./helpers/signals {
  delayed, flip, frame_bytes, hit, lanes_of, random_bytes, repair_rows, row_start, rows,
}

test "with repair off, a fiber that keeps costing rows is fading, and still ok" {
  var fibers = lanes_of(random_bytes(rows(60)), 2), receiver = Receiver(2, 1000)
  for frame in 20..=50 by 2 { hit(edit fibers[1], frame) }
  recording = play(edit receiver, fibers)
  expect recording.gaps()
    == List.filled_by(16, i => "lost {1984 * (12 + 2 * i)}..{1984 * (13 + 2 * i)}")
  expect recording.bytes.size == rows(44)

  // That's before the last gap, which comes with the 28th row.
  expect recording.statuses == ["0 ok", "1 ok", "1 ok"]
  expect recording.fading == ["1 starts after {rows(27)} bytes"]
  expect receiver.health().map(health => health.is_fading) == [false, true]
  expect receiver.health()[1].counts.damaged_frames == 16
}

test "with repair off, the end of fading is reported while the stream flows" {
  var fibers = lanes_of(random_bytes(rows(310)), 2), receiver = Receiver(2, 1000)
  for frame in 20..=50 by 2 { hit(edit fibers[1], frame) }
  recording = play(edit receiver, fibers)
  expect recording.fading[1..] == ["1 stops after {rows(27 + 255)} bytes"]
  expect recording.flow.last() == "{rows(267)} bytes"
}

test "frames that aren't in the totals don't make a fiber fade" {
  var fibers = lanes_of(random_bytes(rows(60)), 2), receiver = Receiver(2, 1000)
  for frame in 20..60 { hit(edit fibers[1], frame) }
  expect play(edit receiver, fibers).fading == []
  expect receiver.health()[1].counts.damaged_frames == 3
}

test "a frame that loses the lock and starts the fading brings one event" {
  var fibers = lanes_of(random_bytes(rows(60)), 2), receiver = Receiver(2, 1000)
  for frame in 20..50 by 2 { hit(edit fibers[1], frame) }
  fibers[1][50 * frame_bytes..].fill(0)
  recording = play(edit receiver, fibers)
  expect recording.statuses == ["0 ok", "1 ok", "1 unlocked"]
  expect recording.fading == ["1 starts after {rows(27)} bytes"]
}

test "fading starts and stops just before the row that causes it, while the stream flows" {
  bytes = random_bytes(repair_rows(300))
  var fibers = lanes_of(bytes, 2, has_repair: true), receiver = Receiver(2, 1000)
  for frame in 20..=35 { hit(edit fibers[1], frame) }
  recording = play(edit receiver, fibers)
  expect recording.flow == ["aligned", "{bytes.size} bytes"] and recording.bytes == bytes
  expect recording.statuses == ["0 ok", "1 ok", "1 ok", "1 ok"]
  expect recording.fading
    == ["1 starts after {repair_rows(27)} bytes", "1 stops after {repair_rows(283)} bytes"]
  expect receiver.health().map(health => health.counts.repaired_frames) == [0, 16]
}

test "the warning waits for its row, on a fiber that's many frames ahead or behind" {
  var lanes = lanes_of(random_bytes(repair_rows(60)), 2, has_repair: true)
  for frame in 20..=35 { hit(edit lanes[0], frame) }
  (first, second) = each((0, 50_000), (50_000, 0))
  fibers = delayed(lanes, [first, second], order: [1, 0])
  var receiver = Receiver(2, 50_000)
  expect play(edit receiver, fibers).fading == ["1 starts after {repair_rows(27)} bytes"]
}

test "the sixteen frames have to be among the last 64" {
  var fibers = lanes_of(random_bytes(repair_rows(100)), 2, has_repair: true)
  (last, expected) = each((83, 1), (84, 0))
  for frame in 20..=34 { hit(edit fibers[1], frame) }
  hit(edit fibers[1], last)
  var receiver = Receiver(2, 1000)
  expect play(edit receiver, fibers).fading
    == List.filled(expected, "1 starts after {repair_rows(75)} bytes")
}

test "a fiber is still fading after it loses its lock" {
  bytes = random_bytes(repair_rows(60))
  var fibers = lanes_of(bytes, 2, has_repair: true), receiver = Receiver(2, 1000)
  for frame in 10..=25 { hit(edit fibers[0], frame) }
  fibers[0][30 * frame_bytes..40 * frame_bytes].fill(0)
  recording = play(edit receiver, fibers)
  expect recording.flow == [
    "aligned",
    "{repair_rows(22)} bytes",
    "stalled at {repair_rows(22)}",
    "aligned",
    "lost {repair_rows(22)}..{repair_rows(33)}",
    "{repair_rows(27)} bytes",
  ]
  expect recording.bytes == concat([bytes[..repair_rows(22)], bytes[repair_rows(33)..]])
  expect recording.statuses == ["0 ok", "1 ok", "0 ok", "0 unlocked", "0 ok"]
  expect recording.fading == ["0 starts after {repair_rows(17)} bytes"]
  expect receiver.health()[0].is_fading and receiver.health()[0].counts.lock_losses == 1
}

test "fading doesn't change who's late" {
  var lanes = lanes_of(random_bytes(repair_rows(30)), 2, has_repair: true)
  fading = each(0, 1)
  for frame in 10..30 { hit(edit lanes[fading], frame) }
  var receiver = Receiver(2, 1000)
  fibers = delayed(lanes, [0, 1001])
  recording = play(edit receiver, fibers)
  expect recording.statuses == ["0 ok", "1 late", ["0 ok", "1 late"][fading]]
  expect recording.fading == ["{fading} starts after 0 bytes"]
}

test "wrong headers alone make a fiber fade just if repair is on, and aren't counted as repairs" {
  has_repair = each(false, true)
  var fibers = lanes_of(random_bytes(rows(30)), 2, has_repair: has_repair)
  var receiver = Receiver(2, 0)
  for row in 0..16 { flip(edit fibers[1], row_start(row) + 660) }
  _ = play(edit receiver, fibers)
  health = receiver.health()[1]
  expect health.is_fading == has_repair
  expect health.counts.wrong_headers == 16 and health.counts.repaired_frames == 0
}
