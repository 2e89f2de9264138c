import ../lanealign { Counts, Receiver }
import ./helpers/recording { play, statuses }
import ./helpers/signals {
  delayed, first_frames, flip, frame_bits, lanes_of, random_bytes, row_start, rows, splice,
}

test "health gives each fiber's lane and delay" {
  var receiver = Receiver(3, 9000)
  expect statuses(receiver) == [:unlocked, :unlocked, :unlocked]
  recording =
    play(edit receiver, delayed(lanes_of(random_bytes(100), 3), [77, 9040, 40], order: [2, 0, 1]))
  expect recording.statuses.sorted() == ["0 ok", "1 ok", "2 ok"]
  expect receiver.health().map(health => health.lane) == [2, 0, 1]
  expect receiver.health().map(health => health.delay) == [37, 9000, 0]
}

test "excess delay is reported against its own fiber, even at a whole number of frames" {
  culprit = each(0..3)
  excess = each(1001, frame_bits - 1, frame_bits, 2 * frame_bits + 5, 30 * frame_bits)
  var delays: List<Int> = [0, 0, 0], receiver = Receiver(3, 1000, max_lead: 0)
  delays[culprit] = excess
  delays[(culprit + 1) % 3] = 1000
  recording = play(
    edit receiver,
    first_frames(delayed(lanes_of(random_bytes(90_000), 3), delays, order: [1, 2, 0]), 38),
  )
  expect recording.flow.is_empty()
  expect recording.statuses.filter(line => not line.ends_with(" ok")) == ["{culprit} late"]
  expect receiver.health().map(health => health.delay else -1) == delays
}

test "exactly the fibers past the limit are late" (delays: [u16; 4], limit: u16) {
  var receiver = Receiver(4, limit)
  fibers =
    delayed(lanes_of(random_bytes(48_000), 4), delays.map(delay => Int(delay)), order: [3, 1, 0, 2])
  _ = play(edit receiver, first_frames(fibers, 20))
  earliest = min(min(delays[0], delays[1]), min(delays[2], delays[3]))
  for i, status in statuses(receiver) {
    expect status == if delays[i] - earliest > limit { :late } else { :ok }
  }
}

test "a fiber that grows longer is late, and one that drops bits is early" {
  var fibers = lanes_of(random_bytes(60_000), 3), receiver = Receiver(3, 100)
  (removed, added, status) =
    each((0, 101, "late"), (101, 0, "early"), (3 * frame_bits + 1, 0, "early"))
  splice(edit fibers[1], row_start(2) + 700, removed, added)
  recording = play(edit receiver, first_frames(fibers, 23))
  expect recording.flow == ["aligned", "{rows(2, 3)} bytes", "stalled at {rows(2, 3)}"]
  expect recording.statuses[3..] == ["1 unlocked", "1 {status}"]
  expect receiver.health().map(health => health.delay) == [0, added - removed, 0]
}

test "the link comes back when the excess delay goes" {
  bytes = random_bytes(rows(10))
  var fibers = delayed(lanes_of(bytes, 2), [0, 300]), receiver = Receiver(2, 100)
  splice(edit fibers[1], row_start(2) + 700, 250, 0)
  recording = play(edit receiver, fibers)
  expect recording.statuses.filter(line => line.starts_with("1"))
    == ["1 late", "1 unlocked", "1 ok"]
  expect recording.flow == ["aligned", "lost 0..{rows(4)}", "{rows(6)} bytes"]
  expect recording.bytes == bytes[rows(4)..]
}

test "a dark fiber is unlocked, and doesn't hide a late one" {
  var fibers = first_frames(delayed(lanes_of(random_bytes(15_000), 3), [0, 0, 500]), 13)
  fibers[0].fill(0)
  var receiver = Receiver(3, 100)
  expect play(edit receiver, fibers).flow.is_empty()
  expect statuses(receiver) == [:unlocked, :ok, :late]
  expect receiver.health()[0].lane is none and receiver.health()[0].delay is none
}

test "both fibers of a duplicate lane are named" {
  lanes = lanes_of(random_bytes(9000), 3)
  var receiver = Receiver(3, 100)
  _ = play(edit receiver, delayed(lanes, [0, 0, 0], order: [2, 0, 2]))
  expect statuses(receiver) == [:duplicate_lane, :ok, :duplicate_lane]
}

test "a fiber from another link is named, and gets no other blamed" {
  var fibers = first_frames(delayed(lanes_of(random_bytes(9000), 2), [5000, 5000]), 11)
  fibers[0] = lanes_of(random_bytes(9000), 3)[1]
  var receiver = Receiver(2, 100)
  expect play(edit receiver, fibers).flow.is_empty()
  expect statuses(receiver) == [:wrong_lane_count, :ok]
}

test "errors are counted against their own fiber" {
  var fibers = lanes_of(random_bytes(rows(5)), 2), receiver = Receiver(2, 0)
  flip(edit fibers[0], row_start(1) + 66)
  flip(edit fibers[1], row_start(2) + 70)
  expect play(edit receiver, fibers).statuses == ["0 ok", "1 ok"]
  expect receiver.health()[0].counts == Counts { good_frames: 12, wrong_headers: 1 }
  expect receiver.health()[1].counts == Counts { good_frames: 11, damaged_frames: 1 }
}

test "fibers from a narrower link are named, and aren't taken for duplicates" {
  lane = lanes_of(random_bytes(9000), 1)[0]
  var receiver = Receiver(2, 100)
  expect play(edit receiver, [lane, lane]).flow.is_empty()
  expect statuses(receiver) == [:wrong_lane_count, :wrong_lane_count]
}
