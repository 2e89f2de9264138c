// What `health` says of a fiber's lane, delay and counts, and of one that's plugged in wrong. Blame
// for a delay or a stream is in blame/.

import ../lanealign { Counts, Receiver }
import ./helpers/recording { play, statuses }
import ./helpers/signals { delayed, first_frames, flip, lanes_of, random_bytes, row_start, rows }

test "health gives each fiber's lane and delay" {
  var receiver = Receiver(3, 9000)
  expect statuses(receiver) == [:unlocked, :unlocked, :unlocked]
  recording =
    play(edit receiver, delayed(lanes_of(random_bytes(100), 3), [77, 9040, 40], order: [2, 0, 1]))
  expect recording.statuses.sorted() == ["0 ok", "1 ok", "2 ok"]
  expect receiver.health().map(health => health.lane) == [2, 0, 1]
  expect receiver.health().map(health => health.delay) == [37, 9000, 0]
}

test "both fibers of a duplicate lane are named" {
  lanes = lanes_of(random_bytes(9000), 3)
  var receiver = Receiver(3, 100)
  _ = play(edit receiver, delayed(lanes, [0, 0, 0], order: [2, 0, 2]))
  expect statuses(receiver) == [:duplicate_lane, :ok, :duplicate_lane]
}

test "a fiber from another link is named, and gets no other blamed" {
  var fibers = first_frames(delayed(lanes_of(random_bytes(9000), 2), [5000, 5000]), 11)
  fibers[0] = lanes_of(random_bytes(9000), 3)[1]
  var receiver = Receiver(2, 100)
  expect play(edit receiver, fibers).flow.is_empty()
  expect statuses(receiver) == [:wrong_lane_count, :ok]
}

test "errors are counted against their own fiber" {
  var fibers = lanes_of(random_bytes(rows(5)), 2), receiver = Receiver(2, 0)
  flip(edit fibers[0], row_start(1) + 66)
  flip(edit fibers[1], row_start(2) + 70)
  expect play(edit receiver, fibers).statuses == ["0 ok", "1 ok"]
  expect receiver.health()[0].counts == Counts { good_frames: 12, wrong_headers: 1 }
  expect receiver.health()[1].counts == Counts { good_frames: 11, damaged_frames: 1 }
}

test "fibers from a narrower link are named, and aren't taken for duplicates" {
  lane = lanes_of(random_bytes(9000), 1)[0]
  var receiver = Receiver(2, 100)
  expect play(edit receiver, [lane, lane]).flow.is_empty()
  expect statuses(receiver) == [:wrong_lane_count, :wrong_lane_count]
}
