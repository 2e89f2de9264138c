// When a fiber is `late`, and how soon a fiber that slips is blamed.

import random
import ../../lanealign { Receiver, Status }
import ../helpers/recording { Session, play, statuses, verdicts }
import ../helpers/signals {
  back_to_back, delayed, first_frames, frame_bits, lanes_of, random_bits, random_bytes, row_start,
  rows, splice,
}

test "excess delay is reported against its own fiber, even at a whole number of frames" {
  culprit = each(0..3)
  excess = each(1001, frame_bits - 1, frame_bits, 2 * frame_bits + 5, 30 * frame_bits)
  var delays: List<Int> = [0, 0, 0], receiver = Receiver(3, 1000, max_lead: 0)
  delays[culprit] = excess
  delays[(culprit + 1) % 3] = 1000
  recording = play(
    edit receiver,
    first_frames(delayed(lanes_of(random_bytes(90_000), 3), delays, order: [1, 2, 0]), 38),
  )
  expect recording.flow.is_empty()
  expect recording.statuses.filter(line => not line.ends_with(" ok")) == ["{culprit} late"]
  expect receiver.health().map(health => health.delay else -1) == delays
}

test "exactly the fibers past the limit are late" (delays: [u16; 4], limit: u16) {
  var receiver = Receiver(4, limit)
  fibers =
    delayed(lanes_of(random_bytes(48_000), 4), delays.map(delay => Int(delay)), order: [3, 1, 0, 2])
  _ = play(edit receiver, first_frames(fibers, 20))
  earliest = min(min(delays[0], delays[1]), min(delays[2], delays[3]))
  for i, status in statuses(receiver) {
    expect status == if delays[i] - earliest > limit { :late } else { :ok }
  }
}

test "a fiber that grows longer is late, and one that drops bits is early" {
  var fibers = lanes_of(random_bytes(60_000), 3), receiver = Receiver(3, 100)
  (removed, added, status) =
    each((0, 101, "late"), (101, 0, "early"), (3 * frame_bits + 1, 0, "early"))
  splice(edit fibers[1], row_start(2) + 700, removed, added)
  recording = play(edit receiver, first_frames(fibers, 23))
  expect recording.flow == ["aligned", "{rows(2, 3)} bytes", "stalled at {rows(2, 3)}"]
  expect recording.statuses[3..] == ["1 unlocked", "1 {status}"]
  expect receiver.health().map(health => health.delay) == [0, added - removed, 0]
}

test "the link comes back when the excess delay goes" {
  bytes = random_bytes(rows(10))
  var fibers = delayed(lanes_of(bytes, 2), [0, 300]), receiver = Receiver(2, 100)
  splice(edit fibers[1], row_start(2) + 700, 250, 0)
  recording = play(edit receiver, fibers)
  expect recording.statuses.filter(line => line.starts_with("1"))
    == ["1 late", "1 unlocked", "1 ok"]
  expect recording.flow == ["aligned", "lost 0..{rows(4)}", "{rows(6)} bytes"]
  expect recording.bytes == bytes[rows(4)..]
}

test "a dark fiber is unlocked, and doesn't hide a late one" {
  var fibers = first_frames(delayed(lanes_of(random_bytes(15_000), 3), [0, 0, 500]), 13)
  fibers[0].fill(0)
  var receiver = Receiver(3, 100)
  expect play(edit receiver, fibers).flow.is_empty()
  expect statuses(receiver) == [:unlocked, :ok, :late]
  expect receiver.health()[0].lane is none and receiver.health()[0].delay is none
}

test "a restart doesn't shift the blame from a late fiber" {
  fibers = delayed(back_to_back([20, 20]), [0, 6 * frame_bits], ends_lit: true)
  var receiver = Receiver(2, 100)
  recording = play(edit receiver, fibers)
  expect not recording.statuses.has("0 late")
  expect receiver.health().map(health => health.delay) == [0, 6 * frame_bits]
}

test "a fiber that slips alone is blamed within three frames of when the slip can be seen" (
  seed: u32,
) {
  var rng = random.new(seed)
  limit = random_bits(edit rng)
  (delay, slip, fiber) = (rng.below(limit + 1), 1 + random_bits(edit rng), rng.below(2))
  behind = [-delay, delay][fiber]
  (removed, added) = [(limit + behind + slip, 0), (0, limit - behind + slip)][rng.below(2)]
  var lanes = back_to_back([0], empty_rows: 150)
  splice(edit lanes[fiber], 30 * frame_bits + rng.below(frame_bits), removed, added)
  var link = Session {
    receiver: Receiver(2, limit),
    fibers: delayed(lanes, [0, delay], ends_lit: true),
  }

  // The slip has passed on both fibers, and it can take five frames to lock again.
  seen_at = 31 + (delay + added).ceil_div(frame_bits) + 5
  expect link.run_to(seen_at + 3).never_blames(1 - fiber)
  status = if added > 0 { Status.late } else { :early }
  expect verdicts(link.receiver)[fiber] == (status, behind + added - removed)
}
