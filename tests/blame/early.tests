// When a fiber is `early`, and how long that sticks through slips, restarts and being mended.

import random
import ../../lanealign { Receiver, Status }
import ../helpers/recording { Recording, Session, play, verdicts }
import ../helpers/signals {
  back_to_back, delayed, first_frames, frame_bits, frame_bytes, joined, lanes_of, random_bytes,
  rows, splice,
}

test "samples that just one fiber loses make it early" {
  var fibers = delayed(back_to_back([200], empty_rows: 1), [0, 500], ends_lit: true)
  fibers[1].remove_range(21_120, 22_176)
  var link = Session { receiver: Receiver(2, 1000), fibers }
  recording = link.run_to(22)
  expect recording.flow == ["aligned", "21824 bytes", "stalled at 21824"]
  expect recording.statuses == ["0 ok", "1 ok", "1 early"]
  expect link.finish() == Recording {} and verdicts(link.receiver) == [(:ok, 0), (:early, -7948)]
}

test "a fiber stays early when the other slips, until it's repaired" {
  var fibers = lanes_of(random_bytes(rows(80)), 2), receiver = Receiver(2, 1000)
  splice(edit fibers[0], 50 * frame_bits, 0, 5000)
  splice(edit fibers[1], 30 * frame_bits, 0, 1)
  splice(edit fibers[0], 12 * frame_bits, 5000, 0)
  _ = play(edit receiver, first_frames(fibers, 45))
  expect verdicts(receiver) == [(:early, -5001), (:ok, 0)]

  receiver = Receiver(2, 1000)
  expect not play(edit receiver, fibers).statuses.has("1 late")
  expect receiver.is_aligned and verdicts(receiver) == [(:ok, 0), (:ok, 1)]
}

test "a fiber stays early when the sender restarts" {
  bytes = random_bytes(rows(50, 4))
  var fibers = joined([lanes_of(bytes, 4), lanes_of(bytes, 4, stream_id: 2)])
  var receiver = Receiver(4, 1000)
  splice(edit fibers[0], 12 * frame_bits, 5000, 0)
  recording = play(edit receiver, first_frames(fibers, 110))
  expect verdicts(receiver) == [(:early, -5000), (:ok, 0), (:ok, 0), (:ok, 0)]
  expect not recording.statuses.any(line => line.ends_with("late"))
}

test "a fiber stays early when either fiber, or both, go dark and the other comes back longer" {
  var fibers = lanes_of(random_bytes(rows(50)), 2), receiver = Receiver(2, 1000)
  splice(edit fibers[1], 30 * frame_bits, 0, 7)
  splice(edit fibers[0], 12 * frame_bits, 5000, 0)
  dark: List<Int> = each([0], [1], [0, 1])
  for i in dark { fibers[i][20 * frame_bytes..40 * frame_bytes].fill(0) }
  expect not play(edit receiver, fibers).statuses.has("1 late")
  expect verdicts(receiver) == [(:early, -5007), (:ok, 0)]
}

test "a repaired fiber isn't blamed after a restart, though another has kept the link down" {
  var fibers = back_to_back([32, 0]), receiver = Receiver(2, 1000)
  splice(edit fibers[0], 30 * frame_bits, 0, 5000)
  splice(edit fibers[1], 20 * frame_bits, 0, 3000)
  splice(edit fibers[0], 12 * frame_bits, 5000, 0)
  _ = play(edit receiver, fibers)
  expect verdicts(receiver) == [(:ok, 0), (:late, 3000)]
}

test "blame is forgotten once the link aligns, so a jump that nobody saw makes the other late" {
  var fibers = back_to_back([32, 0]), receiver = Receiver(2, 1000)
  splice(edit fibers[0], 40 * frame_bits, 5000, 0)
  splice(edit fibers[0], 20 * frame_bits, 0, 5000)
  splice(edit fibers[0], 12 * frame_bits, 5000, 0)

  // It has moved by a bit, and the link is down, when the restart hides its second jump.
  fibers[1][30 * frame_bytes..40 * frame_bytes].fill(0)
  splice(edit fibers[0], 33 * frame_bits, 1, 0)
  _ = play(edit receiver, fibers)
  expect verdicts(receiver) == [(:ok, 0), (:late, 5001)]
}

test "a mended fiber is early again when its fault comes back after a restart" {
  var fibers = back_to_back([60, 200], 3)
  splice(edit fibers[0], 100 * frame_bits, 5000, 0)
  splice(edit fibers[0], 40 * frame_bits, 0, 5000)
  splice(edit fibers[0], 20 * frame_bits, 5000, 0)
  (status, delay) = each((Status.late, 3000), (Status.ok, 0))
  splice(edit fibers[2], 30 * frame_bits, 0, delay)
  if status is :ok { fibers[2][30 * frame_bytes..120 * frame_bytes].fill(0) }

  var link = Session { receiver: Receiver(3, 1000), fibers }
  expect link.run_to(270).never_blames(1)
  expect verdicts(link.receiver) == [(:early, -5000), (:ok, 0), (status, delay)]
}

test "a fiber that's many frames early doesn't make the other wrong at a restart" {
  var fibers = back_to_back([60, 60])
  splice(edit fibers[0], 20 * frame_bits, 200_000, 0)
  var link = Session { receiver: Receiver(2, 1000), fibers }
  expect link.run_to(100).never_blames(1)
  expect verdicts(link.receiver) == [(:early, -200_000), (:ok, 0)]
}

test "a fiber that has been early never gets an untouched one blamed" (seed: u32) {
  set_time_limit(120s)
  var rng = random.new(seed), roles = [0, 1, 2]
  rng.shuffle(edit roles)
  [faulty, untouched, third] = roles

  // A phase is 16 frames. From the fourth on, any may begin with a restart.
  phases = 10
  var fibers = back_to_back([40] + List.filled_by(phases - 3, _ => 8 + 16 * rng.below(3)), 3)
  for edit fiber in fibers { fiber.truncate((16 * phases + 3) * frame_bytes) }

  // The faulty fiber jumps ahead in the second phase, and later changes may come in the dark.
  delays = [0, -5000]
    + List.filled_by(phases - 2, _ => [0, 0, -5000, rng.below(40_000) - 20_000][rng.below(4)])
  for phase in 2..phases {
    dark = roles.get(rng.below(6)) else continue
    fibers[dark][(16 * phase - 4) * frame_bytes..][..8 * frame_bytes].fill(0)
  }

  for phase in reverse 1..phases {
    longer = delays[phase] - delays[phase - 1]
    splice(edit fibers[faulty], 16 * phase * frame_bits, max(-longer, 0), max(longer, 0))
  }

  if rng.chance(0.5) {
    fibers[third][26 * frame_bytes..].fill(0)
  } else {
    splice(edit fibers[third], 26 * frame_bits, 0, 3000)
  }

  var link = Session { receiver: Receiver(3, 1000), fibers }
  for phase, delay in delays {
    expect link.run_to(16 * phase + 10).never_blames(untouched)
    if delay < -1000 { expect verdicts(link.receiver)[faulty] == (:early, delay) }
    if delay == 0 { expect verdicts(link.receiver)[faulty] == (:ok, 0) }
  }
}

test "a pause only gets the others blamed if it's exactly the bits that an early fiber dropped" {
  pause = each(5001, 5000)
  var fibers = back_to_back([200], 3)
  for edit fiber in fibers { splice(edit fiber, 40 * frame_bits, 0, pause) }
  splice(edit fibers[0], 20 * frame_bits, 5000, 0)
  var link = Session { receiver: Receiver(3, 1000), fibers }
  recording = link.run_to(100)
  if pause == 5000 {
    expect verdicts(link.receiver) == [(:ok, 0), (:late, 5000), (:late, 5000)]
  } else {
    expect verdicts(link.receiver) == [(:early, -5000), (:ok, 0), (:ok, 0)]
    expect recording.never_blames(1) and recording.never_blames(2)
  }
}
