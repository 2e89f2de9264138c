// A fiber is early, is mended and goes wrong again, while another keeps the link from aligning.

import random
import ../lanealign { Receiver, Status }
import ./helpers/recording { Session, verdicts }
import ./helpers/signals { back_to_back, frame_bits, frame_bytes, splice }

test "a mended fiber is early again when its fault comes back after a restart" {
  var fibers = back_to_back([60, 200], 3)
  splice(edit fibers[0], 100 * frame_bits, 5000, 0)
  splice(edit fibers[0], 40 * frame_bits, 0, 5000)
  splice(edit fibers[0], 20 * frame_bits, 5000, 0)
  (status, delay) = each((Status.late, 3000), (Status.ok, 0))
  splice(edit fibers[2], 30 * frame_bits, 0, delay)
  if status is :ok { fibers[2][30 * frame_bytes..120 * frame_bytes].fill(0) }

  var link = Session { receiver: Receiver(3, 1000), fibers }
  expect link.run_to(270).never_blames(1)
  expect verdicts(link.receiver) == [(:early, -5000), (:ok, 0), (status, delay)]
}

test "a fiber that's many frames early doesn't make the other wrong at a restart" {
  var fibers = back_to_back([60, 60])
  splice(edit fibers[0], 20 * frame_bits, 200_000, 0)
  var link = Session { receiver: Receiver(2, 1000), fibers }
  expect link.run_to(100).never_blames(1)
  expect verdicts(link.receiver) == [(:early, -200_000), (:ok, 0)]
}

test "a fiber that has been early never gets an untouched one blamed" (seed: u32) {
  set_time_limit(120s)
  var rng = random.new(seed), roles = [0, 1, 2]
  rng.shuffle(edit roles)
  [faulty, untouched, third] = roles

  // A phase is 16 frames. From the fourth on, any may begin with a restart.
  phases = 10
  var fibers = back_to_back([40] + List.filled_by(phases - 3, _ => 8 + 16 * rng.below(3)), 3)
  for edit fiber in fibers { fiber.truncate((16 * phases + 3) * frame_bytes) }

  // The faulty fiber jumps ahead in the second phase, and later changes may come in the dark.
  delays = [0, -5000]
    + List.filled_by(phases - 2, _ => [0, 0, -5000, rng.below(40_000) - 20_000][rng.below(4)])
  for phase in 2..phases {
    dark = roles.get(rng.below(6)) else continue
    fibers[dark][(16 * phase - 4) * frame_bytes..][..8 * frame_bytes].fill(0)
  }

  for phase in reverse 1..phases {
    longer = delays[phase] - delays[phase - 1]
    splice(edit fibers[faulty], 16 * phase * frame_bits, max(-longer, 0), max(longer, 0))
  }

  if rng.chance(0.5) {
    fibers[third][26 * frame_bytes..].fill(0)
  } else {
    splice(edit fibers[third], 26 * frame_bits, 0, 3000)
  }

  var link = Session { receiver: Receiver(3, 1000), fibers }
  for phase, delay in delays {
    expect link.run_to(16 * phase + 10).never_blames(untouched)
    if delay < -1000 { expect verdicts(link.receiver)[faulty] == (:early, delay) }
    if delay == 0 { expect verdicts(link.receiver)[faulty] == (:ok, 0) }
  }
}

test "a pause only gets the others blamed if it's exactly the bits that an early fiber dropped" {
  pause = each(5001, 5000)
  var fibers = back_to_back([200], 3)
  for edit fiber in fibers { splice(edit fiber, 40 * frame_bits, 0, pause) }
  splice(edit fibers[0], 20 * frame_bits, 5000, 0)
  var link = Session { receiver: Receiver(3, 1000), fibers }
  recording = link.run_to(100)
  if pause == 5000 {
    expect verdicts(link.receiver) == [(:ok, 0), (:late, 5000), (:late, 5000)]
  } else {
    expect verdicts(link.receiver) == [(:early, -5000), (:ok, 0), (:ok, 0)]
    expect recording.never_blames(1) and recording.never_blames(2)
  }
}
