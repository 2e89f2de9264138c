// A restart, darkness, a pause or an overrun that affects all of a sender's fibers gets none of
// them blamed.

import random
import ../../lanealign { Receiver }
import ../helpers/recording { play, statuses }
import ../helpers/signals {
  back_to_back, delayed, frame_bits, frame_bytes, random_bits, row_start, splice, stream_bytes,
  without,
}

test "a restart beside a miswired fiber gets only that one blamed" {
  (limit, row_count, dark_frames, delays) =
    each((200_000, 100, 30, [0, 0, 200_000, 0]), (1000, 20, 0, [0, 1000, 1000, 8000]))

  var lanes = back_to_back([row_count, 200], 4, empty_rows: 24), receiver = Receiver(4, limit)
  for edit lane in lanes {
    splice(edit lane, row_start(row_count), 0, dark_frames * frame_bits)
  }

  lanes[3] = back_to_back([200], 4, first_id: 9, empty_rows: 200)[3]
  recording = play(edit receiver, delayed(lanes, delays, ends_lit: true))
  expect recording.flow == [] and statuses(receiver) == [:ok, :ok, :ok, :wrong_stream]
  expect [0, 1, 2].all(fiber => recording.never_blames(fiber))
}

test "samples that every fiber loses cost a gap, and get nobody blamed" {
  var fibers = delayed(back_to_back([200], empty_rows: 1), [0, 500], ends_lit: true)
  var receiver = Receiver(2, 1000)
  for edit fiber in fibers { fiber.remove_range(21_120, 22_176) }
  recording = play(edit receiver, fibers)
  sent = stream_bytes(1, 200)
  expect recording.gaps() == ["lost 21824..27776"]
  expect recording.bytes == concat([sent[..21_824], sent[27_776..]])
  expect recording.blames_nobody()
}

test "an overrun before every fiber has locked doesn't make the first one back wrong" {
  var lanes = back_to_back([40], 5), receiver = Receiver(5, 3882)
  for i in 3..5 { lanes[i] = back_to_back([40], 5, first_id: 9)[i] }
  var fibers = delayed(lanes, [0, 0, 1335, 3882, 2521], ends_lit: true)
  for edit fiber in fibers { fiber.remove_range(2 * frame_bytes, 14 * frame_bytes - 33) }
  recording = play(edit receiver, fibers)
  expect [0, 1, 2].all(fiber => recording.never_blames(fiber))
}

test "a pause that an overrun just cancels gets nobody blamed" {
  var lanes = back_to_back([40], 4), receiver = Receiver(4, 49)
  for edit lane in lanes { splice(edit lane, 20 * frame_bits, 0, frame_bits) }
  lanes[3] = back_to_back([40], 4, first_id: 9)[3]
  var fibers = delayed(lanes, [49, 0, 38, 0], ends_lit: true)
  for edit fiber in fibers { fiber.remove_range(23 * frame_bytes, 24 * frame_bytes) }
  recording = play(edit receiver, fibers)
  expect [0, 1, 2].all(fiber => recording.never_blames(fiber))
}

test "a pause just after one fiber has been dark gets nobody blamed" {
  var lanes = back_to_back([200], empty_rows: 1), receiver = Receiver(2, 1000)
  lanes[1][15 * frame_bytes..20 * frame_bytes].fill(0)
  for edit lane in lanes { splice(edit lane, 20 * frame_bits + 4000, 0, 660) }
  recording = play(edit receiver, delayed(lanes, [0, 900], ends_lit: true))
  expect recording.gaps() == ["lost 13888..{13_888 + 15_872}"]
  expect recording.bytes == without(stream_bytes(1, 200), 13_888, 15_872)
  expect recording.blames_nobody()
}

// The first three happen at the sender. An overrun loses the same samples of every fiber.
type Mishap = restart | darkness | pause | overrun
type Mishaps = List<Mishap> where it.size <= 4

// A link's signals, with delays within the limit. Its last `foreign` fibers have another sender's.
// Mishaps are often close together, and there's time after them for any verdict.
fn shaken_link(
  lane_count: Int,
  foreign: Size,
  limit: Size,
  mishaps: Mishaps,
  edit rng: random.Rng,
) -> List<List<u8>> {
  frames = 30 + 3 * limit / frame_bits + 45 * mishaps.size
  var lanes = back_to_back([0], lane_count, empty_rows: frames)
  var at = 0
  var overruns = List<(Int, Int)>()
  for i, mishap in mishaps {
    // Whole blocks and whole frames leave the edges where they were, and take longest to notice.
    at += rng.below([4, 25][rng.below(2)] * frame_bytes)
    bits = random_bits(edit rng).round_up([1, 264, frame_bits][rng.below(3)])
    at = at.round_up([1, 33, frame_bytes][rng.below(3)])
    match mishap {
      :restart => for lane, next in back_to_back([0], lane_count, i + 2, frames) {
        lanes[lane] = concat([lanes[lane][..at], next[..]])
      }
      :darkness => for edit lane in lanes { lane[at..][..bits / 8].fill(0) }
      :pause => for edit lane in lanes { splice(edit lane, 8 * at, 0, bits) }
      :overrun => overruns.push((at, at + bits / 8))
    }

    if mishap is not :restart { at += bits / 8 }
  }

  others = back_to_back([0], lane_count, first_id: 9, empty_rows: frames + 40)
  age = [0, rng.below(40 * frame_bytes)][rng.below(2)]
  for i in lane_count - foreign..lane_count { lanes[i] = copy others[i][age..] }
  var fibers =
    delayed(lanes, lanes.map(_ => [0, limit, rng.below(limit + 1)][rng.below(3)]), ends_lit: true)
  for (start, end) in reverse overruns {
    for edit fiber in fibers { fiber.remove_range(start, end) }
  }

  fibers
}

test "whatever happens to a sender's fibers alike, only the fewer of another's are wrong" (
  mishaps: Mishaps,
  seed: u32,
) {
  set_time_limit(120s)
  var rng = random.new(seed)
  (ours, limit) = (2 + rng.below(3), random_bits(edit rng))
  foreign = 1 + rng.below(ours - 1)
  var receiver = Receiver(ours + foreign, limit)
  recording = play(edit receiver, shaken_link(ours + foreign, foreign, limit, mishaps, edit rng))
  for i, status in statuses(receiver) {
    expect status == if i < ours { :ok } else { :wrong_stream }
    expect i >= ours or not recording.statuses.has("{i} wrong_stream")
  }
}

test "whatever happens to a sender's fibers alike, none is late or early" (
  mishaps: Mishaps,
  seed: u32,
) {
  set_time_limit(120s)
  var rng = random.new(seed)
  (ours, others, limit) = (2 + rng.below(3), rng.below(2), random_bits(edit rng))
  var fibers = shaken_link(ours + others, others, limit, mishaps, edit rng)

  // A dark fiber or a miswired one changes the order in which the rest are read.
  if others > 0 and rng.chance(0.5) { fibers[ours].fill(0) }
  var receiver = Receiver(fibers.size, limit)
  recording = play(edit receiver, fibers)
  for i in 0..ours { expect recording.never_blames(i) }
}
