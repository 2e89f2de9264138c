// What happens to all of a sender's fibers alike gets none of them blamed.

import ../lanealign { Receiver }
import ./rig { back_to_back, delayed, frame_bits, play, splice, statuses }

test "a restart beside a miswired fiber gets only that one blamed" {
  (limit, row_count, dark_frames, delays) =
    each((200_000, 100, 30, [0, 0, 200_000, 0]), (1000, 20, 0, [0, 1000, 1000, 8000]))

  var lanes = back_to_back([row_count, 200], 4, empty_rows: 24), receiver = Receiver(4, limit)
  for edit lane in lanes {
    splice(edit lane, rig.row_start(row_count), 0, dark_frames * frame_bits)
  }

  lanes[3] = back_to_back([200], 4, first_id: 9, empty_rows: 200)[3]
  recording = play(edit receiver, delayed(lanes, delays))
  expect recording.flow == [] and statuses(receiver) == [:ok, :ok, :ok, :wrong_stream]
  expect [0, 1, 2].all(fiber => recording.never_blames(fiber))
}
