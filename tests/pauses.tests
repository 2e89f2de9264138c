// One stream, with silence put into every fiber (a pause) or into just one (which grows).

import random
import ../lanealign { Receiver, Status }
import ./helpers/recording { Recording, play, statuses, verdicts }
import ./helpers/signals {
  back_to_back, frame_bits, lanes_of, random_bytes, row_start, rows, splice, stream_bytes, without,
}

test "a pause, short or long, is only a gap" {
  (row_count, row, pause, limit) =
    each((10, 2, 9 * frame_bits, 100), (60, 4, 30 * frame_bits, 1000))
  var fibers = back_to_back([row_count]), receiver = Receiver(2, limit)
  for edit fiber in fibers { splice(edit fiber, row_start(row), 0, pause) }
  expect loses_one_row(play(edit receiver, fibers), row, row_count)
}

test "a fiber that grows within the limit, by few frames or many, only costs one row" {
  (row_count, growth, limit) =
    each((10, 5 * frame_bits, 20 * frame_bits), (60, 20 * frame_bits, 200_000))
  var fibers = back_to_back([row_count]), receiver = Receiver(2, limit)
  splice(edit fibers[1], row_start(2), 0, growth)
  expect loses_one_row(play(edit receiver, fibers), 2, row_count)
  expect verdicts(receiver)[1] == (:ok, growth)
}

test "any growth within the limit only costs the row that it falls in" (seed: u32) {
  var rng = random.new(seed)
  (bytes, row, growth) = (random_bytes(rows(20)), rng.below(10), 1 + rng.below(40))
  var fibers = lanes_of(bytes, 2), receiver = Receiver(2, growth * frame_bits + rng.below(2000))
  splice(edit fibers[rng.below(2)], row_start(row), 0, growth * frame_bits)
  recording = play(edit receiver, fibers)
  expect recording.flow.last_items(3)
    == ["aligned", "lost {rows(row)}..{rows(row + 1)}", "{rows(19 - row)} bytes"]
  expect recording.bytes == concat([bytes[..rows(row)], bytes[rows(row + 1)..]])
}

test "a fiber that grows by many frames is late only if it's over the limit" {
  bytes = random_bytes(rows(60))
  (limit, status) = each((20 * frame_bits, Status.ok), (20 * frame_bits - 1, Status.late))
  var fibers = lanes_of(bytes, 2), receiver = Receiver(2, limit)
  splice(edit fibers[1], row_start(2), 0, 20 * frame_bits)
  fibers[0].extend(lanes_of(random_bytes(rows(100)), 2)[0][fibers[0].size..fibers[1].size])
  recording = play(edit receiver, fibers)
  expect statuses(receiver) == [:ok, status]

  if status is :ok {
    expect recording.flow[4..] == ["lost {rows(2)}..{rows(3)}", "{rows(57)} bytes"]
    expect recording.bytes == concat([bytes[..rows(2)], bytes[rows(3)..]])
  }
}

// Stream 1 stalls at this row, which is reported as a gap, and all the rest comes.
fn loses_one_row(recording: Recording, row: Int, row_count: Int) -> Bool {
  (start, end) = (rows(row), rows(row + 1))
  recording.flow == [
    "aligned",
    "{start} bytes",
    "stalled at {start}",
    "aligned",
    "lost {start}..{end}",
    "{rows(row_count) - end} bytes",
  ] and recording.bytes == without(stream_bytes(1, row_count), start, rows(1))
}
