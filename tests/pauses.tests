// One stream, with silence put into it.

import random
import ../lanealign { Receiver }
import ./helpers/recording { play }
import ./helpers/signals { frame_bits, lanes_of, random_bytes, row_start, rows, splice }

test "a fiber that grows by more than the stream's age only costs the row that was damaged" {
  bytes = random_bytes(rows(60))
  var fibers = lanes_of(bytes, 2), receiver = Receiver(2, 200_000)
  splice(edit fibers[1], 10 * frame_bits, 0, 168_960)
  recording = play(edit receiver, fibers)
  expect recording.flow[..4] == ["aligned", "{rows(2)} bytes", "stalled at {rows(2)}", "aligned"]
  expect recording.flow[4..] == ["lost {rows(2)}..{rows(3)}", "{rows(57)} bytes"]
  expect recording.bytes == concat([bytes[..rows(2)], bytes[rows(3)..]])
  expect receiver.health()[1].status == :ok and receiver.health()[1].delay == 168_960
}

test "any growth within the limit only costs the row that it falls in" (seed: u32) {
  var rng = random.new(seed)
  (bytes, row, growth) = (random_bytes(rows(20)), rng.below(10), 1 + rng.below(40))
  var fibers = lanes_of(bytes, 2), receiver = Receiver(2, growth * frame_bits + rng.below(2000))
  splice(edit fibers[rng.below(2)], row_start(row), 0, growth * frame_bits)
  recording = play(edit receiver, fibers)
  expect recording.flow.last_items(3)
    == ["aligned", "lost {rows(row)}..{rows(row + 1)}", "{rows(19 - row)} bytes"]
  expect recording.bytes == concat([bytes[..rows(row)], bytes[rows(row + 1)..]])
}

test "a pause that's longer than the stream's age is only a gap" {
  bytes = random_bytes(rows(60))
  var fibers = lanes_of(bytes, 2), receiver = Receiver(2, 1000)
  for edit fiber in fibers { splice(edit fiber, 12 * frame_bits, 0, 253_440) }
  recording = play(edit receiver, fibers)
  expect recording.flow[..4] == ["aligned", "{rows(4)} bytes", "stalled at {rows(4)}", "aligned"]
  expect recording.flow[4..] == ["lost {rows(4)}..{rows(5)}", "{rows(55)} bytes"]
  expect recording.bytes == concat([bytes[..rows(4)], bytes[rows(5)..]])
}
