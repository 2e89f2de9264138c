// One stream, with silence put into it.

import ../lanealign { Receiver }
import ./rig { frame_bits, lanes_of, play, random_bytes, rows, splice }

test "a fiber that grows by more than the stream's age only costs the row that was damaged" {
  bytes = random_bytes(rows(60))
  var fibers = lanes_of(bytes, 2), receiver = Receiver(2, 200_000)
  splice(edit fibers[1], 10 * frame_bits, 0, 168_960)
  recording = play(edit receiver, fibers)
  expect recording.flow[..4] == ["aligned", "{rows(2)} bytes", "stalled at {rows(2)}", "aligned"]
  expect recording.flow[4..] == ["lost {rows(2)}..{rows(3)}", "{rows(57)} bytes"]
  expect recording.bytes == concat([bytes[..rows(2)], bytes[rows(3)..]])
  expect receiver.health()[1].status == :ok and receiver.health()[1].delay == 168_960
}
