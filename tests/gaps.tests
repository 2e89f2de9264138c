// What's lost and what's reported when one stream is damaged, dark, slips, repeats or has its
// fibers swapped.

import ../lanealign { Receiver }
import ./helpers/recording { play }
import ./helpers/signals {
  back_to_back, delayed, flip, frame_bits, frame_bytes, lanes_of, random_bytes, row_start, rows,
  splice, stream_bytes, without,
}

test "a clean link reports only that it has aligned" {
  var receiver = Receiver(2, 500)
  recording = play(edit receiver, delayed(lanes_of(random_bytes(4321), 2), [500, 0], order: [1, 0]))
  expect recording.flow == ["aligned", "4321 bytes"]
  expect receiver.is_aligned and receiver.position() == 4321
}

test "a flipped bit costs exactly its row" {
  bytes = random_bytes(rows(5))
  var fibers = delayed(lanes_of(bytes, 2), [0, 20_000], order: [1, 0])
  var receiver = Receiver(2, 20_000)
  (fiber, delay) = each((0, 0), (1, 20_000))
  flip(edit fibers[fiber], delay + row_start(2) + each(2, 100, 4000))
  recording = play(edit receiver, fibers)
  expect recording.flow == [
    "aligned",
    "{rows(2)} bytes",
    "stalled at {rows(2)}",
    "aligned",
    "lost {rows(2)}..{rows(3)}",
    "{rows(2)} bytes",
  ]
  expect recording.bytes == concat([bytes[..rows(2)], bytes[rows(3)..]])
}

test "damage to the last row is reported, though nothing follows it" {
  var fibers = lanes_of(random_bytes(3000), 2), receiver = Receiver(2, 0)
  flip(edit fibers[1], row_start(1) + 300)
  expect play(edit receiver, fibers).flow == ["aligned", "{rows(1)} bytes", "stalled at {rows(1)}"]
  expect not receiver.is_aligned
}

test "damage to an idle row is a stall with no gap" {
  var fibers = lanes_of(random_bytes(10), 2), receiver = Receiver(2, 0)
  flip(edit fibers[0], row_start(-3) + 300)
  expect play(edit receiver, fibers).flow == ["aligned", "stalled at 0", "aligned", "10 bytes"]
}

test "nothing comes while a fiber is dark, for longer than the queues hold" {
  bytes = random_bytes(rows(30))
  var fibers = lanes_of(bytes, 2), receiver = Receiver(2, each(0, 50_000), max_lead: 0)
  splice(edit fibers[1], row_start(2) + 700, 20 * frame_bits, 20 * frame_bits)
  recording = play(edit receiver, fibers)
  expect recording.flow == [
    "aligned",
    "{rows(2)} bytes",
    "stalled at {rows(2)}",
    "aligned",
    "lost {rows(2)}..{rows(23)}",
    "{rows(7)} bytes",
  ]
  expect recording.bytes == concat([bytes[..rows(2)], bytes[rows(23)..]])
}

test "the link recovers from a slip" {
  bytes = random_bytes(rows(10))
  var fibers = lanes_of(bytes, 2), receiver = Receiver(2, 10)
  (removed, added) = each((1, 0), (0, 1))
  splice(edit fibers[0], row_start(2) + 700, removed, added)
  recording = play(edit receiver, fibers)
  resumed = if removed > 0 { rows(4) } else { rows(3) }
  expect recording.flow[2..5] == ["stalled at {rows(2)}", "aligned", "lost {rows(2)}..{resumed}"]
  expect recording.bytes == concat([bytes[..rows(2)], bytes[resumed..]])
}

test "fibers can be swapped while the link runs" {
  bytes = random_bytes(rows(5))
  lanes = lanes_of(bytes, 2)
  at = row_start(1) / 8 + 100
  fibers = [concat([lanes[0][..at], lanes[1][at..]]), concat([lanes[1][..at], lanes[0][at..]])]
  var receiver = Receiver(2, 0)
  expect play(edit receiver, fibers).bytes == concat([bytes[..rows(1)], bytes[rows(2)..]])
}

test "a receiver that starts late reports what it missed" {
  bytes = random_bytes(rows(5))
  var receiver = Receiver(2, 0)
  recording = play(edit receiver, lanes_of(bytes, 2).map(lane => copy lane[row_start(2) / 8 + 5..]))
  expect recording.flow == ["aligned", "lost 0..{rows(3)}", "{rows(2)} bytes"]
  expect recording.bytes == bytes[rows(3)..]
}

test "swapping two unevenly delayed fibers and back loses intact rows, as part of the gap" {
  var fibers = delayed(back_to_back([200], empty_rows: 24), [0, 200_000], ends_lit: true)
  (start, end) = (40 * frame_bytes, 43 * frame_bytes)
  before = copy fibers
  for i, edit fiber in fibers { fiber[start..end].copy_from(before[1 - i][start..end]) }
  var receiver = Receiver(2, 200_000)
  recording = play(edit receiver, fibers)
  expect recording.gaps() == ["lost 15872..{15_872 + 55_552}"]
  expect recording.bytes == without(stream_bytes(1, 200), 15_872, 55_552)
}

test "rows that come again on every fiber go back to their own position, with no gap" {
  bytes = random_bytes(rows(5))
  fibers =
    lanes_of(bytes, 2).map(lane => concat([lane[..row_start(4) / 8], lane[row_start(1) / 8..]]))
  var receiver = Receiver(2, 100)
  expect play(edit receiver, fibers).flow[4..] == ["rewound to {rows(2)}", "{rows(3)} bytes"]
}
