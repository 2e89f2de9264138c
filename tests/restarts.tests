// A sender starts again with a new stream, which reaches each fiber at a different moment.

import random
import ../lanealign { Receiver }
import ./helpers/faulty_link { id_of }
import ./helpers/recording { play }
import ./helpers/signals {
  back_to_back, delayed, flip, frame_bits, frame_bytes, joined, lanes_of, random_bytes, row_start,
  rows, splice, stream_bytes,
}

test "a sender that restarts is reported, and its new stream is whole" {
  first = random_bytes(rows(3), 1)
  second = random_bytes(3000, 2)
  var before = lanes_of(first, 2), receiver = Receiver(2, 30_000)

  // Cutting 33 bytes keeps the block edges where they were, which takes longest to notice.
  cut = each(1, 33, 500, 1056)
  for edit lane in before { lane.truncate(row_start(3) / 8 - cut) }
  var lanes = joined([before, lanes_of(second, 2, stream_id: 2)])
  splice(edit lanes[1], 0, 0, 30_000)
  recording = play(edit receiver, lanes)
  expect recording.flow == [
    "aligned",
    "{rows(2)} bytes",
    "stalled at {rows(2)}",
    "aligned",
    "rewound to 0",
    "3000 bytes",
  ]
  expect recording.blames_nobody()
  expect recording.bytes == concat([first[..rows(2)], second[..]])
}

test "a row is never made of one stream's frame and the next stream's" {
  (first, second) = (stream_bytes(1, 3), stream_bytes(2, 3))
  var fibers = back_to_back([3, 3]), receiver = Receiver(2, 12 * frame_bits)
  flip(edit fibers[each(0, 1)], row_start(2) + 300)
  recording = play(edit receiver, fibers)
  expect recording.flow == [
    "aligned",
    "{rows(2)} bytes",
    "stalled at {rows(2)}",
    "aligned",
    "rewound to 0",
    "{rows(3)} bytes",
  ]
  expect recording.bytes == concat([first[..rows(2)], second[..]])
}

test "damage just before a restart costs nothing of the new stream, and gets nobody blamed" {
  (first, second) = (stream_bytes(1, 50), stream_bytes(2, 30))
  var lanes = back_to_back([50, 30]), receiver = Receiver(2, 12 * frame_bits)
  flip(edit lanes[each(0, 1)], row_start(49) + 300)
  recording = play(edit receiver, delayed(lanes, [0, each(0, 12 * frame_bits)]))
  expect recording.flow == [
    "aligned",
    "{rows(49)} bytes",
    "stalled at {rows(49)}",
    "aligned",
    "rewound to 0",
    "{rows(30)} bytes",
  ]
  expect recording.bytes == concat([first[..rows(49)], second[..]])
  expect recording.blames_nobody()
}

test "a fiber that's down across a restart hides neither the restart nor the bytes that it cost" {
  (first, second) = (stream_bytes(1, 2), stream_bytes(2, 10))
  var fibers = back_to_back([2, 10]), receiver = Receiver(2, 100)

  // It's back when the new stream is short of the old one's end, just there, or past it.
  lost = each(rows(1), rows(2), rows(4))
  fibers[1][row_start(2) / 8..][..row_start(lost / rows(1)) / 8 - frame_bytes / 2].fill(0)
  recording = play(edit receiver, fibers)
  expect recording.flow[..4] == ["aligned", "{rows(2)} bytes", "stalled at {rows(2)}", "aligned"]
  expect recording.flow[4..] == ["rewound to 0", "lost 0..{lost}", "{rows(10) - lost} bytes"]
  expect recording.bytes == concat([first[..], second[lost..]])
}

test "a restart is noticed though the fibers are swapped, and one is then shorter" {
  delay = 3 * frame_bits
  [a, b] = delayed(back_to_back([2, 10]), [0, delay]) else panic("there are two")
  (down, up) = (row_start(2) / 8, row_start(14) / 8 - frame_bytes / 2)
  dark = List.filled(up - down, u8(0))
  fibers = [concat([a[..down], dark[..], b[up..]]), concat([b[..up], a[up..]])]
  var receiver = Receiver(2, delay)
  expect play(edit receiver, fibers).flow[4..]
    == ["rewound to 0", "lost 0..{rows(4)}", "{rows(6)} bytes"]
}

test "a restart that's timed just like a pause is told from one by its id alone" {
  bytes = random_bytes(rows(10))
  second_id = each(0, 1, 2)
  var paused = lanes_of(bytes, 2)
  var hidden = joined([lanes_of(bytes[..rows(2)], 2), lanes_of(bytes, 2, stream_id: second_id)])
  for lane in 0..2 {
    splice(edit paused[lane], row_start(2), 0, row_start(2))
    hidden[lane][row_start(2) / 8..2 * row_start(2) / 8].fill(0)
  }

  var receiver = Receiver(2, 100)
  flow = play(edit receiver, hidden).flow
  if second_id == 1 {
    expect paused == hidden
    expect flow[4..] == ["lost {rows(2)}..{rows(3)}", "{rows(7)} bytes"]
  } else {
    expect flow[4..] == ["rewound to 0", "lost 0..{rows(3)}", "{rows(7)} bytes"]
  }
}

type Frames = Int where 0 <= it <= 40

test "whichever row is damaged before a restart, the new stream comes whole" (
  last_row: Frames,
  limit_frames: Frames,
  damaged_lane: Bool,
  seed: u32,
) {
  var rng = random.new(seed)
  (first, second) = (stream_bytes(1, last_row + 1), stream_bytes(2, 15))
  limit = limit_frames * frame_bits + rng.below(frame_bits)
  var lanes = back_to_back([last_row + 1, 15]), receiver = Receiver(2, limit, max_lead: 0)
  damaged = if rng.chance(0.5) { last_row } else { rng.below(last_row + 1) }
  flip(edit lanes[if damaged_lane { 1 } else { 0 }], row_start(damaged) + 300)
  delay = [0, limit, rng.below(limit + 1)][rng.below(3)]
  recording = play(edit receiver, delayed(lanes, [0, delay]))
  expect recording.bytes == concat([first[..rows(damaged)], first[rows(damaged + 1)..], second[..]])
  expect recording.blames_nobody()
}

test "a fiber that's first plugged in at a restart costs nothing of the new stream" {
  (first, second) = (random_bytes(rows(each(5, 50)), 1), random_bytes(rows(20), 2))
  var lanes = joined([lanes_of(first, 2), lanes_of(second, 2, stream_id: each(0, 2))])
  var receiver = Receiver(2, 12 * frame_bits)
  lanes[0][..row_start(first.size / rows(1)) / 8].fill(0)
  late = each(0, 1)
  fibers = delayed(lanes, [0, each(0, 12 * frame_bits)], order: [1 - late, late])
  recording = play(edit receiver, fibers)
  expect recording.flow == ["aligned", "{rows(20)} bytes"]
  expect recording.bytes == second
}

test "one fiber that saw both streams shows which is the new one, though the link never aligned" {
  bytes = random_bytes(rows(20, 3))
  var first = lanes_of([], 3), receiver = Receiver(3, 20 * frame_bits)
  first[0].fill(0)
  flip(edit first[each(1, 2)], row_start(-1) + 300)
  lanes = joined([first, lanes_of(bytes, 3, stream_id: each(0, 2))])
  expect play(edit receiver, delayed(lanes, [0, 0, 20 * frame_bits])).bytes == bytes
}

test "a short stream that the punctual fiber missed costs nothing of the next" {
  (first, last) = (random_bytes(rows(3), 1), random_bytes(rows(20), 2))
  var missed = lanes_of("missed", 2, stream_id: 2), receiver = Receiver(2, 20 * frame_bits)
  missed[0].fill(0)
  lanes = joined([lanes_of(first, 2), missed, lanes_of(last, 2, stream_id: each(0, 3))])
  expect play(edit receiver, delayed(lanes, [0, 20 * frame_bits])).bytes == first + last
}

test "a stream that never gives a whole row is lost with no event of its own" {
  var fibers = back_to_back([50, 50, 50]), receiver = Receiver(2, 1000)
  fibers[1][58 * frame_bytes..116 * frame_bytes].fill(0)
  recording = play(edit receiver, fibers)
  expect recording.flow == [
    "aligned",
    "{rows(50)} bytes",
    "stalled at {rows(50)}",
    "aligned",
    "rewound to 0",
    "{rows(50)} bytes",
  ]
  expect recording.bytes == stream_bytes(1, 50) + stream_bytes(3, 50)
}

test "a second quick restart is noticed like the first" {
  var fibers = back_to_back([3, 3, 3]), receiver = Receiver(2, 12 * frame_bits)
  flip(edit fibers[each(0, 1)], 11 * frame_bits + row_start(2) + 300)
  expect play(edit receiver, fibers).bytes
    == stream_bytes(1, 3) + stream_bytes(2, 3)[..rows(2)] + stream_bytes(3, 3)
}

test "a short stream that one fiber never saw isn't mixed into the next" {
  var short = lanes_of("A".repeat(2000), 2, stream_id: 9), receiver = Receiver(2, 100_000)
  short[1].fill(0)
  recording = play(edit receiver, joined([short, lanes_of("B".repeat(8000), 2, stream_id: 7)]))
  expect recording.flow == ["aligned", "8000 bytes"]
  expect recording.bytes == "B".repeat(8000).bytes
}

test "a punctual fiber that's first lit at a restart isn't blamed" {
  (first, second) = (random_bytes(40_000, 1), random_bytes(40_000, 2))
  var lanes = joined([lanes_of(first, 2), lanes_of(second, 2, stream_id: 2)])
  var receiver = Receiver(2, 30_000)
  lanes[1][..lanes[1].size / 2].fill(0)
  expect play(edit receiver, delayed(lanes, [25_000, 0], ends_lit: true)).statuses
    == ["0 ok", "1 ok"]
  expect receiver.health().map(health => health.delay) == [25_000, 0]

  receiver = Receiver(2, 30_000)
  expect play(edit receiver, delayed(lanes, [25_000, 0])).bytes == second
}

test "a sender that restarts with its lanes crossed gives no duplicate lane" {
  lanes = joined([lanes_of("one", 2), lanes_of("two", 2, stream_id: 2).reversed()])
  var fibers = delayed(lanes, [0, 30_000], ends_lit: true), receiver = Receiver(2, 30_000)
  flip(edit fibers[0], row_start(0) + 300)
  expect play(edit receiver, fibers).statuses == ["0 ok", "1 ok"]
}

test "whichever short streams a fiber misses, the others come whole and nobody is blamed" (
  limit_frames: Frames,
  seed: u32,
) {
  var rng = random.new(seed), streams = List<List<List<u8>>>(), expected = List<u8>(), seen = 0
  for stream in 0..6 {
    bytes = rng.bytes(rng.below(rows(12, 3)))
    var signals = lanes_of(bytes, 3, id_of(stream))
    if 0 < stream < 5 and rng.chance(0.5) {
      for _ in 0..2 { signals[rng.below(3)].fill(0) }
    } else {
      expected.extend(bytes)
      seen += 1
    }

    streams.push(signals)
  }

  limit = limit_frames * frame_bits + rng.below(frame_bits)
  delays = List.filled_by(3, _ => [0, limit, rng.below(limit + 1)][rng.below(3)])
  var receiver = Receiver(3, limit, max_lead: 0)
  recording = play(edit receiver, delayed(joined(streams), delays))
  expect recording.bytes == expected
  expect recording.flow.count(line => line == "rewound to 0") == seen - 1
  expect recording.blames_nobody()
}
