import random
import ../cable { Strand }
import ../lanealign { Receiver, Status }
import ./helpers/faulty_link { id_of }
import ./helpers/recording { play }
import ./helpers/signals {
  back_to_back, flip, frame_bits, frame_bytes, lanes_of, random_bytes, row_start, rows, splice,
  stream_bytes,
}

// Two lanes that carry `first`, and then `second` from a sender that has restarted.
fn restarted(first: [u8], second: [u8], second_id: Int = 2) -> List<List<u8>> {
  var lanes = lanes_of(first, 2)
  for lane, signal in lanes_of(second, 2, second_id) { lanes[lane].extend(signal) }
  lanes
}

test "a row is never made of one stream's frame and the next stream's" {
  (first, second) = (random_bytes(rows(3), 1), random_bytes(rows(3), 2))
  var fibers = restarted(first, second), receiver = Receiver(2, 12 * frame_bits)
  flip(edit fibers[each(0, 1)], row_start(2) + 300)
  recording = play(edit receiver, fibers)
  expect recording.flow == [
    "aligned",
    "{rows(2)} bytes",
    "stalled at {rows(2)}",
    "aligned",
    "rewound to 0",
    "{rows(3)} bytes",
  ]
  expect recording.bytes == concat([first[..rows(2)], second[..]])
}

test "damage just before a restart costs nothing of the new stream, and gets nobody blamed" {
  (first, second) = (random_bytes(rows(50), 1), random_bytes(rows(30), 2))
  var lanes = restarted(first, second), receiver = Receiver(2, 12 * frame_bits)
  flip(edit lanes[each(0, 1)], row_start(49) + 300)
  late = Strand { lane: 1, delay: each(0, 12 * frame_bits) }
  recording = play(edit receiver, cable.carry(lanes, [Strand { lane: 0 }, late]))
  expect recording.flow == [
    "aligned",
    "{rows(49)} bytes",
    "stalled at {rows(49)}",
    "aligned",
    "rewound to 0",
    "{rows(30)} bytes",
  ]
  expect recording.bytes == concat([first[..rows(49)], second[..]])
  expect recording.blames_nobody()
}

test "a restart doesn't shift the blame from a late fiber" {
  lanes = restarted(random_bytes(rows(20), 1), random_bytes(rows(20), 2))
  fibers = cable.carry(lanes, [Strand { lane: 0 }, Strand { lane: 1, delay: 6 * frame_bits }])
  var receiver = Receiver(2, 100)
  recording = play(edit receiver, fibers.map(fiber => copy fiber[..lanes[0].size]))
  expect not recording.statuses.has("0 late")
  expect receiver.health().map(health => health.delay) == [0, 6 * frame_bits]
}

test "a fiber that's down across a restart hides neither the restart nor the bytes that it cost" {
  (first, second) = (random_bytes(rows(2), 1), random_bytes(rows(10), 2))
  var fibers = restarted(first, second), receiver = Receiver(2, 100)

  // It's back when the new stream is short of the old one's end, just there, or past it.
  lost = each(rows(1), rows(2), rows(4))
  fibers[1][row_start(2) / 8..][..row_start(lost / rows(1)) / 8 - frame_bytes / 2].fill(0)
  recording = play(edit receiver, fibers)
  expect recording.flow[..4] == ["aligned", "{rows(2)} bytes", "stalled at {rows(2)}", "aligned"]
  expect recording.flow[4..] == ["rewound to 0", "lost 0..{lost}", "{rows(10) - lost} bytes"]
  expect recording.bytes == concat([first[..], second[lost..]])
}

test "a restart is noticed though the fibers are swapped, and one is then shorter" {
  (first, second) = (random_bytes(rows(2), 1), random_bytes(rows(10), 2))
  delay = 3 * frame_bits
  [a, b] = cable.carry(restarted(first, second), [Strand { lane: 0 }, Strand { lane: 1, delay }])
    else panic("there are two")
  (down, up) = (row_start(2) / 8, row_start(14) / 8 - frame_bytes / 2)
  dark = List.filled(up - down, u8(0))
  fibers = [concat([a[..down], dark[..], b[up..]]), concat([b[..up], a[up..]])]
  var receiver = Receiver(2, delay)
  expect play(edit receiver, fibers).flow[4..]
    == ["rewound to 0", "lost 0..{rows(4)}", "{rows(6)} bytes"]
}

test "a restart that's timed just like a pause is told from one by its id alone" {
  bytes = random_bytes(rows(10))
  second_id = each(0, 1, 2)
  var paused = lanes_of(bytes, 2), hidden = restarted(bytes[..rows(2)], bytes, second_id)
  for lane in 0..2 {
    splice(edit paused[lane], row_start(2), 0, row_start(2))
    hidden[lane][row_start(2) / 8..2 * row_start(2) / 8].fill(0)
  }

  var receiver = Receiver(2, 100)
  flow = play(edit receiver, hidden).flow
  if second_id == 1 {
    expect paused == hidden
    expect flow[4..] == ["lost {rows(2)}..{rows(3)}", "{rows(7)} bytes"]
  } else {
    expect flow[4..] == ["rewound to 0", "lost 0..{rows(3)}", "{rows(7)} bytes"]
  }
}

test "a pause that's shorter than the stream's age is only a gap" {
  var fibers = lanes_of(random_bytes(rows(10)), 2), receiver = Receiver(2, 100)
  for edit fiber in fibers { splice(edit fiber, row_start(2), 0, row_start(1)) }
  expect play(edit receiver, fibers).flow[4..] == ["lost {rows(2)}..{rows(3)}", "{rows(7)} bytes"]
}

test "rows that come again on every fiber go back to their own position, with no gap" {
  bytes = random_bytes(rows(5))
  fibers =
    lanes_of(bytes, 2).map(lane => concat([lane[..row_start(4) / 8], lane[row_start(1) / 8..]]))
  var receiver = Receiver(2, 100)
  expect play(edit receiver, fibers).flow[4..] == ["rewound to {rows(2)}", "{rows(3)} bytes"]
}

type Frames = Int where 0 <= it <= 40

test "whichever row is damaged before a restart, the new stream comes whole" (
  last_row: Frames,
  limit_frames: Frames,
  damaged_lane: Bool,
  seed: u32,
) {
  var rng = random.new(seed)
  (first, second) = (random_bytes(rows(last_row + 1), 1), random_bytes(rows(15), 2))
  limit = limit_frames * frame_bits + rng.below(frame_bits)
  var lanes = restarted(first, second), receiver = Receiver(2, limit, max_lead: 0)
  damaged = if rng.chance(0.5) { last_row } else { rng.below(last_row + 1) }
  flip(edit lanes[if damaged_lane { 1 } else { 0 }], row_start(damaged) + 300)
  late = Strand { lane: 1, delay: [0, limit, rng.below(limit + 1)][rng.below(3)] }
  recording = play(edit receiver, cable.carry(lanes, [Strand { lane: 0 }, late]))
  expect recording.bytes == concat([first[..rows(damaged)], first[rows(damaged + 1)..], second[..]])
  expect recording.blames_nobody()
}

test "a fiber that's first plugged in at a restart costs nothing of the new stream" {
  (first, second) = (random_bytes(rows(each(5, 50)), 1), random_bytes(rows(20), 2))
  var lanes = restarted(first, second, each(0, 2)), receiver = Receiver(2, 12 * frame_bits)
  lanes[0][..row_start(first.size / rows(1)) / 8].fill(0)
  late = each(0, 1)
  strands = [Strand { lane: 1 - late }, Strand { lane: late, delay: each(0, 12 * frame_bits) }]
  recording = play(edit receiver, cable.carry(lanes, strands))
  expect recording.flow == ["aligned", "{rows(20)} bytes"]
  expect recording.bytes == second
}

test "one fiber that saw both streams shows which is the new one, though the link never aligned" {
  bytes = random_bytes(rows(20, 3))
  var lanes = lanes_of([], 3), receiver = Receiver(3, 20 * frame_bits)
  lanes[0].fill(0)
  flip(edit lanes[each(1, 2)], row_start(-1) + 300)
  for lane, signal in lanes_of(bytes, 3, each(0, 2)) { lanes[lane].extend(signal) }
  strands = [Strand { lane: 0 }, Strand { lane: 1 }, Strand { lane: 2, delay: 20 * frame_bits }]
  expect play(edit receiver, cable.carry(lanes, strands)).bytes == bytes
}

test "a short stream that the punctual fiber missed costs nothing of the next" {
  (first, last) = (random_bytes(rows(3), 1), random_bytes(rows(20), 2))
  var lanes = restarted(first, "missed"), receiver = Receiver(2, 20 * frame_bits)
  lanes[0][row_start(3) / 8..].fill(0)
  for lane, signal in lanes_of(last, 2, each(0, 3)) { lanes[lane].extend(signal) }
  strands = [Strand { lane: 0 }, Strand { lane: 1, delay: 20 * frame_bits }]
  expect play(edit receiver, cable.carry(lanes, strands)).bytes == first + last
}

test "a stream that never gives a whole row is lost with no event of its own" {
  var fibers = back_to_back([50, 50, 50]), receiver = Receiver(2, 1000)
  fibers[1][58 * frame_bytes..116 * frame_bytes].fill(0)
  recording = play(edit receiver, fibers)
  expect recording.flow == [
    "aligned",
    "{rows(50)} bytes",
    "stalled at {rows(50)}",
    "aligned",
    "rewound to 0",
    "{rows(50)} bytes",
  ]
  expect recording.bytes == stream_bytes(1, 50) + stream_bytes(3, 50)
}

test "a fiber that grows by more than the stream's age is late only if it's over the limit" {
  bytes = random_bytes(rows(60))
  (limit, status) = each((20 * frame_bits, Status.ok), (20 * frame_bits - 1, Status.late))
  var fibers = lanes_of(bytes, 2), receiver = Receiver(2, limit)
  splice(edit fibers[1], row_start(2), 0, 20 * frame_bits)
  fibers[0].extend(lanes_of(random_bytes(rows(100)), 2)[0][fibers[0].size..fibers[1].size])
  recording = play(edit receiver, fibers)
  expect receiver.health().map(health => health.status) == [:ok, status]

  if status is :ok {
    expect recording.flow[4..] == ["lost {rows(2)}..{rows(3)}", "{rows(57)} bytes"]
    expect recording.bytes == concat([bytes[..rows(2)], bytes[rows(3)..]])
  }
}

test "a second quick restart is noticed like the first" {
  streams = [random_bytes(rows(3), 1), random_bytes(rows(3), 2), random_bytes(rows(3), 3)]
  var fibers = restarted(streams[0], streams[1]), receiver = Receiver(2, 12 * frame_bits)
  for lane, signal in lanes_of(streams[2], 2, stream_id: 3) { fibers[lane].extend(signal) }
  flip(edit fibers[each(0, 1)], 11 * frame_bits + row_start(2) + 300)
  expect play(edit receiver, fibers).bytes
    == concat([streams[0][..], streams[1][..rows(2)], streams[2][..]])
}

test "a fiber that grows by less than the stream's age isn't taken for a restart" {
  bytes = random_bytes(rows(10))
  var fibers = lanes_of(bytes, 2), receiver = Receiver(2, 20 * frame_bits)
  splice(edit fibers[1], row_start(2), 0, 5 * frame_bits)
  expect play(edit receiver, fibers).bytes == concat([bytes[..rows(2)], bytes[rows(3)..]])
}

test "a short stream that one fiber never saw isn't mixed into the next" {
  var fibers = lanes_of("A".repeat(2000), 2, stream_id: 9), receiver = Receiver(2, 100_000)
  fibers[1].fill(0)
  for lane, signal in lanes_of("B".repeat(8000), 2, stream_id: 7) { fibers[lane].extend(signal) }
  recording = play(edit receiver, fibers)
  expect recording.flow == ["aligned", "8000 bytes"]
  expect recording.bytes == "B".repeat(8000).bytes
}

test "a punctual fiber that's first lit at a restart isn't blamed" {
  (first, second) = (random_bytes(40_000, 1), random_bytes(40_000, 2))
  var lanes = restarted(first, second), receiver = Receiver(2, 30_000)
  lanes[1][..lanes[1].size / 2].fill(0)
  fibers = cable.carry(lanes, [Strand { lane: 0, delay: 25_000 }, Strand { lane: 1 }])
  lit = fibers.map(fiber => copy fiber[..lanes[0].size])
  expect play(edit receiver, lit).statuses == ["0 ok", "1 ok"]
  expect receiver.health().map(health => health.delay) == [25_000, 0]

  receiver = Receiver(2, 30_000)
  expect play(edit receiver, fibers).bytes == second
}

test "a sender that restarts with its lanes crossed gives no duplicate lane" {
  (first, second) = (lanes_of("one", 2, stream_id: 1), lanes_of("two", 2, stream_id: 2))
  lanes = [first[0] + second[1], first[1] + second[0]]
  fibers = cable.carry(lanes, [Strand { lane: 0 }, Strand { lane: 1, delay: 30_000 }])
  var receiver = Receiver(2, 30_000)
  var lit = fibers.map(fiber => copy fiber[..lanes[0].size])
  flip(edit lit[0], row_start(0) + 300)
  expect play(edit receiver, lit).statuses == ["0 ok", "1 ok"]
}

test "whichever short streams a fiber misses, the others come whole and nobody is blamed" (
  limit_frames: Frames,
  seed: u32,
) {
  var rng = random.new(seed), lanes = List.filled(3, List<u8>()), expected = List<u8>(), seen = 0
  for stream in 0..6 {
    bytes = rng.bytes(rng.below(rows(12, 3)))
    var signals = lanes_of(bytes, 3, id_of(stream))
    if 0 < stream < 5 and rng.chance(0.5) {
      for _ in 0..2 { signals[rng.below(3)].fill(0) }
    } else {
      expected.extend(bytes)
      seen += 1
    }

    for lane, signal in signals { lanes[lane].extend(signal) }
  }

  limit = limit_frames * frame_bits + rng.below(frame_bits)
  strands = List.filled_by(3, lane => Strand {
    lane,
    delay: [0, limit, rng.below(limit + 1)][rng.below(3)],
  })

  var receiver = Receiver(3, limit, max_lead: 0)
  recording = play(edit receiver, cable.carry(lanes, strands))
  expect recording.bytes == expected
  expect recording.flow.count(line => line == "rewound to 0") == seen - 1
  expect recording.blames_nobody()
}
