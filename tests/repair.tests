// What repair undoes, what it refuses, and how that shows in the counts.

import random
import ../lanealign { Counts, LaneCount, Receiver }
import ../link/blocks { Words }
import ../link/repair
import ./helpers/recording { play, statuses }
import ./helpers/signals {
  delayed, flip, frame_bits, frame_bytes, hit, joined, lanes_of, random_bytes, repair_rows,
  row_start, rows,
}

fn counts(receiver: Receiver) -> List<Counts> { receiver.health().map(health => health.counts) }

test "four flips in every frame of every lane cost nothing" {
  bytes = random_bytes(repair_rows(60, 4))
  var lanes = lanes_of(bytes, 4, has_repair: true), receiver = Receiver(4, 1000)
  for edit lane in lanes {
    for frame in 0..68 {
      for bit in [2, 70, 4000, 8000] { flip(edit lane, frame * frame_bits + bit) }
    }
  }

  delays = [0, 333, 999, 1000]
  recording = play(edit receiver, delayed(lanes, delays, order: [3, 2, 1, 0]))
  expect recording.flow == ["aligned", "{bytes.size} bytes"] and recording.bytes == bytes
  for i, health in receiver.health() {
    expect health.status == :ok and health.is_fading and health.delay == delays[i]
    good_frames = health.counts.good_frames
    expect health.counts == Counts { good_frames, repaired_frames: good_frames }
  }
}

// Chooses bits to flip in each frame after the empty rows, often at the frame's ends.
fn small_damage(frames: Int, edit rng: random.Rng) -> List<Int> {
  var flips = List<Int>(), frame = 8
  while frame < frames {
    places = List.filled_by(1 + rng.below(4), _ => {
      frame * frame_bits
        + [rng.below(frame_bits), rng.below(270), frame_bits - 1 - rng.below(200)][rng.below(3)]
    })

    burst = List.filled_by(40, _ => min(places[0] + rng.below(32), frames * frame_bits - 1))
    more = Set.of(flips + if rng.chance(0.5) { places } else { burst }).keys()
    if is_small(more, frame) {
      (flips, frame) = (more, frame + 1)
    } else if rng.chance(0.2) {
      frame += 1
    }
  }

  flips
}

fn damage_to(frame: Int, flips: [Int]) -> List<Int> {
  flips.filter(bit => -58 <= bit - frame * frame_bits < frame_bits).sorted()
}

fn is_small(flips: [Int], frame: Int) -> Bool {
  damage = damage_to(frame, flips)
  damage.size <= 4 or damage[damage.size - 1] - damage[0] < 32
}

test "small damage anywhere in every frame costs no byte and no lock" (
  lane_count: LaneCount,
  limit: u16,
  seed: u32,
) {
  set_time_limit(120s)
  bytes = random_bytes(repair_rows(8, lane_count), seed)
  var rng = random.new(seed)
  var lanes = lanes_of(bytes, lane_count, has_repair: true)
  var repaired = List<Int>()
  for edit lane in lanes {
    flips = small_damage(16, edit rng)
    for bit in flips { flip(edit lane, bit) }
    outside_headers = flips.filter(bit => bit % 66 >= 2)
    repaired.push(
      List
        .filled_by(16, frame => damage_to(frame, outside_headers))
        .count(damage => damage.size > 0)
    )
  }

  delays = lanes.map(_ => rng.below(Int(limit) + 1))
  var receiver = Receiver(lane_count, limit)
  recording = play(edit receiver, delayed(lanes, delays))
  expect recording.flow == ["aligned", "{bytes.size} bytes"] and recording.bytes == bytes
  expect counts(receiver).map(total => Int(total.repaired_frames)) == repaired
  expect counts(receiver).all(total => total.damaged_frames == 0 and total.lock_losses == 0)
}

test "damage at the edge of two frames is repaired in both" {
  bytes = random_bytes(repair_rows(60))
  var fibers = lanes_of(bytes, 2, has_repair: true), receiver = Receiver(2, 1000)
  for bit in -4..0 { flip(edit fibers[0], 21 * frame_bits + bit) }
  for bit in -16..16 { flip(edit fibers[1], 31 * frame_bits + bit) }
  recording = play(edit receiver, fibers)
  expect recording.flow == ["aligned", "{bytes.size} bytes"] and recording.bytes == bytes
  expect recording.fading == []
  expect counts(receiver) == [
    Counts { good_frames: 67, repaired_frames: 2 },
    Counts { good_frames: 67, repaired_frames: 2, wrong_headers: 1 },
  ]
}

test "a repaired frame ends a run of damaged ones" {
  bytes = random_bytes(repair_rows(60))
  var fibers = lanes_of(bytes, 2, has_repair: true), receiver = Receiver(2, 1000)
  for frame in [20, 21, 23, 24] {
    noise = random_bytes(frame_bits, frame)
    for bit in 10 * 66..110 * 66 {
      if bit % 66 >= 2 and noise[bit] < 128 { flip(edit fibers[0], frame * frame_bits + bit) }
    }
  }

  hit(edit fibers[0], 22)
  recording = play(edit receiver, fibers)
  row = repair_rows(1)
  expect recording.gaps() == ["lost {12 * row}..{14 * row}", "lost {15 * row}..{17 * row}"]
  expect recording.bytes
    == concat([bytes[..12 * row], bytes[14 * row..15 * row], bytes[17 * row..]])
  expect counts(receiver) == [
    Counts { good_frames: 63, repaired_frames: 1, damaged_frames: 4 },
    Counts { good_frames: 67 },
  ]
}

test "four flips that the checksum misses are repaired too" {
  bytes = random_bytes(900)
  has_repair = each(false, true)
  var fibers = lanes_of(bytes, 1, has_repair: has_repair), receiver = Receiver(1, 0)
  for offset in each([0, 767, 2524, 5275], [0, 7, 989, 6756]) {
    at = 300 + offset
    flip(edit fibers[0], 8 * frame_bits + at / 64 * 66 + 2 + at % 64)
  }

  recording = play(edit receiver, fibers)
  expect recording.flow == ["aligned", "900 bytes"]
  expect (recording.bytes == bytes) == has_repair
}

test "no burst over the marker makes a frame pass for one without repair" {
  bytes = random_bytes(repair_rows(660, 1))
  var fibers = lanes_of(bytes, 1, has_repair: true), receiver = Receiver(1, 0)
  size = each(2, 8, 32)

  // They're in every other row, since some are in the frame before too.
  for start in 0..330 {
    for bit in 0..size {
      flip(edit fibers[0], row_start(2 * start) + start - 58 + bit)
    }
  }

  expect play(edit receiver, fibers).bytes == bytes
}

test "a repaired frame is refused if it then fails its checksum" {
  // The XOR of three signals has the right headers and checks. The last two change one byte of the
  // first, and leave its checksum alone.
  var signal = lanes_of("data", 1, has_repair: true)[0], words: Words = [0; 1024]
  for byte in [u8(0), 1] {
    var line = List<u8>(), previous = u64(0)
    words[33] = byte
    repair.add_checks(edit words, previous)
    blocks.write_frame(words, edit previous, edit line)
    for i, bits in line { signal[8 * frame_bytes + i] ^= bits }
  }

  if each(false, true) { hit(edit signal, 8) }
  var receiver = Receiver(1, 0)
  expect play(edit receiver, [signal]).flow == ["aligned", "stalled at 0"]
  expect counts(receiver) == [Counts { good_frames: 7, damaged_frames: 1 }]
}

test "sixteen wrong headers still lose the lock" {
  var fibers = lanes_of([], 1, has_repair: true), receiver = Receiver(1, 0)
  expected = each(
    Counts { good_frames: 7, repaired_frames: 1, wrong_headers: 15 },
    Counts { good_frames: 6, damaged_frames: 1, wrong_headers: 16, lock_losses: 1 },
  )

  hit(edit fibers[0], 7)
  for block in 0..expected.wrong_headers { flip(edit fibers[0], 7 * frame_bits + 66 * block) }
  _ = play(edit receiver, fibers)
  expect counts(receiver) == [expected]
}

test "restarts are followed from either kind of stream to the other" {
  streams = [random_bytes(rows(20), 1), random_bytes(repair_rows(20), 2), random_bytes(rows(20), 3)]
  var fibers = joined(List.filled_by(3, i => lanes_of(streams[i], 2, i + 1, has_repair: i == 1)))
  var receiver = Receiver(2, 1000)
  for frame in 36..56 { hit(edit fibers[0], frame) }
  recording = play(edit receiver, fibers)
  expect recording.bytes == streams[0] + streams[1] + streams[2]
  expect recording.flow == [
    "aligned", "39680 bytes", "stalled at 39680",
    "aligned", "rewound to 0", "39040 bytes", "stalled at 39040",
    "aligned", "rewound to 0", "39680 bytes",
  ]
  expect receiver.health().map(health => health.is_fading) == [true, false]
}

test "frames of different kinds make no row, though all else in their markers matches" {
  bytes = random_bytes(100)
  fibers = [lanes_of(bytes, 2)[0], lanes_of(bytes, 2, has_repair: true)[1]]
  var receiver = Receiver(2, each(0, 1000, 3 * frame_bits))
  expect play(edit receiver, fibers).flow == []
  expect statuses(receiver) == [:ok, :ok]
}
