// Raises the limit while the fibers carry different streams.

import random
import ../lanealign { Receiver }
import ./helpers/recording { Session, resumes, statuses }
import ./helpers/signals {
  back_to_back, delayed, frame_bits, frame_bytes, rows, stream_bytes, without,
}

test "a higher limit costs no row though a fiber is two restarts behind" {
  fibers = delayed(back_to_back([2, 2, 200], empty_rows: 24), [0, 200_000], ends_lit: true)
  var link = Session { receiver: Receiver(2, 1000), fibers }
  expect link.run_to(30).flow == []

  link.receiver.set_max_delay(each(200_000, 1_000_000, 1 << 30))
  expect statuses(link.receiver) == [:ok, :ok]
  expect resumes(link.finish(), stream_bytes(3, 200), 0, rows(2))
}

test "a higher limit costs no row though a fiber has had another link's signal" {
  var lanes = back_to_back([200], empty_rows: 1)
  lanes[1][..30 * frame_bytes].copy_from(back_to_back([22], first_id: 2)[1])
  var link = Session {
    receiver: Receiver(2, 10_000),
    fibers: delayed(lanes, [0, 5000], ends_lit: true),
  }

  expect link.run_to(30).flow == []

  link.receiver.set_max_delay(each(10_000, 1_000_000, 1 << 30))
  expect resumes(link.finish(), stream_bytes(1, 200), 0, 45_632)
}

type TwoToFourLanes = Int where 2 <= it <= 4

// How far a limit is raised past what the link needs. The most outlasts any signal here.
fn random_excess(edit rng: random.Rng) -> Size { rng.below([1, 100_000, 10_000_000][rng.below(3)]) }

test "however many restarts a fiber is behind, every row comes that no fiber had been given" (
  lanes: TwoToFourLanes,
  seed: u32,
) {
  set_time_limit(120s)
  var rng = random.new(seed)
  spread = rng.below([30, 150][rng.below(2)] * frame_bits)
  var delays = List.filled_by(lanes, i => [0, spread].get(i) else rng.below(spread + 1))
  rng.shuffle(edit delays)

  // A fiber may miss the first stream, if all of them are then on the second together.
  frames_apart = spread.ceil_div(frame_bits)
  var counts = List.filled_by(20, _ => rng.below(6)), raised_at = frames_apart + 3 + rng.below(20)
  misses_first = rng.chance(0.5)
  if misses_first {
    counts.insert(0, frames_apart)
    counts.insert(0, 0)
    raised_at += 8 + frames_apart
  }

  var signals = back_to_back(counts, lanes, empty_rows: frames_apart)
  if misses_first { signals[rng.below(lanes)][..8 * frame_bytes].fill(0) }
  var link = Session {
    receiver: Receiver(lanes, 1000),
    fibers: delayed(signals, delays, ends_lit: true),
  }

  _ = link.run_to(raised_at)
  link.receiver.set_max_delay(max(spread, 1000) + random_excess(edit rng))
  expect statuses(link.receiver).all(status => status == :ok)

  var promised = List<u8>(), frame = 0
  for i, count in counts {
    rows_begun = (raised_at - frame - 8).clamp(0, count)
    promised.extend(stream_bytes(i + 1, count, lanes)[rows(rows_begun, lanes)..])
    frame += 8 + count
  }

  expect link.finish().bytes.ends_with(promised)
}

test "whenever a fiber has another link's signal, a higher limit costs no row after it" (
  lanes: TwoToFourLanes,
  seed: u32,
) {
  set_time_limit(120s)
  var rng = random.new(seed), signals = back_to_back([60], lanes, empty_rows: 24)
  start = [0, 3 + rng.below(20)][rng.below(2)]
  size = 5 + rng.below(25)

  // The other sender may have only just started, and may restart.
  age = [0, rng.below(30)][rng.below(2)]
  foreign = back_to_back([rng.below(60), 60], lanes, first_id: 8)[0][age * frame_bytes..]
  signals[rng.below(lanes)][start * frame_bytes..][..size * frame_bytes].copy_from(
    foreign[..size * frame_bytes]
  )

  // Rows can only wait out a long delay if it could be measured.
  spread = if start == 0 { frame_bits } else { 1 + rng.below(24 * frame_bits) }
  delays = List.filled_by(lanes, _ => rng.below(spread))
  var link = Session {
    receiver: Receiver(lanes, min(spread, frame_bits) - 1),
    fibers: delayed(signals, delays, ends_lit: true),
  }

  _ = link.run_to(2 + rng.below(start + size - 1))
  link.receiver.set_max_delay(spread + random_excess(edit rng))

  // Our first frame after it is scrambled against bits that never came.
  first_intact = max(start + size + 1 - 8, 0)
  expect link.finish().bytes.ends_with(stream_bytes(1, 60, lanes)[rows(first_intact, lanes)..])
}

test "a moment of another link's signal costs more under a generous limit, unless it was raised" {
  (first_limit, limit, gap_size) =
    each((1000, 1000, 7936), (1_000_000, 1_000_000, 196_416), (1000, 1_000_000, 7936))
  var fibers = back_to_back([200])
  foreign = back_to_back([200], first_id: 2)[1]
  fibers[1][20 * frame_bytes..23 * frame_bytes].copy_from(
    foreign[20 * frame_bytes..23 * frame_bytes]
  )
  var link = Session { receiver: Receiver(2, first_limit), fibers }
  start = link.run_to(10)
  link.receiver.set_max_delay(limit)
  rest = link.finish()
  expect start.gaps() + rest.gaps() == ["lost 23808..{23_808 + gap_size}"]
  expect start.bytes + rest.bytes == without(stream_bytes(1, 200), 23_808, gap_size)
  if first_limit == 1_000_000 { expect rest.statuses == [] }
}

test "a higher limit doesn't wait out a delay that was never measured" {
  var lanes = back_to_back([200], empty_rows: 24)
  lanes[1][..30 * frame_bytes].copy_from(back_to_back([22], first_id: 2)[1])
  var link = Session {
    receiver: Receiver(2, 1000),
    fibers: delayed(lanes, [0, 200_000], ends_lit: true),
  }

  expect link.run_to(30).flow == []

  link.receiver.set_max_delay(1_000_000)
  expect resumes(link.finish(), stream_bytes(1, 200), 0, 89_280)
}
