// Changes the limit on delay while a receiver runs. random_faults.tests does so on a damaged link
// too.

import random
import ../lanealign { Counts, Health, Receiver }
import ./helpers/faulty_link { FewLanes }
import ./helpers/recording { Recording, Session, play, resumes, statuses, verdicts }
import ./helpers/signals {
  back_to_back, delayed, frame_bits, frame_bytes, hit, lanes_of, random_bits, random_bytes,
  repair_rows, row_start, rows, splice, stream_bytes, without,
}

// Fiber 1 is `delay` bits behind.
fn uneven_pair(delay: Size, limit: Size = 1000, max_lead: Size = 4096) -> Session {
  Session {
    receiver: Receiver(2, limit, max_lead),
    fibers: delayed(back_to_back([100]), [0, delay]),
  }
}

// A clean link with shuffled lanes, and how far its last fiber is behind its first.
data ShuffledLink { sent: List<u8>, fibers: List<List<u8>>, delays: List<Int>, spread: Size }

fn shuffled_link(lanes: FewLanes, edit rng: random.Rng) -> ShuffledLink {
  var order = List.filled_by(lanes, lane => lane)
  rng.shuffle(edit order)
  (sent, delays) = (rng.bytes(rows(40, lanes)), order.map(_ => random_bits(edit rng)))
  sorted = delays.sorted()
  spread = sorted[lanes - 1] - sorted[0]
  ShuffledLink { sent, fibers: delayed(lanes_of(sent, order.size), delays, order), delays, spread }
}

// What setting the limit leaves alone.

test "limits that the delays are within make no difference" {
  var link = uneven_pair(700), untouched = uneven_pair(700), bytes = List<u8>()
  for (frame, limit) in [(20, 1_000_000), (40, 700), (60, 700)] {
    recording = link.run_to(frame)
    expect recording == untouched.run_to(frame)
    bytes.extend(recording.bytes)
    link.receiver.set_max_delay(limit)
  }

  rest = link.finish()
  expect rest == untouched.finish() and bytes + rest.bytes == stream_bytes(1, 100)
  expect link.receiver.health() == untouched.receiver.health()
}

test "totals, fading and the position outlast a change of limit" {
  bytes = random_bytes(repair_rows(100))
  var fibers = lanes_of(bytes, 2, has_repair: true)
  for frame in 10..=25 { hit(edit fibers[0], frame) }
  splice(edit fibers[1], 30 * frame_bits, 0, 3000)
  var link = Session { receiver: Receiver(2, 1000), fibers }
  expect link.run_to(45).flow == ["aligned", "42944 bytes", "stalled at 42944"]
  expect verdicts(link.receiver) == [(:ok, 0), (:late, 3000)]

  link.receiver.set_max_delay(4000)
  expect link.receiver.position() == 42_944
  expect resumes(link.finish(), bytes, 42_944, repair_rows(15))
  health = link.receiver.health()
  expect verdicts(link.receiver) == [(:ok, 0), (:ok, 3000)]
  expect health[0].is_fading and health[0].counts.repaired_frames == 16
  expect health[1].counts.lock_losses == 1
}

test "signal that was pushed and not yet polled survives a lower limit" {
  fibers = delayed(back_to_back([100]), [0, 700])
  var receiver = Receiver(2, 1_000_000, max_lead: 0)
  pushed = 90 * frame_bytes
  for i, fiber in fibers { expect receiver.push(i, fiber[..pushed]) == pushed }
  receiver.set_max_delay(700)
  expect receiver.push(0, fibers[0][pushed..]) == 0

  receiver.set_max_delay(each(700, 701, 2_000_000))
  recording = play(edit receiver, fibers.map(fiber => copy fiber[pushed..]))
  expect recording.flow == ["aligned", "{rows(100)} bytes"]
    and recording.bytes == stream_bytes(1, 100)
}

test "a limit that's put back before the receiver gets further leaves no trace" {
  var link = uneven_pair(200_000, limit: each(1000, 200_000))
  _ = link.run_to(50)
  var untouched = copy link
  link.receiver.set_max_delay(each(0, 1_000_000))
  link.receiver.set_max_delay(untouched.receiver.max_delay)
  expect link.finish() == untouched.finish()
}

test "limits that the delays are within cost no byte, between any two calls" (
  lanes: FewLanes,
  seed: u32,
) {
  var rng = random.new(seed), recording = Recording {}, given = List.filled(lanes, 0)
  link = shuffled_link(lanes, edit rng)
  var receiver = Receiver(lanes, link.spread, max_lead: 0)
  for _ in 0..100 {
    fiber = rng.below(lanes)
    chunk = link.fibers[fiber][given[fiber]..].first_items(rng.below(10_000))
    match rng.below(4) {
      0 => receiver.set_max_delay(link.spread + random_bits(edit rng))
      1 => receiver.poll(event => recording.add(event))
      else => given[fiber] += receiver.push(fiber, chunk)
    }
  }

  rest = play(edit receiver, List.filled_by(lanes, i => copy link.fibers[i][given[i]..]))
  expect recording.bytes + rest.bytes == link.sent
  expect recording.blames_nobody() and rest.blames_nobody()
}

// How the statuses follow it.

test "a higher limit makes a late fiber ok at once, and the stream flows" {
  var link = uneven_pair(5000)
  expect link.run_to(30).flow == [] and verdicts(link.receiver) == [(:ok, 0), (:late, 5000)]

  link.receiver.set_max_delay(5000)
  expect link.receiver.max_delay == 5000 and link.receiver.max_lead == 4096
  expect verdicts(link.receiver) == [(:ok, 0), (:ok, 5000)]
  expect link.run_to(30) == Recording {}

  rest = link.finish()
  expect rest.statuses == ["1 ok"] and resumes(rest, stream_bytes(1, 100), 0, rows(22))
  expect link.receiver.health().all(health => health.counts.lock_losses == 0)
}

test "a limit that's still a bit too low brings no event" {
  var link = uneven_pair(5000)
  _ = link.run_to(30)
  link.receiver.set_max_delay(4999)
  expect verdicts(link.receiver) == [(:ok, 0), (:late, 5000)]
  expect link.finish() == Recording {} and verdicts(link.receiver) == [(:ok, 0), (:late, 5000)]
}

test "a higher limit makes an early fiber ok" {
  var link = uneven_pair(0)
  splice(edit link.fibers[0], 20 * frame_bits, 3000, 0)
  expect link.run_to(45).flow == ["aligned", "23808 bytes", "stalled at 23808"]
  expect verdicts(link.receiver) == [(:early, -3000), (:ok, 0)]

  link.receiver.set_max_delay(3000)
  expect verdicts(link.receiver) == [(:ok, 0), (:ok, 3000)]
  expect resumes(link.finish(), stream_bytes(1, 100), 23_808, rows(25))
}

test "a status that the limit changed gets its event, though the next frame changes it again" {
  var link = uneven_pair(2 * frame_bits)
  link.fibers[1][30 * frame_bytes..].fill(0)
  _ = link.run_to(30)
  link.receiver.set_max_delay(2 * frame_bits)
  expect link.run_to(31).statuses == ["1 ok", "1 unlocked"]
}

test "a limit below a working link's delay makes the later fiber late, until it's raised again" {
  var link = uneven_pair(200_000, limit: 200_000, max_lead: 0)
  expect link.run_to(50).flow == ["aligned", "{rows(18)} bytes"]
  before = link.receiver.health()

  // The higher the limit, the more of the punctual fiber's rows are still waiting when it's raised.
  (limit, lost) = each((0, rows(34)), (199_999, rows(11)))
  link.receiver.set_max_delay(limit)
  expect link.receiver.health() == [before[0], Health { ..before[1], status: :late }]
  recording = link.run_to(60)
  expect recording.statuses == ["1 late"] and recording.flow == ["stalled at {rows(18)}"]

  link.receiver.set_max_delay(200_000)
  expect resumes(link.finish(), stream_bytes(1, 100), rows(18), lost)
  expect link.receiver.health().all(health => health.counts == Counts { good_frames: 107 })
}

test "a fiber that a lower limit made late stays so when the other slips" {
  var link = uneven_pair(5000, limit: 5000)
  splice(edit link.fibers[0], 40 * frame_bits, 7, 0)
  _ = link.run_to(30)
  link.receiver.set_max_delay(1000)
  _ = link.run_to(60)
  expect verdicts(link.receiver) == [(:ok, 0), (:late, 5007)]
}

test "a fiber that jumped ahead stays early under a lower limit" {
  var link = uneven_pair(5000, limit: 5000)
  splice(edit link.fibers[0], 20 * frame_bits, 3000, 0)
  _ = link.run_to(30)
  link.receiver.set_max_delay(1000)
  expect link.run_to(60) == Recording {} and verdicts(link.receiver) == [(:early, -8000), (:ok, 0)]
}

// Each fiber carries another sender's lane.
fn miswired_link(limit: Size) -> Session {
  fibers = List.filled_by(2, i => lanes_of(stream_bytes(1, 100), 2, stream_id: i)[i])
  Session { receiver: Receiver(2, limit), fibers }
}

test "streams are wrong just if they've run side by side for longer than the new limit" {
  var link = miswired_link(1000)
  _ = link.run_to(20)
  expect statuses(link.receiver) == [:wrong_stream, :wrong_stream]

  // The first frame only serves to lock on.
  link.receiver.set_max_delay(19 * frame_bits - 1)
  expect statuses(link.receiver) == [:wrong_stream, :wrong_stream]
  link.receiver.set_max_delay(19 * frame_bits)
  expect statuses(link.receiver) == [:ok, :ok]
  expect link.finish().statuses == ["0 ok", "1 ok", "0 wrong_stream", "1 wrong_stream"]
}

test "a lower limit finds streams that have run side by side" {
  var link = miswired_link(1_000_000)
  expect link.run_to(20).blames_nobody()
  link.receiver.set_max_delay(1000)
  expect link.run_to(21).statuses == ["0 wrong_stream", "1 wrong_stream"]
}

test "a restart doesn't hide from a higher limit how long a fiber was wrong" {
  var link = miswired_link(1000)
  link.fibers[0] =
    concat([link.fibers[0][..40 * frame_bytes], lanes_of(stream_bytes(1, 100), 2, 7)[0][..]])
  _ = link.run_to(45)
  link.receiver.set_max_delay(39 * frame_bits - 1)
  expect statuses(link.receiver) == [:wrong_stream, :wrong_stream]
  expect link.run_to(100) == Recording {}
}

test "a restart is nobody's fault once the limit is raised to the delay" {
  fibers = delayed(back_to_back([32, 60]), [0, 200_000])
  var link = Session { receiver: Receiver(2, 1000), fibers }
  _ = link.run_to(55)
  expect statuses(link.receiver) == [:wrong_stream, :wrong_stream]

  link.receiver.set_max_delay(200_000)
  expect statuses(link.receiver) == [:ok, :ok]
  rest = link.finish()
  expect rest.statuses == ["0 ok", "1 ok"] and resumes(rest, stream_bytes(2, 60), 0, rows(7))
}

// Which rows come after it's raised.

test "the queues grow with the limit" {
  var link = uneven_pair(200_000, max_lead: 0)
  _ = link.run_to(50)
  link.receiver.set_max_delay(200_000)
  expect resumes(link.finish(), stream_bytes(1, 100), 0, rows(42))
}

test "once the limit is high enough, every row comes that no fiber had been given any of" (
  lanes: FewLanes,
  seed: u32,
) {
  var rng = random.new(seed), recording = Recording {}
  link = shuffled_link(lanes, edit rng)
  var receiver = Receiver(lanes, rng.below(link.spread + 1), max_lead: 2000)
  least = 24 * frame_bytes + rng.below(10 * frame_bytes)
  given = link.delays.map(_ => least + rng.below(2001))
  receiver.receive(
    List.filled_by(lanes, i => link.fibers[i][..given[i]]),
    event => recording.add(event),
  )

  receiver.set_max_delay(link.spread + random_bits(edit rng))
  expect statuses(receiver).all(status => status == :ok)
  receiver.receive(
    List.filled_by(lanes, i => link.fibers[i][given[i]..]),
    event => recording.add(event),
  )

  var rows_begun = 0
  for i, delay in link.delays {
    rows_begun = max(rows_begun, (8 * given[i] - delay - row_start(0)).ceil_div(frame_bits))
  }

  lost = link.sent.size - recording.bytes.size
  expect lost <= rows(rows_begun, lanes) and recording.bytes == link.sent[lost..]
  expect lost == 0 or recording.flow.starts_with(["aligned", "lost 0..{lost}"])
}

test "a higher limit costs no row though a fiber is two restarts behind" {
  fibers = delayed(back_to_back([2, 2, 200], empty_rows: 24), [0, 200_000], ends_lit: true)
  var link = Session { receiver: Receiver(2, 1000), fibers }
  expect link.run_to(30).flow == []

  link.receiver.set_max_delay(each(200_000, 1_000_000, 1 << 30))
  expect statuses(link.receiver) == [:ok, :ok]
  expect resumes(link.finish(), stream_bytes(3, 200), 0, rows(2))
}

test "a higher limit costs no row though a fiber has had another link's signal" {
  var lanes = back_to_back([200], empty_rows: 1)
  lanes[1][..30 * frame_bytes].copy_from(back_to_back([22], first_id: 2)[1])
  var link = Session {
    receiver: Receiver(2, 10_000),
    fibers: delayed(lanes, [0, 5000], ends_lit: true),
  }

  expect link.run_to(30).flow == []

  link.receiver.set_max_delay(each(10_000, 1_000_000, 1 << 30))
  expect resumes(link.finish(), stream_bytes(1, 200), 0, 45_632)
}

type TwoToFourLanes = Int where 2 <= it <= 4

// How far a limit is raised past what the link needs. The most outlasts any signal here.
fn random_excess(edit rng: random.Rng) -> Size { rng.below([1, 100_000, 10_000_000][rng.below(3)]) }

test "however many restarts a fiber is behind, every row comes that no fiber had been given" (
  lanes: TwoToFourLanes,
  seed: u32,
) {
  set_time_limit(120s)
  var rng = random.new(seed)
  spread = rng.below([30, 150][rng.below(2)] * frame_bits)
  var delays = List.filled_by(lanes, i => [0, spread].get(i) else rng.below(spread + 1))
  rng.shuffle(edit delays)

  // A fiber may miss the first stream, if all of them are then on the second together.
  frames_apart = spread.ceil_div(frame_bits)
  var counts = List.filled_by(20, _ => rng.below(6)), raised_at = frames_apart + 3 + rng.below(20)
  misses_first = rng.chance(0.5)
  if misses_first {
    counts.insert(0, frames_apart)
    counts.insert(0, 0)
    raised_at += 8 + frames_apart
  }

  var signals = back_to_back(counts, lanes, empty_rows: frames_apart)
  if misses_first { signals[rng.below(lanes)][..8 * frame_bytes].fill(0) }
  var link = Session {
    receiver: Receiver(lanes, 1000),
    fibers: delayed(signals, delays, ends_lit: true),
  }

  _ = link.run_to(raised_at)
  link.receiver.set_max_delay(max(spread, 1000) + random_excess(edit rng))
  expect statuses(link.receiver).all(status => status == :ok)

  var promised = List<u8>(), frame = 0
  for i, count in counts {
    rows_begun = (raised_at - frame - 8).clamp(0, count)
    promised.extend(stream_bytes(i + 1, count, lanes)[rows(rows_begun, lanes)..])
    frame += 8 + count
  }

  expect link.finish().bytes.ends_with(promised)
}

test "whenever a fiber has another link's signal, a higher limit costs no row after it" (
  lanes: TwoToFourLanes,
  seed: u32,
) {
  set_time_limit(120s)
  var rng = random.new(seed), signals = back_to_back([60], lanes, empty_rows: 24)
  start = [0, 3 + rng.below(20)][rng.below(2)]
  size = 5 + rng.below(25)

  // The other sender may have only just started, and may restart.
  age = [0, rng.below(30)][rng.below(2)]
  foreign = back_to_back([rng.below(60), 60], lanes, first_id: 8)[0][age * frame_bytes..]
  signals[rng.below(lanes)][start * frame_bytes..][..size * frame_bytes].copy_from(
    foreign[..size * frame_bytes]
  )

  // Rows can only wait out a long delay if it could be measured.
  spread = if start == 0 { frame_bits } else { 1 + rng.below(24 * frame_bits) }
  delays = List.filled_by(lanes, _ => rng.below(spread))
  var link = Session {
    receiver: Receiver(lanes, min(spread, frame_bits) - 1),
    fibers: delayed(signals, delays, ends_lit: true),
  }

  _ = link.run_to(2 + rng.below(start + size - 1))
  link.receiver.set_max_delay(spread + random_excess(edit rng))

  // Our first frame after it is scrambled against bits that never came.
  first_intact = max(start + size + 1 - 8, 0)
  expect link.finish().bytes.ends_with(stream_bytes(1, 60, lanes)[rows(first_intact, lanes)..])
}

test "a moment of another link's signal costs more under a generous limit, unless it was raised" {
  (first_limit, limit, gap_size) =
    each((1000, 1000, 7936), (1_000_000, 1_000_000, 196_416), (1000, 1_000_000, 7936))
  var fibers = back_to_back([200])
  foreign = back_to_back([200], first_id: 2)[1]
  fibers[1][20 * frame_bytes..23 * frame_bytes].copy_from(
    foreign[20 * frame_bytes..23 * frame_bytes]
  )
  var link = Session { receiver: Receiver(2, first_limit), fibers }
  start = link.run_to(10)
  link.receiver.set_max_delay(limit)
  rest = link.finish()
  expect start.gaps() + rest.gaps() == ["lost 23808..{23_808 + gap_size}"]
  expect start.bytes + rest.bytes == without(stream_bytes(1, 200), 23_808, gap_size)
  if first_limit == 1_000_000 { expect rest.statuses == [] }
}

test "a higher limit doesn't wait out a delay that was never measured" {
  var lanes = back_to_back([200], empty_rows: 24)
  lanes[1][..30 * frame_bytes].copy_from(back_to_back([22], first_id: 2)[1])
  var link = Session {
    receiver: Receiver(2, 1000),
    fibers: delayed(lanes, [0, 200_000], ends_lit: true),
  }

  expect link.run_to(30).flow == []

  link.receiver.set_max_delay(1_000_000)
  expect resumes(link.finish(), stream_bytes(1, 200), 0, 89_280)
}
