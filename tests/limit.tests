// Changes the limit on delay while a receiver runs.

import ../lanealign { Counts, Health, Receiver }
import ./helpers/recording { Recording, Session, play, resumes, statuses, verdicts }
import ./helpers/signals {
  back_to_back, delayed, frame_bits, frame_bytes, hit, lanes_of, random_bytes, repair_rows, rows,
  splice, stream_bytes,
}

// Fiber 1 is `delay` bits behind.
fn uneven_pair(delay: Size, limit: Size = 1000, max_lead: Size = 4096) -> Session {
  Session {
    receiver: Receiver(2, limit, max_lead),
    fibers: delayed(back_to_back([100]), [0, delay]),
  }
}

test "a higher limit makes a late fiber ok at once, and the stream flows" {
  var link = uneven_pair(5000)
  expect link.run_to(30).flow == [] and verdicts(link.receiver) == [(:ok, 0), (:late, 5000)]

  link.receiver.set_max_delay(5000)
  expect link.receiver.max_delay == 5000 and link.receiver.max_lead == 4096
  expect verdicts(link.receiver) == [(:ok, 0), (:ok, 5000)]
  expect link.run_to(30) == Recording {}

  rest = link.finish()
  expect rest.statuses == ["1 ok"] and resumes(rest, stream_bytes(1, 100), 0, rows(22))
  expect link.receiver.health().all(health => health.counts.lock_losses == 0)
}

test "a limit that's still a bit too low brings no event" {
  var link = uneven_pair(5000)
  _ = link.run_to(30)
  link.receiver.set_max_delay(4999)
  expect verdicts(link.receiver) == [(:ok, 0), (:late, 5000)]
  expect link.finish() == Recording {} and verdicts(link.receiver) == [(:ok, 0), (:late, 5000)]
}

test "the queues grow with the limit" {
  var link = uneven_pair(200_000, max_lead: 0)
  _ = link.run_to(50)
  link.receiver.set_max_delay(200_000)
  expect resumes(link.finish(), stream_bytes(1, 100), 0, rows(42))
}

test "limits that the delays are within make no difference" {
  var link = uneven_pair(700), untouched = uneven_pair(700), bytes = List<u8>()
  for (frame, limit) in [(20, 1_000_000), (40, 700), (60, 700)] {
    recording = link.run_to(frame)
    expect recording == untouched.run_to(frame)
    bytes.extend(recording.bytes)
    link.receiver.set_max_delay(limit)
  }

  rest = link.finish()
  expect rest == untouched.finish() and bytes + rest.bytes == stream_bytes(1, 100)
  expect link.receiver.health() == untouched.receiver.health()
}

test "totals, fading and the position outlast a change of limit" {
  bytes = random_bytes(repair_rows(100))
  var fibers = lanes_of(bytes, 2, has_repair: true)
  for frame in 10..=25 { hit(edit fibers[0], frame) }
  splice(edit fibers[1], 30 * frame_bits, 0, 3000)
  var link = Session { receiver: Receiver(2, 1000), fibers }
  expect link.run_to(45).flow == ["aligned", "42944 bytes", "stalled at 42944"]
  expect verdicts(link.receiver) == [(:ok, 0), (:late, 3000)]

  link.receiver.set_max_delay(4000)
  expect link.receiver.position() == 42_944
  expect resumes(link.finish(), bytes, 42_944, repair_rows(15))
  health = link.receiver.health()
  expect verdicts(link.receiver) == [(:ok, 0), (:ok, 3000)]
  expect health[0].is_fading and health[0].counts.repaired_frames == 16
  expect health[1].counts.lock_losses == 1
}

test "a higher limit makes an early fiber ok" {
  var link = uneven_pair(0)
  splice(edit link.fibers[0], 20 * frame_bits, 3000, 0)
  expect link.run_to(45).flow == ["aligned", "23808 bytes", "stalled at 23808"]
  expect verdicts(link.receiver) == [(:early, -3000), (:ok, 0)]

  link.receiver.set_max_delay(3000)
  expect verdicts(link.receiver) == [(:ok, 0), (:ok, 3000)]
  expect resumes(link.finish(), stream_bytes(1, 100), 23_808, rows(25))
}

test "a status that the limit changed gets its event, though the next frame changes it again" {
  var link = uneven_pair(2 * frame_bits)
  link.fibers[1][30 * frame_bytes..].fill(0)
  _ = link.run_to(30)
  link.receiver.set_max_delay(2 * frame_bits)
  expect link.run_to(31).statuses == ["1 ok", "1 unlocked"]
}

test "signal that was pushed and not yet polled survives a lower limit" {
  fibers = delayed(back_to_back([100]), [0, 700])
  var receiver = Receiver(2, 1_000_000, max_lead: 0)
  pushed = 90 * frame_bytes
  for i, fiber in fibers { expect receiver.push(i, fiber[..pushed]) == pushed }
  receiver.set_max_delay(700)
  expect receiver.push(0, fibers[0][pushed..]) == 0

  receiver.set_max_delay(each(700, 701, 2_000_000))
  recording = play(edit receiver, fibers.map(fiber => copy fiber[pushed..]))
  expect recording.flow == ["aligned", "{rows(100)} bytes"]
    and recording.bytes == stream_bytes(1, 100)
}

test "a limit below a working link's delay makes the later fiber late, until it's raised again" {
  var link = uneven_pair(200_000, limit: 200_000, max_lead: 0)
  expect link.run_to(50).flow == ["aligned", "{rows(18)} bytes"]
  before = link.receiver.health()

  // The higher the limit, the more of the punctual fiber's rows are still waiting when it's raised.
  (limit, lost) = each((0, rows(34)), (199_999, rows(11)))
  link.receiver.set_max_delay(limit)
  expect link.receiver.health() == [before[0], Health { ..before[1], status: :late }]
  recording = link.run_to(60)
  expect recording.statuses == ["1 late"] and recording.flow == ["stalled at {rows(18)}"]

  link.receiver.set_max_delay(200_000)
  expect resumes(link.finish(), stream_bytes(1, 100), rows(18), lost)
  expect link.receiver.health().all(health => health.counts == Counts { good_frames: 107 })
}

test "a fiber that a lower limit made late stays so when the other slips" {
  var link = uneven_pair(5000, limit: 5000)
  splice(edit link.fibers[0], 40 * frame_bits, 7, 0)
  _ = link.run_to(30)
  link.receiver.set_max_delay(1000)
  _ = link.run_to(60)
  expect verdicts(link.receiver) == [(:ok, 0), (:late, 5007)]
}

test "a fiber that jumped ahead stays early under a lower limit" {
  var link = uneven_pair(5000, limit: 5000)
  splice(edit link.fibers[0], 20 * frame_bits, 3000, 0)
  _ = link.run_to(30)
  link.receiver.set_max_delay(1000)
  expect link.run_to(60) == Recording {} and verdicts(link.receiver) == [(:early, -8000), (:ok, 0)]
}

test "a limit that's put back before the receiver gets further leaves no trace" {
  var link = uneven_pair(200_000, limit: each(1000, 200_000))
  _ = link.run_to(50)
  var untouched = copy link
  link.receiver.set_max_delay(each(0, 1_000_000))
  link.receiver.set_max_delay(untouched.receiver.max_delay)
  expect link.finish() == untouched.finish()
}

// Each fiber carries another sender's lane.
fn miswired_link(limit: Size) -> Session {
  fibers = List.filled_by(2, i => lanes_of(stream_bytes(1, 100), 2, stream_id: i)[i])
  Session { receiver: Receiver(2, limit), fibers }
}

test "streams are wrong just if they've run side by side for longer than the new limit" {
  var link = miswired_link(1000)
  _ = link.run_to(20)
  expect statuses(link.receiver) == [:wrong_stream, :wrong_stream]

  // The first frame only serves to lock on.
  link.receiver.set_max_delay(19 * frame_bits - 1)
  expect statuses(link.receiver) == [:wrong_stream, :wrong_stream]
  link.receiver.set_max_delay(19 * frame_bits)
  expect statuses(link.receiver) == [:ok, :ok]
  expect link.finish().statuses == ["0 ok", "1 ok", "0 wrong_stream", "1 wrong_stream"]
}

test "a lower limit finds streams that have run side by side" {
  var link = miswired_link(1_000_000)
  expect link.run_to(20).blames_nobody()
  link.receiver.set_max_delay(1000)
  expect link.run_to(21).statuses == ["0 wrong_stream", "1 wrong_stream"]
}

test "a restart doesn't hide from a higher limit how long a fiber was wrong" {
  var link = miswired_link(1000)
  link.fibers[0] =
    concat([link.fibers[0][..40 * frame_bytes], lanes_of(stream_bytes(1, 100), 2, 7)[0][..]])
  _ = link.run_to(45)
  link.receiver.set_max_delay(39 * frame_bits - 1)
  expect statuses(link.receiver) == [:wrong_stream, :wrong_stream]
  expect link.run_to(100) == Recording {}
}

test "a restart is nobody's fault once the limit is raised to the delay" {
  fibers = delayed(back_to_back([32, 60]), [0, 200_000])
  var link = Session { receiver: Receiver(2, 1000), fibers }
  _ = link.run_to(55)
  expect statuses(link.receiver) == [:wrong_stream, :wrong_stream]

  link.receiver.set_max_delay(200_000)
  expect statuses(link.receiver) == [:ok, :ok]
  rest = link.finish()
  expect rest.statuses == ["0 ok", "1 ok"] and resumes(rest, stream_bytes(2, 60), 0, rows(7))
}
