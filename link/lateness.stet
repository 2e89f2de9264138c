// Decides which fibers are `late` or `early`.
//
// trust.stet grades each fiber's lag, and blame.stet picks the one that delays are measured from. A
// new verdict is then held back until breaks.stet shows that it can't be down to a break that has
// yet to reach every fiber.

must only panic explicitly

import ./blame { DelayLimit, Lag, Timing, is_delay_of, is_early, is_late }
import ./fiber { Fiber }
import ./frame { StreamId, max_lanes }
import ./health { Reported, Status, Verdict }
import ./trust { EarlyFibers, max_working_lag }

// Calls `visit` with the verdict on each fiber. One that isn't wired right keeps its `wiring`.
pub fn judge(
  fibers: [Fiber],
  wiring: [Status],
  early: EarlyFibers,
  reported: Reported,
  limit: DelayLimit,
  visit: fn(Size, Verdict),
) {
  require fibers.size <= max_lanes, wiring.size == fibers.size
  proved require every i, fiber in fibers {
    (wiring[i] is :unlocked) == (fiber.lock() is none) and wiring[i] is not :late | :early
  }

  max_lag = max_working_lag(fibers, limit)
  var timings: [Timing?; max_lanes] = [none; max_lanes]
  for i, fiber in fibers {
    timings[i] = timing_of(fiber, wiring[i], early.suspects(i, fibers), max_lag)
  }

  // The fibers seldom have more than one stream, so its baseline is kept from one to the next.
  var stream_id: StreamId? = none, baseline: Lag? = none
  for i in 0..fibers.size {
    invariant if stream_id is some(id) {
      baseline == blame.baseline(timings[..fibers.size], id, limit)
    }

    if timings[i] is some(timing) and timing.stream_id != stream_id {
      stream_id = timing.stream_id
      baseline = blame.baseline(timings[..fibers.size], timing.stream_id, limit)
    }

    visit(
      i,
      verdict_on(i, fibers, wiring, timings[..fibers.size], baseline, reported.status(i), limit),
    )
  }
}

// Returns none if its lag can't be compared with any other's.
fn timing_of(fiber: Fiber, wiring: Status, is_suspect: Bool, max_lag: Int) -> Timing? {
  claim (result is not none) == (wiring is :ok and fiber.lock() is not none)
  claim if result is some(timing) {
    fiber.lock() is some(arrival)
      and timing.lag == arrival.clock - arrival.marker.row.time
      and timing.stream_id == arrival.marker.row.stream_id
  }

  if wiring is :ok { trust.timing(fiber, is_suspect, max_lag) } else { none }
}

// `told` is the status that the caller last had for this fiber.
fn verdict_on(
  i: Size,
  fibers: [Fiber],
  wiring: [Status],
  timings: [Timing?],
  baseline: Lag?,
  told: Status,
  limit: DelayLimit,
) -> Verdict {
  require i < fibers.size <= max_lanes, wiring.size == fibers.size, timings.size == fibers.size
  proved require (wiring[i] is :unlocked) == (fibers[i].lock() is none)
  proved require wiring[i] is not :late | :early
  proved require every j, fiber in fibers {
    any is_suspect in [false, true] {
      timings[j] == timing_of(fiber, wiring[j], is_suspect, max_working_lag(fibers, limit))
    }
  }

  proved require if timings[i] is some(mine) {
    baseline == blame.baseline(timings, mine.stream_id, limit)
  }

  claim (result.status is :unlocked) == (fibers[i].lock() is none)

  // A fiber is called early or late exactly when it is, and the caller already knows or that's
  // confirmed.
  spec confirmed = confirmed_status(i, fibers, timings, limit)
  claim (result.status is :early)
    == (timings[i] is some(mine)
      and is_early(mine, timings, limit)
      and (told is :early or confirmed is some(:early)))
  claim (result.status is :late)
    == (timings[i] is some(mine)
      and is_late(mine, timings, limit)
      and (told is :late or confirmed is some(:late)))

  // Its delay is from the earliest fiber that isn't early, or 0 while its verdict is held back.
  claim (result.delay is none) == (timings[i] is none)
  claim if result.delay is some(delay) and timings[i] is some(mine) {
    if result.status is :ok and (is_early(mine, timings, limit) or is_late(mine, timings, limit)) {
      delay == 0
    } else {
      is_delay_of(mine, delay, timings, limit)
    }
  }

  unmeasured = Verdict { status: wiring[i], delay: none }
  delay = (timings[i] else return unmeasured).lag - (baseline else return unmeasured)
  status = delay_status(delay, limit)
  is_new_blame = status is not :ok and status != told
  is_held_back = is_new_blame and confirmed_status(i, fibers, timings, limit) != status
  if is_held_back { Verdict { status: :ok, delay: 0 } } else { Verdict { status, delay } }
}

// What a fiber's delay makes it, going by just the fibers that it can be compared with yet.
fn confirmed_status(i: Size, fibers: [Fiber], timings: [Timing?], limit: DelayLimit) -> Status? {
  require i < fibers.size <= max_lanes, timings.size == fibers.size

  var comparable: [Timing?; max_lanes] = [none; max_lanes]
  for j, other in fibers {
    if j == i or other.past.is_comparable_with(fibers[i].past, limit) { comparable[j] = timings[j] }
  }

  mine = try timings[i]
  baseline = try blame.baseline(comparable[..fibers.size], mine.stream_id, limit)
  delay_status(mine.lag - baseline, limit)
}

fn delay_status(delay: Int, limit: DelayLimit) -> Status {
  if delay < 0 { :early } else if delay > limit { :late } else { :ok }
}
