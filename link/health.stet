// What the receiver says about each fiber.

must only panic explicitly

import ./blame { DelayLimit, Lag, Timing, is_early }
import ./fiber { Counts, Fiber }
import ./frame { Lane, StreamId, max_lanes }
import ./rivals { Rivalries }
import ./trust { EarlyFibers, max_working_lag }

// The first that applies, in this order. Rows are only delivered while every fiber is `ok`.
pub type Status =
  | unlocked
  | wrong_lane_count  // Its sender has another number of lanes.
  | wrong_stream  // Streams run side by side, and another is on as many fibers as its own.
  | duplicate_lane  // Another fiber carries the same lane of the same stream.
  | late  // It's more than the limit behind the earliest fiber.
  | early  // It was seen to jump more than the limit ahead of a working fiber, and is still ahead.
  | ok

pub data Health {
  fiber: Size,
  status: Status,
  lane: Lane?,           // This is none while it's unlocked.
  stream_id: StreamId?,  // So is this.
  // Bits behind the earliest fiber of its stream that isn't `early`, if it's locked and wired
  // right.
  delay: Int?,
  counts: Counts,
  is_fading: Bool,  // Many of its frames have lately had flipped bits, whatever its status.
}

// What the caller has been told about each fiber.
pub type Reported {
  pub readonly limit: DelayLimit,  // The one that these statuses were judged by.
  statuses: [Status; max_lanes] = [:unlocked; max_lanes],
  early: EarlyFibers = EarlyFibers(),
  is_fading: [Bool; max_lanes] = [false; max_lanes],
  rivalries: Rivalries = Rivalries(),
}

pub fn Reported.new(limit: DelayLimit) -> Reported { Reported { limit } }

pub fn Reported.forget_blame(edit self) { @early = EarlyFibers() }

pub fn Reported.has_fading_changed(self, fibers: [Fiber]) -> Bool {
  require fibers.size <= max_lanes

  for i, fiber in fibers {
    if fiber.fading.is_on() != @is_fading[i] { return true }
  }

  false
}

// Calls `visit` with the health of each fiber whose status or fading has changed.
pub fn Reported.update(edit self, fibers: [Fiber], limit: DelayLimit, visit: fn(Health)) {
  require fibers.size <= max_lanes

  @limit = limit
  before = copy self
  survey(fibers, before, limit, report => {
    if report.status != @statuses[report.fiber] or report.is_fading != @is_fading[report.fiber] {
      visit(report)
    }

    @statuses[report.fiber] = report.status
    @is_fading[report.fiber] = report.is_fading
    if report.status is :early { @early.add(report.fiber) }
    @rivalries.set(report.fiber, report.status is :wrong_stream, fibers, limit)
  })
}

// Calls `visit` with each fiber's health.
pub fn survey(fibers: [Fiber], reported: Reported, limit: DelayLimit, visit: fn(Health)) {
  require fibers.size <= max_lanes

  is_wrong = rivals.find_wrong(fibers, reported.rivalries, reported.early, limit)
  max_lag = max_working_lag(fibers, limit)
  var wiring: [Status; max_lanes] = [:unlocked; max_lanes]
  var timings: [Timing?; max_lanes] = [none; max_lanes]
  for i, fiber in fibers {
    wiring[i] = wiring_status(fibers, fiber, is_wrong[i])
    timings[i] = timing_of(fiber, wiring[i], reported.early.suspects(i, fibers), max_lag)
  }

  // The fibers seldom have more than one stream, so its baseline is kept from one to the next.
  var stream_id: StreamId? = none, baseline: Lag? = none
  for i in 0..fibers.size {
    invariant if stream_id is some(id) {
      baseline == blame.baseline(timings[..fibers.size], id, limit)
    }

    if timings[i] is some(timing) and timing.stream_id != stream_id {
      stream_id = timing.stream_id
      baseline = blame.baseline(timings[..fibers.size], timing.stream_id, limit)
    }

    report = health_of(fibers, i, wiring[..fibers.size], timings[..fibers.size], baseline, limit)
    is_new_blame = report.status is :late | :early and report.status != reported.statuses[i]
    if is_new_blame and confirmed_status(i, fibers, timings, limit) != report.status {
      visit(Health { ..report, status: :ok, delay: 0 })
    } else {
      visit(report)
    }
  }
}

// What a fiber's delay makes it, going by just the fibers that it can be compared with yet.
fn confirmed_status(
  i: Size,
  fibers: [Fiber],
  timings: [Timing?; max_lanes],
  limit: DelayLimit,
) -> Status? {
  require i < fibers.size <= max_lanes

  var comparable = copy timings
  for j, other in fibers {
    if j != i and not other.past.is_comparable_with(fibers[i].past, limit) { comparable[j] = none }
  }

  mine = try timings[i]
  baseline = try blame.baseline(comparable[..fibers.size], mine.stream_id, limit)
  delay_status(mine.lag - baseline, limit)
}

// Returns none if its lag can't be compared with any other's.
fn timing_of(fiber: Fiber, wiring: Status, is_suspect: Bool, max_lag: Int) -> Timing? {
  claim (result is not none) == (wiring is :ok and fiber.lock() is not none)
  claim if result is some(timing) {
    fiber.lock() is some(arrival)
      and timing.lag == arrival.clock - arrival.marker.row.time
      and timing.stream_id == arrival.marker.row.stream_id
  }

  if wiring is :ok { trust.timing(fiber, is_suspect, max_lag) } else { none }
}

fn health_of(
  fibers: [Fiber],
  i: Size,
  wiring: [Status],
  timings: [Timing?],
  baseline: Lag?,
  limit: DelayLimit,
) -> Health {
  require i < fibers.size, wiring.size == fibers.size, timings.size == fibers.size
  proved require (wiring[i] is :unlocked) == (fibers[i].lock() is none)
  proved require wiring[i] is not :late | :early
  proved require every j, fiber in fibers {
    any is_suspect in [false, true] {
      timings[j] == timing_of(fiber, wiring[j], is_suspect, max_working_lag(fibers, limit))
    }
  }

  proved require if timings[i] is some(mine) {
    baseline == blame.baseline(timings, mine.stream_id, limit)
  }

  claim result.fiber == i and (result.status is :unlocked) == (fibers[i].lock() is none)

  // A fiber is called early or late exactly when it is.
  claim (result.status is :early) == (timings[i] is some(mine) and is_early(mine, timings, limit))
  claim (result.status is :late)
    == (timings[i] is some(mine) and any entry in timings {
      entry is some(other)
        and other.stream_id == mine.stream_id
        and not is_early(other, timings, limit)
        and mine.lag - other.lag > limit
    })

  // Its delay is from the earliest fiber that isn't early.
  claim (result.delay is none) == (timings[i] is none)
  claim if result.delay is some(delay) and timings[i] is some(mine) {
    (any entry in timings {
      entry is some(other)
        and other.stream_id == mine.stream_id
        and not is_early(other, timings, limit)
        and delay == mine.lag - other.lag
    })
      and every entry in timings {
        if entry is some(other)
            and other.stream_id == mine.stream_id
            and not is_early(other, timings, limit) {
          delay >= mine.lag - other.lag
        }
      }
  }

  fiber = fibers[i]
  var status = wiring[i], delay: Int? = none
  if timings[i] is some(timing) and baseline is some(lag) {
    delay = timing.lag - lag
    status = delay_status(timing.lag - lag, limit)
  }

  lane = fiber.lock()?.marker.lane
  Health {
    fiber: i,
    status,
    lane,
    stream_id: fiber.stream_id(),
    delay,
    counts: fiber.counts,
    is_fading: fiber.fading.is_on(),
  }
}

fn wiring_status(fibers: [Fiber], fiber: Fiber, is_wrong_stream: Bool) -> Status {
  claim (result is :unlocked) == (fiber.lock() is none)
  claim result is not :late | :early

  marker = (fiber.lock() else return :unlocked).marker
  if marker.lane_count != fibers.size { return :wrong_lane_count }
  if is_wrong_stream { return :wrong_stream }
  carriers = fibers.count(other => {
    theirs = (other.lock() else return false).marker
    theirs.lane == marker.lane
      and theirs.lane_count == marker.lane_count
      and theirs.row.stream_id == marker.row.stream_id
  })

  if carriers > 1 { :duplicate_lane } else { :ok }
}

fn delay_status(delay: Int, limit: DelayLimit) -> Status {
  if delay < 0 { :early } else if delay > limit { :late } else { :ok }
}
