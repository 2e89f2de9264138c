// What the receiver says about each fiber.

must only panic explicitly

import ./blame { DelayLimit, Lag, Timing }
import ./fiber { Counts, Fiber }
import ./frame { Lane, StreamId, max_lanes }
import ./restart

// The first that applies, in this order. Rows are only delivered while every fiber is `ok`.
pub type Status =
  | unlocked
  | wrong_lane_count  // Its sender has another number of lanes.
  | duplicate_lane  // Another fiber carries the same lane.
  | late  // It's more than the limit behind the earliest fiber.
  | early  // It has jumped more than the limit ahead of a fiber that was working, and hasn't moved.
  | ok

pub data Health {
  fiber: Size,
  status: Status,
  lane: Lane?,           // This is none while it's unlocked.
  stream_id: StreamId?,  // So is this.
  // Bits behind the earliest fiber that isn't `early`, if it's locked and wired right. It's none
  // while a restart that has reached another fiber is still on its way to this one.
  delay: Int?,
  counts: Counts,
}

// Calls `visit` with each fiber's health.
pub fn survey(fibers: [Fiber], limit: DelayLimit, visit: fn(Health)) {
  require fibers.size <= max_lanes

  var timings: [Timing?; max_lanes] = [none; max_lanes]
  for i, fiber in fibers { timings[i] = timing_of(fibers, fiber, limit) }

  baseline = blame.baseline(timings[..fibers.size], limit)
  for i in 0..fibers.size {
    visit(health_of(fibers, i, timings[..fibers.size], baseline, limit))
  }
}

// Returns none if its lag can't be compared with the others'.
fn timing_of(fibers: [Fiber], fiber: Fiber, limit: DelayLimit) -> Timing? {
  claim (result is not none)
    == (wiring_status(fibers, fiber) is :ok and not restart.is_left_behind(fiber, fibers, limit))
  claim if result is some(timing) {
    fiber.lock() is some(arrival) and timing.lag == arrival.clock - arrival.marker.row.time
  }

  if wiring_status(fibers, fiber) is not :ok { return none }
  if restart.is_left_behind(fiber, fibers, limit) { none } else { fiber.timing() }
}

// It's more than the limit ahead of a fiber that was working, and hasn't moved.
spec fn is_early(timing: Timing, timings: [Timing?], limit: DelayLimit) -> Bool {
  any entry in timings {
    entry is some(other) and other.is_steady and other.lag - timing.lag > limit
  }
}

fn health_of(
  fibers: [Fiber],
  i: Size,
  timings: [Timing?],
  baseline: Lag?,
  limit: DelayLimit,
) -> Health {
  require i < fibers.size, timings.size == fibers.size
  proved require every j, fiber in fibers { timings[j] == timing_of(fibers, fiber, limit) }
  proved require baseline == blame.baseline(timings, limit)

  claim result.fiber == i and (result.status is :unlocked) == (fibers[i].lock() is none)

  // A fiber is called early or late exactly when it is.
  claim (result.status is :early) == (timings[i] is some(mine) and is_early(mine, timings, limit))
  claim (result.status is :late)
    == (timings[i] is some(mine) and any entry in timings {
      entry is some(other) and not is_early(other, timings, limit) and mine.lag - other.lag > limit
    })

  // Its delay is from the earliest fiber that isn't early.
  claim (result.delay is none) == (timings[i] is none)
  claim if result.delay is some(delay) and timings[i] is some(mine) {
    (any entry in timings {
      entry is some(other) and not is_early(other, timings, limit) and delay == mine.lag - other.lag
    })
      and every entry in timings {
        if entry is some(other) and not is_early(other, timings, limit) {
          delay >= mine.lag - other.lag
        }
      }
  }

  proof if baseline is some(base) { baseline_splits(timings, base, limit) }
  fiber = fibers[i]
  var status = wiring_status(fibers, fiber), delay: Int? = none
  if timings[i] is some(timing) and baseline is some(lag) {
    delay = timing.lag - lag
    status = delay_status(timing.lag - lag, limit)
  }

  lane = fiber.lock()?.marker.lane
  Health { fiber: i, status, lane, stream_id: fiber.stream_id(), delay, counts: fiber.counts }
}

proof fn baseline_splits(timings: [Timing?], base: Lag, limit: DelayLimit) {
  require blame.baseline(timings, limit) == base

  claim any entry in timings { entry?.lag == base }
  claim every entry in timings {
    if entry is some(timing) { (timing.lag < base) == is_early(timing, timings, limit) }
  }
}

fn wiring_status(fibers: [Fiber], fiber: Fiber) -> Status {
  claim (result is :unlocked) == (fiber.lock() is none)
  claim result is not :late | :early

  marker = (fiber.lock() else return :unlocked).marker
  if marker.lane_count != fibers.size { return :wrong_lane_count }
  carriers = fibers.count(other => {
    theirs = (other.lock() else return false).marker
    theirs.lane == marker.lane and theirs.lane_count == marker.lane_count
  })

  if carriers > 1 { :duplicate_lane } else { :ok }
}

fn delay_status(delay: Int, limit: DelayLimit) -> Status {
  if delay < 0 { :early } else if delay > limit { :late } else { :ok }
}
