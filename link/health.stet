// What the receiver says about each fiber.

must only panic explicitly

import ./blame { DelayLimit, Timing }
import ./fiber { Counts, Fiber }
import ./frame { Lane, max_lanes }
import ./restart

// The first that applies, in this order. Rows are only delivered while every fiber is `ok`.
pub type Status =
  | unlocked
  | wrong_lane_count  // Its sender has another number of lanes.
  | duplicate_lane  // Another fiber carries the same lane.
  | late  // It's more than the limit behind the earliest fiber.
  | early  // It has jumped more than the limit ahead of a fiber that was working, and hasn't moved.
  | ok

pub data Health {
  fiber: Size,
  status: Status,
  lane: Lane?,  // This is none while it's unlocked.
  // Bits behind the earliest fiber that isn't `early`, if it's locked and wired right. It's none
  // while a restart that has reached another fiber is still on its way to this one.
  delay: Int?,
  counts: Counts,
}

// Calls `visit` with each fiber's health.
pub fn survey(fibers: [Fiber], limit: DelayLimit, visit: fn(Health)) {
  require fibers.size <= max_lanes

  var timings: [Timing?; max_lanes] = [none; max_lanes]
  for i, fiber in fibers {
    if wiring_status(fibers, fiber) is :ok and not restart.is_left_behind(fiber, fibers, limit) {
      timings[i] = fiber.timing()
    }
  }

  baseline = blame.baseline(timings[..fibers.size], limit)
  for i, fiber in fibers {
    var status = wiring_status(fibers, fiber), delay: Int? = none
    if timings[i] is some(timing) and baseline is some(lag) {
      delay = timing.lag - lag
      status = delay_status(timing.lag - lag, limit)
    }

    visit(Health { fiber: i, status, lane: fiber.lock()?.marker.lane, delay, counts: fiber.counts })
  }
}

fn wiring_status(fibers: [Fiber], fiber: Fiber) -> Status {
  marker = (fiber.lock() else return :unlocked).marker
  if marker.lane_count != fibers.size { return :wrong_lane_count }
  carriers = fibers.count(other => {
    theirs = (other.lock() else return false).marker
    theirs.lane == marker.lane and theirs.lane_count == marker.lane_count
  })

  if carriers > 1 { :duplicate_lane } else { :ok }
}

fn delay_status(delay: Int, limit: DelayLimit) -> Status {
  if delay < 0 { :early } else if delay > limit { :late } else { :ok }
}
