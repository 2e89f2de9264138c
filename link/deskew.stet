// Lines up the fibers' frames into rows.
//
// The fibers move in rounds, and a round waits until all that take part have their input. So what
// happens depends on the signals alone, and not on how they were cut into chunks. A fiber reads
// nothing past a frame that it holds, so an early one's signal waits in its queue.

must only panic explicitly

import ./fiber { Arrival, Fiber }
import ./frame { Counter, Row }
import ./queue { Capacity }
import ./blame { DelayLimit }
import ./blocks

// The most that a queue has to hold while a round waits, if all have been given as many bytes.
pub fn bytes_in_flight(limit: DelayLimit) -> Capacity { (limit + blocks.search_bits) / 8 + 2 }

// Returns a fiber that lacks input for the next round.
pub fn starved(fibers: [Fiber], limit: DelayLimit) -> Size? {
  earliest = earliest_clock(fibers)
  fibers.find_where(fiber => is_due(fiber, earliest, limit) and not fiber.can_step())
}

// Steps each fiber that's due. Returns the row that they then hold, if it's complete, and otherwise
// lets go of frames that can't become part of one.
pub fn run_round(edit fibers: [Fiber], limit: DelayLimit) -> Row? {
  require starved(fibers, limit) is none

  earliest = earliest_clock(fibers)
  for edit fiber in fibers {
    if is_due(fiber, earliest, limit) { fiber.step() }
  }

  row = complete_row(fibers, limit)
  if row is none { release_unmatched(edit fibers, limit) }
  row
}

// A fiber that's too far ahead sits a round out, or the others' queues would overflow.
fn is_due(fiber: Fiber, earliest: Counter, limit: DelayLimit) -> Bool {
  fiber.held() is none and fiber.clock() - earliest <= limit
}

// A row is complete when each of its lanes is held by one fiber, and they came within the limit.
fn complete_row(fibers: [Fiber], limit: DelayLimit) -> Row? {
  first = try (try fibers.first()).held()
  var lanes = u32(0)
  for fiber in fibers {
    marker = (try fiber.held()).marker
    bit = u32(1) << marker.lane
    if marker.row != first.marker.row or marker.lane_count != fibers.size { return none }
    if lanes & bit != 0 { return none }
    lanes |= bit
  }

  if latest_clock(fibers) - earliest_clock(fibers) <= limit { first.marker.row } else { none }
}

// A frame is released when another fiber has gone more than the limit past it. If all are holding
// frames, the oldest row is missing a lane that has moved on, or will never be complete.
fn release_unmatched(edit fibers: [Fiber], limit: DelayLimit) {
  latest = latest_clock(fibers)
  oldest = oldest_time_if_all_hold(fibers)
  for edit fiber in fibers {
    arrival = fiber.held() else continue
    if latest - arrival.clock > limit or arrival.marker.row.time == oldest { fiber.release() }
  }
}

fn oldest_time_if_all_hold(fibers: [Fiber]) -> Counter? {
  var oldest = frame.max_counter
  for fiber in fibers { oldest = min(oldest, (try fiber.held()).marker.row.time) }
  oldest
}

fn earliest_clock(fibers: [Fiber]) -> Counter {
  var earliest = frame.max_counter
  for fiber in fibers { earliest = min(earliest, fiber.clock()) }
  earliest
}

fn latest_clock(fibers: [Fiber]) -> Counter {
  var latest = 0
  for fiber in fibers { latest = max(latest, fiber.clock()) }
  latest
}
