// Lines up the fibers' frames into rows.
//
// The fibers move in rounds, and a round waits until all that take part have their input. So what
// happens depends on the signals alone, and not on how they were cut into chunks. A fiber reads
// nothing past a frame that it holds, so an early one's signal waits in its queue.

must only panic explicitly

import ./fiber { Arrival, Fiber }
import ./frame { Counter, Row }
import ./queue { Capacity }
import ./blame { DelayLimit }
import ./blocks
import ./restart

// The most that a queue has to hold while a round waits, if all have been given as many bytes.
pub fn bytes_in_flight(limit: DelayLimit) -> Capacity { (limit + blocks.search_bits) / 8 + 2 }

// Returns a fiber that lacks input for the next round.
pub fn starved(fibers: [Fiber], limit: DelayLimit) -> Size? {
  earliest = earliest_clock(fibers)
  fibers.find_where(fiber => is_due(fiber, earliest, limit) and not fiber.can_step())
}

// Steps each fiber that's due. Returns the row that they then hold, if it's complete, and otherwise
// lets go of frames that can't become part of one.
pub fn run_round(edit fibers: [Fiber], limit: DelayLimit) -> Row? {
  require starved(fibers, limit) is none

  claim if result is some(row) { is_complete(row, fibers, limit) }

  earliest = earliest_clock(fibers)
  for edit fiber in fibers {
    if is_due(fiber, earliest, limit) { fiber.step() }
  }

  release_left_behind(edit fibers, limit)
  row = complete_row(fibers, limit)
  if row is none { release_unmatched(edit fibers, limit) }
  row
}

// A fiber that's too far ahead sits a round out, or the others' queues would overflow.
fn is_due(fiber: Fiber, earliest: Counter, limit: DelayLimit) -> Bool {
  fiber.held() is none and fiber.clock() - earliest <= limit
}

// Every fiber is locked and holds a different lane of the row, and they came within the limit.
pub spec fn is_complete(row: Row, fibers: [Fiber], limit: DelayLimit) -> Bool {
  (every fiber in fibers {
    fiber.held() is some(arrival)
      and fiber.lock() is not none
      and arrival.marker.row == row
      and arrival.marker.lane_count == fibers.size
  })
    and (every i in 0..fibers.size {
      every j in 0..i {
        fibers[i].held()?.marker.lane != fibers[j].held()?.marker.lane
      }
    })
    and (every a in fibers {
      every b in fibers { a.clock() - b.clock() <= limit }
    })
}

fn complete_row(fibers: [Fiber], limit: DelayLimit) -> Row? {
  claim if result is some(row) { is_complete(row, fibers, limit) }
  claim every row: Row {
    if fibers.size > 0 and is_complete(row, fibers, limit) { result == row }
  }

  first = try (try fibers.first()).held()
  var is_taken = [false; frame.max_lanes]
  for fiber in fibers {
    marker = (try fiber.held()).marker
    if marker.row != first.marker.row or marker.lane_count != fibers.size { return none }
    if is_taken[marker.lane] { return none }
    is_taken[marker.lane] = true
  }

  if latest_clock(fibers) - earliest_clock(fibers) <= limit { first.marker.row } else { none }
}

// Such a frame could be joined with the new stream's, or outlast them as the newer of the two.
fn release_left_behind(edit fibers: [Fiber], limit: DelayLimit) {
  if fibers.all(fiber => fiber.lag_before_restart is none) { return }
  for i in 0..fibers.size {
    if restart.is_left_behind(fibers[i], fibers, limit) { fibers[i].release() }
  }
}

// A frame is released when another fiber has gone more than the limit past it. If all are holding
// frames, the oldest row is missing a lane that has moved on, or will never be complete.
fn release_unmatched(edit fibers: [Fiber], limit: DelayLimit) {
  latest = latest_clock(fibers)
  oldest = oldest_time_if_all_hold(fibers)
  for edit fiber in fibers {
    arrival = fiber.held() else continue
    if latest - arrival.clock > limit or arrival.marker.row.time == oldest { fiber.release() }
  }
}

fn oldest_time_if_all_hold(fibers: [Fiber]) -> Counter? {
  var oldest = frame.max_counter
  for fiber in fibers { oldest = min(oldest, (try fiber.held()).marker.row.time) }
  oldest
}

fn earliest_clock(fibers: [Fiber]) -> Counter {
  claim every fiber in fibers { result <= fiber.clock() }
  claim fibers.is_empty() or any fiber in fibers { result == fiber.clock() }

  var earliest = frame.max_counter
  for at, fiber in fibers {
    invariant if at == 0 {
      earliest == frame.max_counter
    } else {
      any i in 0..at { earliest == fibers[i].clock() }
    }

    earliest = min(earliest, fiber.clock())
  }

  earliest
}

fn latest_clock(fibers: [Fiber]) -> Counter {
  claim every fiber in fibers { result >= fiber.clock() }
  claim fibers.is_empty() or any fiber in fibers { result == fiber.clock() }

  var latest = 0
  for at, fiber in fibers {
    invariant if at == 0 {
      latest == 0
    } else {
      any i in 0..at { latest == fibers[i].clock() }
    }

    latest = max(latest, fiber.clock())
  }

  latest
}
