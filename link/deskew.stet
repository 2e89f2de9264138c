// Lines up the fibers' frames into rows.
//
// The fibers move in rounds, and a round waits until all that take part have their input. So what
// happens depends on the signals alone, and not on how they were cut into chunks. A fiber reads
// nothing past a frame that it holds, so an early one's signal waits in its queue.

must only panic explicitly

import ./fiber { Fiber }
import ./frame { Counter, Row, max_lanes }
import ./queue { Capacity }
import ./blame { DelayLimit }
import ./blocks { Scrambled }
import ./restart { History }

// The most that a queue has to hold while a round waits, if all have been given as many bytes.
pub fn bytes_in_flight(limit: DelayLimit) -> Capacity { (limit + blocks.search_bits) / 8 + 2 }

// Returns a fiber that lacks input for the next round.
pub fn starved(fibers: [Fiber], limit: DelayLimit) -> Size? {
  claim if result is some(fiber) { fiber < fibers.size }

  earliest = earliest_clock(fibers)
  fibers.find_where(fiber => is_due(fiber, earliest, limit) and not fiber.can_step())
}

// Steps each fiber that's due. Returns the row that they then hold, if it's complete, and otherwise
// lets go of frames that can't become part of one.
pub fn run_round(edit fibers: [Fiber], edit history: History, limit: DelayLimit) -> Row? {
  require fibers.size <= max_lanes, starved(fibers, limit) is none

  claim if result is some(row) { is_complete(row, fibers, limit) }

  // A round that has no row to deliver always gets somewhere.
  claim all_follow(fibers, old fibers)
  claim if result is none and fibers.size > 0 { has_advanced(fibers, old fibers) }

  step_due(edit fibers, limit)
  row = complete_row(fibers, limit)
  if row is none {
    history.update(fibers, limit)
    release_unmatched(edit fibers, history, limit)
  }

  row
}

fn step_due(edit fibers: [Fiber], limit: DelayLimit) {
  require starved(fibers, limit) is none

  claim all_follow(fibers, old fibers)
  claim has_advanced(fibers, old fibers) or none_is_due(fibers, limit)

  earliest = earliest_clock(fibers)
  var scrambled: Scrambled = [0; 1032]
  for at, edit fiber in fibers {
    invariant every i in at..fibers.size { identical(fibers[i], (old fibers)[i]) }
    invariant every i in 0..at {
      fibers[i].follows((old fibers)[i])
        and if is_due((old fibers)[i], earliest, limit) {
          fibers[i].work_left() < (old fibers)[i].work_left()
        } else {
          identical(fibers[i], (old fibers)[i])
        }
    }

    if is_due(fiber, earliest, limit) { fiber.step(limit, edit scrambled) }
  }
}

pub spec fn all_follow(fibers: [Fiber], earlier: [Fiber]) -> Bool {
  fibers.size == earlier.size and every i in 0..fibers.size { fibers[i].follows(earlier[i]) }
}

pub spec fn has_advanced(fibers: [Fiber], earlier: [Fiber]) -> Bool {
  fibers.size == earlier.size
    and any i in 0..fibers.size { fibers[i].work_left() < earlier[i].work_left() }
}

// Each fiber holds a frame, or is more than the limit ahead of another.
spec fn none_is_due(fibers: [Fiber], limit: DelayLimit) -> Bool {
  every fiber in fibers {
    fiber.held() is not none or any other in fibers { fiber.clock() - other.clock() > limit }
  }
}

// A fiber that's too far ahead sits a round out, or the others' queues would overflow.
fn is_due(fiber: Fiber, earliest: Counter, limit: DelayLimit) -> Bool {
  fiber.held() is none and fiber.clock() - earliest <= limit
}

// Every fiber is locked and holds a different lane of the row, and they came within the limit.
pub spec fn is_complete(row: Row, fibers: [Fiber], limit: DelayLimit) -> Bool {
  (every fiber in fibers {
    fiber.held() is some(arrival)
      and fiber.lock() is not none
      and arrival.marker.row == row
      and arrival.marker.lane_count == fibers.size
  })
    and (every i in 0..fibers.size {
      every j in 0..i {
        fibers[i].held()?.marker.lane != fibers[j].held()?.marker.lane
      }
    })
    and (every a in fibers {
      every b in fibers { a.clock() - b.clock() <= limit }
    })
}

fn complete_row(fibers: [Fiber], limit: DelayLimit) -> Row? {
  claim if result is some(row) { is_complete(row, fibers, limit) }
  claim every row: Row {
    if fibers.size > 0 and is_complete(row, fibers, limit) { result == row }
  }

  first = try (try fibers.first()).held()
  var is_taken = [false; max_lanes]
  for fiber in fibers {
    marker = (try fiber.held()).marker
    if marker.row != first.marker.row or marker.lane_count != fibers.size { return none }
    if is_taken[marker.lane] { return none }
    is_taken[marker.lane] = true
  }

  if latest_clock(fibers) - earliest_clock(fibers) <= limit { first.marker.row } else { none }
}

// A frame is released when another fiber has gone more than the limit past it. If all are holding
// frames, one row has to be given up.
fn release_unmatched(edit fibers: [Fiber], history: History, limit: DelayLimit) {
  require fibers.size <= max_lanes

  claim all_follow(fibers, old fibers)
  claim if fibers.size > 0 and none_is_due(old fibers, limit) { has_advanced(fibers, old fibers) }

  latest = latest_clock(fibers)
  oldest = oldest_row_if_all_hold(fibers, history, limit)
  proof if fibers.size > 0 and none_is_due(fibers, limit) {
    one_is_unmatched(fibers, limit, earliest_clock(fibers), latest, oldest)
  }

  for at, edit fiber in fibers {
    invariant every i in at..fibers.size { identical(fibers[i], (old fibers)[i]) }
    invariant every i in 0..at {
      fibers[i].follows((old fibers)[i])
        and if is_unmatched((old fibers)[i], latest, oldest, limit) {
          fibers[i].work_left() < (old fibers)[i].work_left()
        }
    }

    if is_unmatched(fiber, latest, oldest, limit) { fiber.release() }
  }
}

fn is_unmatched(fiber: Fiber, latest: Counter, oldest: Row?, limit: DelayLimit) -> Bool {
  arrival = fiber.held() else return false
  latest - arrival.clock > limit or arrival.marker.row == oldest
}

// If no fiber is due, then either all hold frames, or one is more than the limit past the earliest,
// which holds one.
proof fn one_is_unmatched(
  fibers: [Fiber],
  limit: DelayLimit,
  earliest: Counter,
  latest: Counter,
  oldest: Row?,
) {
  require none_is_due(fibers, limit)
  require every fiber in fibers { earliest <= fiber.clock() <= latest }
  require any fiber in fibers { fiber.clock() == earliest }
  require (any fiber in fibers { fiber.held() is none })
    or (oldest is some(row) and any fiber in fibers { fiber.held()?.marker.row == row })

  claim any fiber in fibers { is_unmatched(fiber, latest, oldest, limit) }
}

fn oldest_row_if_all_hold(fibers: [Fiber], history: History, limit: DelayLimit) -> Row? {
  require fibers.size <= max_lanes

  claim (result is none) == (fibers.is_empty() or any fiber in fibers { fiber.held() is none })
  claim if result is some(row) {
    any fiber in fibers { fiber.held()?.marker.row == row }
  }

  var first_sent = try (try fibers.first()).held(), is_one_stream = true
  var first_come = first_sent
  for fiber in fibers {
    arrival = try fiber.held()
    if arrival.stream_id() != first_sent.stream_id() { is_one_stream = false }
    if arrival.marker.row.time < first_sent.marker.row.time { first_sent = arrival }
    if arrival.clock < first_come.clock { first_come = arrival }
  }

  if is_one_stream { return first_sent.marker.row }

  // Different streams' times can't be compared.
  for i, fiber in fibers {
    if history.is_superseded(i, fibers, limit) { return fiber.held()?.marker.row }
  }

  first_come.marker.row
}

fn earliest_clock(fibers: [Fiber]) -> Counter {
  claim every fiber in fibers { result <= fiber.clock() }
  claim fibers.is_empty() or any fiber in fibers { result == fiber.clock() }

  var earliest = frame.max_counter
  for at, fiber in fibers {
    invariant if at == 0 {
      earliest == frame.max_counter
    } else {
      any i in 0..at { earliest == fibers[i].clock() }
    }

    earliest = min(earliest, fiber.clock())
  }

  earliest
}

fn latest_clock(fibers: [Fiber]) -> Counter {
  claim every fiber in fibers { result >= fiber.clock() }
  claim fibers.is_empty() or any fiber in fibers { result == fiber.clock() }

  var latest = 0
  for at, fiber in fibers {
    invariant if at == 0 {
      latest == 0
    } else {
      any i in 0..at { latest == fibers[i].clock() }
    }

    latest = max(latest, fiber.clock())
  }

  latest
}

pub spec fn work_left(fibers: [Fiber]) -> Int {
  claim result >= 0

  fibers.sum(fiber => fiber.work_left())
}

pub proof fn advancing_leaves_less(fibers: [Fiber], earlier: [Fiber]) {
  require all_follow(fibers, earlier)

  claim work_left(fibers) <= work_left(earlier)
  claim if has_advanced(fibers, earlier) { work_left(fibers) < work_left(earlier) }

  if fibers.size > 0 {
    advancing_leaves_less(fibers[..fibers.size - 1], earlier[..fibers.size - 1])
  }
}

// While one fiber is starved, no other can have been read much less far than that one has been fed.
pub proof fn queue_has_room(fibers: [Fiber], limit: DelayLimit, waiting: Size, other: Size) {
  require starved(fibers, limit) == waiting, other < fibers.size

  claim waiting < fibers.size
  claim fibers[waiting].queue.bytes_pushed() - fibers[other].queue.clock / 8
    < bytes_in_flight(limit)
}

// There are as many fibers as lanes, and no two hold the same one.
pub proof fn has_every_lane(row: Row, fibers: [Fiber], limit: DelayLimit, lane: Int) {
  require is_complete(row, fibers, limit), 0 <= lane < fibers.size

  claim any fiber in fibers { fiber.held()?.marker.lane == lane }

  lanes = fibers.map(fiber => fiber.held()?.marker.lane else 0)
  if not lanes.has(lane) {
    pigeonhole_in_range(lanes + [lane], each => each, 0, fibers.size)
  }
}
