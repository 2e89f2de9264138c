// Decides how far each fiber's lag can be trusted, when one fiber has to be blamed for a delay.
//
// place.stet says whether a fiber has moved, going by its own signal. That leads to three grades:
// - A *steady* fiber is known not to have moved, so one that's far ahead of it is `early`.
// - A *suspect* has been `early`, and may still be out of its place, so it gets no other blamed.
// - Any other fiber, such as one that has slipped a little or has seen a restart, is neither.

must only panic explicitly

import ./blame { DelayLimit, Lag, Timing }
import ./fiber { Fiber }
import ./frame { max_lanes }

// Which fibers have been called `early` since the link last aligned.
pub type EarlyFibers { flags: [Bool; max_lanes] = [false; max_lanes] }

pub fn EarlyFibers.new() -> EarlyFibers { EarlyFibers {} }

pub fn EarlyFibers.add(edit self, i: Size) {
  require i < max_lanes

  @flags[i] = true
}

pub fn EarlyFibers.has(self, i: Size) -> Bool {
  require i < max_lanes

  @flags[i]
}

// Whether a locked fiber has been `early`, and isn't known to be back in its place.
pub fn EarlyFibers.suspects(self, i: Size, fibers: [Fiber]) -> Bool {
  require i < fibers.size <= max_lanes

  if not @has(i) { return false }
  latest = fibers[i].lock() else return false
  fibers[i].past.place.movement(latest) is :moved or @has_moved_at_a_restart(fibers[i], fibers)
}

// A restart changes every lag alike. So if it changed this fiber's otherwise than that of one which
// hasn't been `early`, one of the two has moved, and it's taken to be this one.
fn EarlyFibers.has_moved_at_a_restart(self, fiber: Fiber, fibers: [Fiber]) -> Bool {
  require fibers.size <= max_lanes

  for j, other in fibers {
    if @has(j) or other.stream_id() != fiber.stream_id() { continue }
    if other.past.place.restart_shift != fiber.past.place.restart_shift { return true }
  }

  false
}

// The largest lag that this limit would have allowed in the last row that was delivered.
pub fn max_working_lag(fibers: [Fiber], limit: DelayLimit) -> Int {
  var earliest: Lag = frame.max_counter
  for fiber in fibers {
    if fiber.past.place.working is some(working) { earliest = min(earliest, working.lag) }
  }

  earliest + limit
}

// A fiber's lag and its grade, or none if it's unlocked. A place with a lag over `max_lag` only
// worked under a higher limit, so it doesn't make a fiber steady.
pub fn timing(fiber: Fiber, is_suspect: Bool, max_lag: Int) -> Timing? {
  latest = try fiber.lock()
  is_steady = fiber.past.place.movement(latest) is :unmoved and latest.lag() <= max_lag
  Timing {
    stream_id: latest.stream_id(),
    lag: latest.lag(),
    is_steady,
    is_suspect: is_suspect and not is_steady,
  }
}
