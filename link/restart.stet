// Tells a restarted sender's old stream from its new one.
//
// A restart reaches each fiber at a different moment. Meanwhile the new stream's frames have to
// wait, and the old one's have to go. Ids have no order, so they don't say which is which.

must only panic explicitly

import ./blame { DelayLimit }
import ./fiber { Arrival, Fiber }

// Whether a fiber holds a frame from before a restart that has already reached another.
pub fn is_superseded(fiber: Fiber, fibers: [Fiber], limit: DelayLimit) -> Bool {
  mine = fiber.held() else return false
  fibers.any(other => {
    theirs = other.held() else return false
    if not can_precede(mine, theirs, limit) { return false }
    if not can_precede(theirs, mine, limit) { return true }

    // Both streams are young enough to be the new one.
    has_left = has_switched(fibers, mine, theirs)
    if has_left != has_switched(fibers, theirs, mine) { return has_left }
    start_of(mine, fibers) < start_of(theirs, fibers)
  })
}

// Whether a fiber could go on from `first` to another stream, and be within the limit of `second`.
// A frame's lag is when its stream began to arrive.
fn can_precede(first: Arrival, second: Arrival, limit: DelayLimit) -> Bool {
  first.stream_id() != second.stream_id() and first.clock - second.lag() <= limit
}

fn has_switched(fibers: [Fiber], from: Arrival, to: Arrival) -> Bool {
  fibers.any(
    fiber => fiber.run?.previous_stream == from.stream_id() and fiber.stream_id() == to.stream_id()
  )
}

// When a frame's stream first came on any fiber. This allows for the fibers' delays, if the link
// has ever aligned and so shown what they are.
fn start_of(arrival: Arrival, fibers: [Fiber]) -> Int {
  var start = Int.max_value()
  for fiber in fibers {
    if fiber.lock() is some(latest) and latest.stream_id() == arrival.stream_id() {
      start = min(start, latest.lag() - (fiber.last_delivered?.lag() else 0))
    }
  }

  start
}
