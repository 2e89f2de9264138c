// Decides whether each fiber is plugged in right, whatever its delay.

must only panic explicitly

import ./fiber { Fiber }
import ./health { Status }

// Returns `ok` if only its delay could be at fault. rivals.stet decides `is_wrong_stream`.
pub fn wiring_status(fibers: [Fiber], fiber: Fiber, is_wrong_stream: Bool) -> Status {
  claim (result is :unlocked) == (fiber.lock() is none)
  claim result is not :late | :early

  marker = (fiber.lock() else return :unlocked).marker
  if marker.lane_count != fibers.size { return :wrong_lane_count }
  if is_wrong_stream { return :wrong_stream }
  carriers = fibers.count(other => {
    theirs = (other.lock() else return false).marker
    theirs.lane == marker.lane
      and theirs.lane_count == marker.lane_count
      and theirs.row.stream_id == marker.row.stream_id
  })

  if carriers > 1 { :duplicate_lane } else { :ok }
}
