// What the receiver says about each fiber.

must only panic explicitly

import ./blame { DelayLimit }
import ./fiber { Counts, Fiber }
import ./frame { Lane, StreamId, max_lanes }

// The first that applies, in this order. Rows are only delivered while every fiber is `ok`.
pub type Status =
  | unlocked
  | wrong_lane_count  // Its sender has another number of lanes.
  | wrong_stream  // Streams run side by side, and another is on as many fibers as its own.
  | duplicate_lane  // Another fiber carries the same lane of the same stream.
  | late  // It's more than the limit behind the earliest fiber.
  | early  // It was seen to jump more than the limit ahead of a working fiber, and is still ahead.
  | ok

pub data Health {
  fiber: Size,
  status: Status,
  lane: Lane?,           // This is none while it's unlocked.
  stream_id: StreamId?,  // So is this.
  // Bits behind the earliest fiber of its stream that isn't `early`, if it's locked and wired
  // right.
  delay: Int?,
  counts: Counts,
  is_fading: Bool,  // Many of its frames have lately had flipped bits, whatever its status.
}

// The part of a fiber's health that depends on the other fibers.
pub data Verdict { status: Status, delay: Int? }

pub fn health_of(i: Size, fiber: Fiber, verdict: Verdict) -> Health {
  claim result.fiber == i and result.status == verdict.status and result.delay == verdict.delay

  Health {
    fiber: i,
    status: verdict.status,
    lane: fiber.lock()?.marker.lane,
    stream_id: fiber.stream_id(),
    delay: verdict.delay,
    counts: fiber.counts,
    is_fading: fiber.fading.is_on(),
  }
}

// What the caller has been told about each fiber.
pub type Reported {
  pub readonly limit: DelayLimit,  // The one that these statuses were judged by.
  statuses: [Status; max_lanes] = [:unlocked; max_lanes],
  is_fading: [Bool; max_lanes] = [false; max_lanes],
}

pub fn Reported.new(limit: DelayLimit) -> Reported { Reported { limit } }

pub fn Reported.status(self, i: Size) -> Status {
  require i < max_lanes

  @statuses[i]
}

pub fn Reported.set_limit(edit self, limit: DelayLimit) { @limit = limit }

// Records a fiber's health, and returns whether its status or fading is news.
pub fn Reported.add(edit self, health: Health) -> Bool {
  require health.fiber < max_lanes

  i = health.fiber
  is_news = health.status != @statuses[i] or health.is_fading != @is_fading[i]
  (@statuses[i], @is_fading[i]) = (health.status, health.is_fading)
  is_news
}

pub fn Reported.has_fading_changed(self, fibers: [Fiber]) -> Bool {
  require fibers.size <= max_lanes

  for i, fiber in fibers {
    if fiber.fading.is_on() != @is_fading[i] { return true }
  }

  false
}
