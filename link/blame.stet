// Decides which fibers are to blame when their delays differ by more than the limit.

must only panic explicitly

import ./frame { StreamId, max_counter }

// In bits.
pub type DelayLimit = Int where 0 <= it <= 1 << 30

// When a frame arrived less when it was sent. The two ends' clocks started at different moments, so
// only a difference between two lags of one stream means anything.
pub type Lag = Int where -max_counter <= it <= max_counter

// A fiber is steady if its stream and its lag are what they were when the link last delivered a
// row.
pub data Timing { stream_id: StreamId, lag: Lag, is_steady: Bool }

// Returns the lag that one stream's delays are measured from. A fiber with a smaller lag is early,
// and one whose lag is more than the limit above it is late. A fiber with no timing plays no part.
//
// It's the smallest lag, leaving out any that's more than the limit ahead of a steady fiber.
// Without that exception, a fiber that dropped bits would get all the others blamed.
pub fn baseline(timings: [Timing?], stream_id: StreamId, limit: DelayLimit) -> Lag? {
  spec timed = timings.filter_map(entry => entry).filter(timing => timing.stream_id == stream_id)
  claim (result is none) == timed.is_empty()

  // Lateness is measured from a real fiber, and from the earliest unless that's far ahead of a
  // steady one.
  claim if result is some(base) {
    (any timing in timed { timing.lag == base }) and every timing in timed {
      (timing.lag < base)
        == any other in timed { other.is_steady and other.lag - timing.lag > limit }
    }
  }

  // Nobody is blamed if all are within the limit.
  claim if result is some(base)
      and (every a in timed {
        every b in timed { a.lag - b.lag <= limit }
      }) {
    every timing in timed { 0 <= timing.lag - base <= limit }
  }

  // Fibers that worked together and haven't moved are never blamed, whatever the others do.
  spec steady = timed.filter(timing => timing.is_steady)
  claim if result is some(base)
      and (every a in steady {
        every b in steady { a.lag - b.lag <= limit }
      }) {
    every timing in steady { 0 <= timing.lag - base <= limit }
  }

  var soonest_allowed = -max_counter
  for at, entry in timings {
    invariant every i in 0..at {
      if timings[i] is some(other) and other.stream_id == stream_id and other.is_steady {
        other.lag - limit <= soonest_allowed
      }
    }

    invariant soonest_allowed == -max_counter or any i in 0..at {
      timings[i] is some(other)
        and other.stream_id == stream_id
        and other.is_steady
        and other.lag - limit == soonest_allowed
    }

    if entry is some(timing) and timing.stream_id == stream_id and timing.is_steady {
      soonest_allowed = max(soonest_allowed, timing.lag - limit)
    }
  }

  var smallest: Lag? = none
  for at, entry in timings {
    invariant every i in 0..at {
      if timings[i] is some(other)
          and other.stream_id == stream_id
          and other.lag >= soonest_allowed {
        smallest is some(lag) and lag <= other.lag
      }
    }

    invariant if smallest is some(lag) {
      lag >= soonest_allowed and any i in 0..at {
        timings[i]?.stream_id == stream_id and timings[i]?.lag == lag
      }
    }

    if entry is some(timing) and timing.stream_id == stream_id and timing.lag >= soonest_allowed {
      smallest = min(smallest else timing.lag, timing.lag)
    }
  }

  smallest
}
