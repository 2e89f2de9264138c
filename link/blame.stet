// Decides which fibers are to blame when their delays differ by more than the limit.

must not panic

import ./frame { max_counter }

// In bits.
pub type DelayLimit = Int where 0 <= it <= 1 << 30

// When a frame arrived less when it was sent. The two ends' clocks started at different moments, so
// only a difference between two lags means anything.
pub type Lag = Int where -max_counter <= it <= max_counter

// A fiber is steady if its lag is what it was when the link last delivered a row.
pub data Timing { lag: Lag, is_steady: Bool }

// Returns the lag that delays are measured from. A fiber with a smaller lag is early, and one whose
// lag is more than the limit above it is late. A fiber with no timing plays no part.
//
// It's the smallest lag, leaving out any that's more than the limit ahead of a steady fiber.
// Without that exception, a fiber that dropped bits would get all the others blamed.
pub fn baseline(timings: [Timing?], limit: DelayLimit) -> Lag? {
  var soonest_allowed = -max_counter
  for entry in timings {
    if entry is some(timing) and timing.is_steady {
      soonest_allowed = max(soonest_allowed, timing.lag - limit)
    }
  }

  var smallest: Lag? = none
  for entry in timings {
    if entry is some(timing) and timing.lag >= soonest_allowed {
      smallest = min(smallest else timing.lag, timing.lag)
    }
  }

  smallest
}
