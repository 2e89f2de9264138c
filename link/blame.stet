// Decides which fibers are to blame when their delays differ by more than the limit.

must only panic explicitly

import ./frame { StreamId, max_counter }

// In bits.
pub type DelayLimit = Int where 0 <= it <= 1 << 30

// When a frame arrived less when it was sent. The two ends' clocks started at different moments, so
// only a difference between two lags of one stream means anything.
pub type Lag = Int where -max_counter <= it <= max_counter

pub data Timing {
  stream_id: StreamId,
  lag: Lag,
  // Its stream and its lag are what they were when the link last delivered a row, and its frame of
  // that row came within the present limit of the first.
  is_steady: Bool,
  is_suspect: Bool,  // It has been called early since then, and isn't known to be back in place.
} where not (is_steady and is_suspect)

// It's more than the limit ahead of a fiber that was working, and hasn't moved.
pub spec fn has_jumped(mine: Timing, timings: [Timing?], limit: DelayLimit) -> Bool {
  any entry in timings {
    entry is some(other)
      and other.stream_id == mine.stream_id
      and other.is_steady
      and other.lag - mine.lag > limit
  }
}

// It would be neither early nor late, with the suspects left out.
pub spec fn would_be_ok(mine: Timing, timings: [Timing?], limit: DelayLimit) -> Bool {
  not mine.is_suspect and not has_jumped(mine, timings, limit) and every entry in timings {
    if entry is some(other) and other.stream_id == mine.stream_id and mine.lag - other.lag > limit {
      other.is_suspect or has_jumped(other, timings, limit)
    }
  }
}

pub spec fn is_early(mine: Timing, timings: [Timing?], limit: DelayLimit) -> Bool {
  has_jumped(mine, timings, limit)
    or (mine.is_suspect and any entry in timings {
      entry is some(other)
        and other.stream_id == mine.stream_id
        and would_be_ok(other, timings, limit)
        and other.lag - mine.lag > limit
    })
}

// It's more than the limit behind a fiber that isn't early.
pub spec fn is_late(mine: Timing, timings: [Timing?], limit: DelayLimit) -> Bool {
  any entry in timings {
    entry is some(other)
      and other.stream_id == mine.stream_id
      and not is_early(other, timings, limit)
      and mine.lag - other.lag > limit
  }
}

// It's this far behind the earliest fiber that isn't early.
pub spec fn is_delay_of(mine: Timing, delay: Int, timings: [Timing?], limit: DelayLimit) -> Bool {
  (any entry in timings {
    entry is some(other)
      and other.stream_id == mine.stream_id
      and not is_early(other, timings, limit)
      and delay == mine.lag - other.lag
  })
    and every entry in timings {
      if entry is some(other)
          and other.stream_id == mine.stream_id
          and not is_early(other, timings, limit) {
        delay >= mine.lag - other.lag
      }
    }
}

// Returns the lag that one stream's delays are measured from. A fiber with a smaller lag is early,
// and one whose lag is more than the limit above it is late. A fiber with no timing plays no part.
//
// It's the smallest lag, leaving out any that's more than the limit ahead of a fiber that can be
// trusted. Without that exception, a fiber that dropped bits would get all the others blamed.
pub fn baseline(timings: [Timing?], stream_id: StreamId, limit: DelayLimit) -> Lag? {
  spec timed = timings.filter_map(entry => entry).filter(timing => timing.stream_id == stream_id)
  claim (result is none) == timed.is_empty()

  // Lateness is measured from a real fiber, and from the earliest that isn't early.
  claim if result is some(base) {
    (any entry in timings {
      entry is some(timing) and timing.stream_id == stream_id and timing.lag == base
    })
      and every entry in timings {
        if entry is some(timing) and timing.stream_id == stream_id {
          (timing.lag < base) == is_early(timing, timings, limit)
        }
      }
  }

  // Nobody is blamed if all are within the limit.
  claim if result is some(base)
      and (every a in timed {
        every b in timed { a.lag - b.lag <= limit }
      }) {
    every timing in timed { 0 <= timing.lag - base <= limit }
  }

  // Fibers that worked together and haven't moved are never blamed, whatever the others do.
  spec steady = timed.filter(timing => timing.is_steady)
  claim if result is some(base)
      and (every a in steady {
        every b in steady { a.lag - b.lag <= limit }
      }) {
    every timing in steady { 0 <= timing.lag - base <= limit }
  }

  // A fiber that has been called early never gets another blamed.
  claim if result is some(base) {
    every timing in timed {
      if would_be_ok(timing, timings, limit) { 0 <= timing.lag - base <= limit }
    }
  }

  var soonest_allowed = -max_counter
  if span(timings, stream_id, timing => timing.is_steady) is some(unmoved) {
    soonest_allowed = unmoved.latest - limit
  }

  // The fibers that would be `ok` with the suspects left out can be trusted too.
  unblamed =
    span(timings, stream_id, timing => not timing.is_suspect and timing.lag >= soonest_allowed)
  if unblamed?.earliest is some(first) {
    ok = span(timings, stream_id, timing => not timing.is_suspect and timing.lag - first <= limit)
    if ok?.latest is some(last) { soonest_allowed = max(soonest_allowed, last - limit) }
  }

  span(timings, stream_id, timing => timing.lag >= soonest_allowed)?.earliest
}

data Span { earliest: Lag, latest: Lag }

// The range of the lags of a stream's fibers that pass a test.
fn span(timings: [Timing?], stream_id: StreamId, passes: pure fn(Timing) -> Bool) -> Span? {
  var found: Span? = none
  for at, entry in timings {
    invariant every i in 0..at {
      if timings[i] is some(other) and other.stream_id == stream_id and passes(other) {
        found is some(range) and range.earliest <= other.lag <= range.latest
      }
    }

    invariant if found is some(range) {
      any i in 0..at {
        timings[i] is some(other)
          and other.stream_id == stream_id
          and passes(other)
          and other.lag == range.earliest
      }
    }

    invariant if found is some(range) {
      any i in 0..at {
        timings[i] is some(other)
          and other.stream_id == stream_id
          and passes(other)
          and other.lag == range.latest
      }
    }

    if entry is some(timing) and timing.stream_id == stream_id and passes(timing) {
      lag = timing.lag
      found = Span {
        earliest: min(found?.earliest else lag, lag),
        latest: max(found?.latest else lag, lag),
      }
    }
  }

  found
}
