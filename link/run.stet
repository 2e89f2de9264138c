// A fiber's good frames, one at a time and in stretches of one stream.

must only panic explicitly

import ./allowances { run_spare_bits }
import ./blame { DelayLimit, Lag }
import ./frame { Counter, Marker, StreamId }

// A good frame's marker, and when it came by the fiber's own clock.
pub data Arrival { marker: Marker, clock: Counter }

pub fn Arrival.lag(self) -> Lag { @clock - @marker.row.time }

pub fn Arrival.stream_id(self) -> StreamId { @marker.row.stream_id }

// A fiber's lag on one stream.
pub data Reading { stream_id: StreamId, lag: Lag }

// A stretch for which a fiber has carried one stream, by when its first and last good frames came.
pub data Run {
  stream_id: StreamId,
  first: Counter,
  last: Counter,
  lag: Lag,                    // That of its last frame.
  previous_stream: StreamId?,  // The one that the fiber carried before.
}

pub fn Run.new(arrival: Arrival, previous_stream: StreamId?) -> Run {
  Run {
    stream_id: arrival.stream_id(),
    first: arrival.clock,
    last: arrival.clock,
    lag: arrival.lag(),
    previous_stream,
  }
}

// Adds a good frame of the same stream. After a long break, the stretch starts again.
pub fn Run.then(self, arrival: Arrival, limit: DelayLimit) -> Run {
  is_unbroken = arrival.clock - @last <= limit + run_spare_bits
  first = if is_unbroken { @first } else { arrival.clock }
  Run { ..self, first, last: arrival.clock, lag: arrival.lag() }
}

// When its last frame was sent, by its sender's clock.
pub fn Run.last_sent(self) -> Int { @last - @lag }
