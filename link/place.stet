// Tracks whether a fiber's delay has changed since the link last delivered a row. Its lag in that
// row is its *place*.

must only panic explicitly

import ./run { Arrival, Reading, Run }

// What one fiber's own signal says about whether it's in its place. trust.stet draws conclusions.
pub type Movement =
  // It's on the stream that last worked, with the same lag.
  | unmoved
  // It left that stream from its place, and any slips since then add up to nothing. But a new
  // stream starts with a new lag, which would hide a move at just that moment.
  | unmoved_but_for_restarts
  // It has slipped, or the link has never delivered.
  | moved

pub type Place {
  pub readonly working: Reading? = none,  // Its stream and lag in the last row that was delivered.
  had_working_lag: Bool = false,          // When it was last seen on that stream.
  // How much its lag has changed by from one stream to the next, in all since it was last on that
  // one. Only forged markers can make that too large to hold.
  pub readonly restart_shift: Int? = 0,
}

pub fn Place.new() -> Place { Place {} }

// The place of a fiber whose frame has just been delivered.
pub fn Place.of(arrival: Arrival) -> Place {
  Place {
    working: Reading { stream_id: arrival.stream_id(), lag: arrival.lag() },
    had_working_lag: true,
  }
}

// `run` is the one that the fiber was on until this frame.
pub fn Place.add_frame(edit self, arrival: Arrival, run: Run?) {
  if @working is some(working) and working.stream_id == arrival.stream_id() {
    (@had_working_lag, @restart_shift) = (arrival.lag() == working.lag, 0)
  } else if run is some(left) and left.stream_id != arrival.stream_id() {
    @restart_shift = @restart_shift?.checked_add(arrival.lag() - left.lag)
  }
}

// `latest` is the fiber's last good frame.
pub fn Place.movement(self, latest: Arrival) -> Movement {
  working = @working else return :moved
  if not @had_working_lag { return :moved }
  if latest.stream_id() == working.stream_id { return :unmoved }
  if latest.lag() - working.lag == @restart_shift { :unmoved_but_for_restarts } else { :moved }
}
