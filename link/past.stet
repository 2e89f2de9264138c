// What's remembered of a fiber's signal, for blame and restarts. It all outlasts the fiber's lock,
// and none of it affects how the fiber locks or reads.

must only panic explicitly

import ./blame { DelayLimit }
import ./breaks { Break }
import ./frame { Counter }
import ./place { Place }
import ./run { Arrival, Run }

pub type Past {
  pub readonly run: Run? = none,
  pub readonly place: Place = Place(),
  pub readonly last_break: Break = Break {},
  pub readonly lock_changed_at: Counter = 0,  // When it last gained or lost its lock, or slipped.
}

pub fn Past.new() -> Past { Past {} }

// Records a good frame. `follows_damage` says that a damaged one has come since the last.
pub fn Past.add_frame(
  edit self,
  arrival: Arrival,
  was_locked: Bool,
  follows_damage: Bool,
  limit: DelayLimit,
) {
  if not was_locked or @run?.lag != arrival.lag() { @lock_changed_at = arrival.clock }
  @place.add_frame(arrival, @run)

  if @run is some(run) and run.stream_id == arrival.stream_id() {
    @last_break.add_frame(arrival, run, follows_damage)
    @run = run.then(arrival, limit)
  } else {
    @last_break = Break { end: arrival.clock }
    @run = Run(arrival, previous_stream: @run?.stream_id)
  }
}

pub fn Past.add_delivery(edit self, arrival: Arrival) { @place = Place.of(arrival) }

pub fn Past.add_lock_loss(edit self, clock: Counter) { @lock_changed_at = clock }

// Whether each of two fibers has been read past the other's last break.
pub fn Past.is_comparable_with(self, other: Past, limit: DelayLimit) -> Bool {
  mine = @run else return false
  theirs = other.run else return false
  @last_break.is_passed_by(theirs, mine, limit)
    and other.last_break.is_passed_by(mine, theirs, limit)
}
