// Decides when two fibers' lags can be compared.
//
// Some breaks change every lag alike, but the fibers aren't read in step. One that has been read
// past the break seems to have moved, until the others have been too. There are four kinds:
//
//                       Every lag grows   Every lag shrinks   On each fiber, it comes at the same
//   At the sender       a pause           dropped bits        row
//   At the capture      added samples     an overrun          moment
//
// One fiber's signal doesn't show where its break happened. So another fiber, the *witness*, has to
// have had a good frame since it would have met either kind that could explain their lags.

must only panic explicitly

import ./allowances { max_wait_bits }
import ./blame { DelayLimit }
import ./blocks { block_bits, frame_bits }
import ./frame { Counter }
import ./run { Arrival, Run }

// The last break in a fiber's good frames. A new stream or lag counts as one.
pub data Break {
  end: Counter = 0,  // When the first good frame after it came.
  // The fiber's run until its lag last changed, if that was on this stream.
  before_slip: Run? = none,
}

// Records a good frame that goes on with the stream of `run`.
pub fn Break.add_frame(edit self, arrival: Arrival, run: Run, follows_damage: Bool) {
  if arrival.lag() != run.lag {
    self = Break { end: arrival.clock, before_slip: run }
  } else if follows_damage {
    @end = arrival.clock
  }
}

// Whether a witness has had a good frame since it would have met the same break. `own` is the run
// of the fiber that had it.
pub fn Break.is_passed_by(self, witness: Run, own: Run, limit: DelayLimit) -> Bool {
  seems_later = own.lag > witness.lag
  if seems_later {
    @is_past_a_pause(witness, own) and @is_past_added_samples(witness, own)
  } else {
    @is_past_an_overrun(witness) and @is_past_dropped_bits(witness, limit)
  }
}

// The witness has to have reached the first row that came after the break.
fn Break.is_past_a_pause(self, witness: Run, own: Run) -> Bool {
  first_sent_after = @end - own.lag
  witness.last_sent() >= first_sent_after
}

// Added samples are what the lag grew by, and they were over when the break ended. So they began at
// least that long before its end. No good frame can have them in it, so one that's intact until
// after that moment came after them.
fn Break.is_past_added_samples(self, witness: Run, own: Run) -> Bool {
  before = @before_slip else return true
  growth = own.lag - before.lag
  if growth < 0 { return true }
  has_waited_enough = own.last - @end >= max_wait_bits
  @intact_past_end(witness) > -growth or has_waited_enough
}

// An overrun takes no time on a fiber's clock, so it can have come right up to the break's end.
fn Break.is_past_an_overrun(self, witness: Run) -> Bool { @intact_past_end(witness) > 0 }

// The sender would have cut into the row after the last good one, so the witness needs a row that's
// later still. Or else it has gone on for longer than the limit, by when the same cut would have
// reached it.
fn Break.is_past_dropped_bits(self, witness: Run, limit: DelayLimit) -> Bool {
  before = @before_slip else return true
  witness.last_sent() - frame_bits > before.last_sent() or @intact_past_end(witness) > limit
}

// How long after the break's end the witness's last good frame was still intact. It's negative if
// that was before the end. A frame can be repaired though its last few bits were cut off, so its
// last block doesn't count.
fn Break.intact_past_end(self, witness: Run) -> Int {
  witness.last - @end + frame_bits - block_bits
}
