// Decides when two fibers' lags can be compared.
//
// A pause or an overrun changes every lag alike, but the fibers aren't read in step. One that has
// been read past the break seems to have moved, until the others have been too.

must only panic explicitly

import ./blame { DelayLimit }
import ./blocks { block_bits, frame_bits }
import ./frame { Counter }
import ./run { Arrival, Run }

// An earlier fiber can be read as much as the limit behind, which is too long to keep back `late`.
const max_wait_bits = 3 * frame_bits

// The last break in a fiber's good frames. A new stream or lag counts as one.
pub data Break {
  end: Counter = 0,  // When the first good frame after it came.
  // The fiber's run until its lag last changed, if that was on this stream.
  before_slip: Run? = none,
}

// Records a good frame that goes on with the stream of `run`.
pub fn Break.add_frame(edit self, arrival: Arrival, run: Run, follows_damage: Bool) {
  if arrival.lag() != run.lag {
    self = Break { end: arrival.clock, before_slip: run }
  } else if follows_damage {
    @end = arrival.clock
  }
}

// Whether a witness has had a good frame since it would have met the same break. `own` is the run
// of the fiber that had it.
pub fn Break.is_passed_by(self, witness: Run, own: Run, limit: DelayLimit) -> Bool {
  // A frame can be repaired though its last few bits were cut off, so its last block doesn't count.
  bits_past = witness.last - @end + frame_bits - block_bits
  if own.lag > witness.lag {
    // A sender's pause comes before the same row on every fiber.
    if witness.last_sent() < @end - own.lag { return false }

    // Samples that a capture adds come at the same moment.
    before = @before_slip else return true
    growth = own.lag - before.lag
    growth < 0 or bits_past > -growth or own.last - @end >= max_wait_bits
  } else {
    // An overrun comes at the same moment on every fiber.
    if bits_past <= 0 { return false }

    // Bits that a sender drops come after the same row, which is within the limit.
    before = @before_slip else return true
    witness.last_sent() - frame_bits > before.last_sent() or bits_past > limit
  }
}
