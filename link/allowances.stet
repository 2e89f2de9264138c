// The slack that blame allows for fibers not being read in step.
//
// Each answers its own question, and none is worked out from another, so they needn't change
// together. The first two depend on how soon fiber.stet loses and regains a lock, so look at both
// again if that changes. A user can see all three, and README.md or NOTES.md gives their values.

must only panic explicitly

import ./blocks { frame_bits }

// How much more than the limit a run's good frames can start apart. That's one frame for the good
// frame itself, and two for what a slip usually spoils: the frame that it falls in, and the next,
// which is spent searching. With less, each slip would start the wait for `wrong_stream` again.
pub const run_spare_bits = 3 * frame_bits

// How much longer one fiber can take to lock again than another, after the same break. One may lose
// its lock in the first frame, by its headers, and the other not until its third damaged frame.
// With less, the first one back could be `wrong_stream` for want of the other's vote.
pub const lock_spread_bits = 2 * frame_bits

// How long `late` waits for an earlier fiber to show whether a capture added samples to all of
// them. This one is a compromise. To be sure would take as long as the limit, since that's how far
// behind an earlier fiber can be read, but a true verdict on a flowing link is promised within
// three frames.
pub const max_wait_bits = 3 * frame_bits
