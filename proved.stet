// This file is only here for its proofs. It isn't a pub module, so the package's users can't import
// it.

import ./lanealign { Receiver }
import ./link/blocks { frame_bits }
import ./link/frame { Row }
import ./link/progress { Progress }

// The receiver itself never uses the heap, though a caller's `visit` may.
pub fn receive_and_ignore(edit receiver: Receiver, chunks: [[u8]]) {
  require chunks.size == receiver.lane_count

  claim never allocates

  receiver.receive(chunks, _ => {})
}

// Whatever came before, a row that comes twice never passes for the next one, even if it's empty.
// And the row that really was sent next is never taken for a break.
pub fn tells_a_repeat_from_the_next_row(before: Progress, row: Row, next: Row) -> Bool {
  require next.time == row.time + frame_bits, next.position == row.position + row.size

  claim result

  var once = copy before
  _ = once.pass(row)
  var twice = copy once
  twice.pass(row) is :rewound and once.pass(next) is :seamless
}
