// This file is only here for its proofs. It isn't a pub module, so the package's users can't import
// it.

import ./lanealign { Receiver }

// The receiver itself never uses the heap, though a caller's `visit` may.
pub fn receive_and_ignore(edit receiver: Receiver, chunks: [[u8]]) {
  require chunks.size == receiver.lane_count

  claim never allocates

  receiver.receive(chunks, _ => {})
}
