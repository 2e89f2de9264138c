// This file is only here for its proofs. It isn't a pub module, so the package's users can't import
// it.

import ./lanealign { Receiver }
import ./link/bits { same_bits }
import ./link/blocks {
  Shift, Words, block_bits, frame_bits, frame_blocks, has_frame, read_bits, window_bytes,
}
import ./link/frame { Row }
import ./link/progress { Progress }

// The receiver itself never uses the heap, though a caller's `visit` may.
pub fn receive_and_ignore(edit receiver: Receiver, chunks: [[u8]]) {
  require chunks.size == receiver.lane_count

  claim never allocates

  receiver.receive(chunks, _ => {})
}

// Whatever came before, a row that comes twice never passes for the next one, even if it's empty.
// And the row that really was sent next is never taken for a break.
pub fn tells_a_repeat_from_the_next_row(before: Progress, row: Row, next: Row) -> Bool {
  require next.time == row.time + frame_bits, next.position == row.position + row.size

  claim result

  var once = copy before
  _ = once.pass(row)
  var twice = copy once
  twice.pass(row) is :rewound and once.pass(next) is :seamless
}

// A frame reads back as it was written, with no wrong header, at whatever bit of a byte it arrives.
// All that has to come through is the frame and the block before it.
pub fn frame_reads_back(
  earlier: Words,
  words: Words,
  state: u64,
  window: [u8],
  shift: Shift,
) -> ProofOnly<Bool> {
  require window.size == window_bytes

  claim result

  var line = List<u8>(), previous = state, read: Words = [0; 1024]
  blocks.write_frame(earlier, edit previous, edit line)
  spec first = line
  spec between = previous
  blocks.write_frame(words, edit previous, edit line)
  wrong_headers = blocks.read_frame(window, shift, edit read)

  spec has_arrived = same_bits(window, shift, line, frame_bits - block_bits, read_bits)
  proof if has_arrived {
    bits.same_number(line, frame_bits - 64, first, frame_bits - 64, 64)
    blocks.reads_back(line, frame_bits, words, window, shift, read)
  }

  proof_only(if has_arrived { wrong_headers == 0 and read == words } else { true })
}
