// This file is only here for its proofs. It isn't a pub module, so the package's users can't import
// it.

import ./lanealign { DelayLimit, Receiver }
import ./link/bits { same_bits }
import ./link/blocks {
  Scrambled, Shift, Words, block_bits, frame_bits, frame_blocks, has_frame, read_bits, window_bytes,
}
import ./link/frame { LaneCount, Marker, Row, lane_of, payload_bytes }
import ./link/progress { Progress }

// Whatever arrives, the receiver itself doesn't crash, hang or use the heap, though a caller's
// `visit` may.
pub fn receive_and_ignore(edit receiver: Receiver, chunks: [[u8]]) {
  require chunks.size == receiver.lane_count

  claim never allocates
  claim never panics except [frame.counter_is_full]
  claim terminates

  receiver.receive(chunks, _ => {})
}

// The same goes for a caller that feeds one fiber at a time, in any order.
pub fn push_and_poll(edit receiver: Receiver, fiber: Size, chunk: [u8]) -> Size? {
  require fiber < receiver.lane_count

  claim never allocates
  claim never panics except [frame.counter_is_full]
  claim terminates

  _ = receiver.push(fiber, chunk)
  receiver.poll(_ => {})
  receiver.waiting_for()
}

// Whatever it holds, any limit can be set.
pub fn set_any_limit(edit receiver: Receiver, limit: DelayLimit) {
  claim never panics
  claim terminates

  receiver.set_max_delay(limit)
}

pub fn ask_health(receiver: Receiver) -> Size {
  claim never panics
  claim terminates

  receiver.health().size
}

// Whatever came before, a row that comes twice never passes for the next one, even if it's empty.
// And the row that really was sent next is never taken for a break.
pub fn tells_a_repeat_from_the_next_row(before: Progress, row: Row, next: Row) -> Bool {
  require before.stream_id == row.stream_id, next.stream_id == row.stream_id
  require next.time == row.time + frame_bits, next.position == row.position + row.size

  claim result

  var once = copy before
  _ = once.pass(row)
  var twice = copy once
  twice.pass(row) is :rewound and once.pass(next) is :seamless
}

// A frame reads back as it was written, with no wrong header, at whatever bit of a byte it arrives.
// All that has to come through is the frame and the block before it.
pub fn frame_reads_back(
  earlier: Words,
  words: Words,
  state: u64,
  window: [u8],
  shift: Shift,
) -> ProofOnly<Bool> {
  require window.size == window_bytes

  claim result

  var line = List<u8>(), previous = state, read: Words = [0; 1024]
  blocks.write_frame(earlier, edit previous, edit line)
  spec first = line
  spec between = previous
  blocks.write_frame(words, edit previous, edit line)
  var scrambled: Scrambled = [0; 1032]
  wrong_headers = blocks.read_frame(window, shift, edit scrambled, edit read)

  spec has_arrived = same_bits(window, shift, line, frame_bits - block_bits, read_bits)
  proof if has_arrived {
    bits.same_number(line, frame_bits - 64, first, frame_bits - 64, 64)
    blocks.reads_alike(line, frame_bits, window, shift, read)
    prove blocks.descrambles_to(line, frame_bits, words)
  }

  proof_only(if has_arrived { wrong_headers == 0 and read == words } else { true })
}

// A row comes back whole if each lane's frame is dealt, sealed, unsealed and gathered, whatever the
// order of the lanes and whatever the buffers held before.
pub fn row_comes_back(
  sent: [u8],
  row: Row,
  lane_count: LaneCount,
  order: [Size],
  edit words: Words,
  edit received: [u8],
) -> Bool {
  require sent.size == lane_count * payload_bytes, received.size == sent.size, row.size <= sent.size
  require order.all(lane => lane < lane_count)
  proved require every lane in 0..lane_count { order.has(lane) }

  claim result and received == sent

  for done, lane in order {
    invariant every at in 0..sent.size {
      if order[..done].has(lane_of(at, lane_count)) { received[at] == sent[at] }
    }

    marker = Marker { lane, lane_count, row }
    frame.deal(sent, lane, lane_count, edit words)
    frame.seal(edit words, marker)
    if frame.unseal(edit words) != marker { return false }
    frame.gather(words, lane, lane_count, edit received)
  }

  true
}
