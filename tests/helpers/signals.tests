// Makes the signals that the tests give a receiver, and damages them.

import random
import ../../cable { Strand }
import ../../lanealign { Sender }
import ../../link/plain

pub const frame_bits = 8448
pub const frame_bytes = 1056

// How many bytes of the stream fill this many rows.
pub fn rows(count: Int, lane_count: Int = 2) -> Int { count * lane_count * 992 }

// The same with repair on.
pub fn repair_rows(count: Int, lane_count: Int = 2) -> Int { count * lane_count * 976 }

pub fn random_bytes(size: Size, seed: Int = 1) -> List<u8> {
  var rng = random.new(seed)
  rng.bytes(size)
}

// A limit, a delay or the size of a break. A few bits are as likely as many frames.
pub fn random_bits(edit rng: random.Rng) -> Size {
  scales = [
    3,
    100,
    3000,
    frame_bits,
    3 * frame_bits,
    4 * frame_bits,
    20 * frame_bits,
    20 * frame_bits,
  ]
  rng.below(scales[rng.below(scales.size)])
}

// What's left of a stream after a gap.
pub fn without(sent: [u8], gap_start: Size, gap_size: Size) -> List<u8> {
  concat([sent[..gap_start], sent[gap_start + gap_size..]])
}

// The lanes of one stream, which goes on with `empty_rows` after its bytes.
pub fn lanes_of(
  bytes: [u8],
  lane_count: Int,
  stream_id: Int = 1,
  has_repair: Bool = false,
  empty_rows: Size = 0,
) -> List<List<u8>> {
  var sender = Sender(lane_count, stream_id, has_repair)
  var lanes = List.filled(lane_count, List<u8>())
  sender.send(bytes, edit lanes)
  sender.idle(empty_rows, edit lanes)
  lanes
}

// Lanes that carry each of these streams in turn, as when a sender restarts.
pub fn joined(streams: [List<List<u8>>]) -> List<List<u8>> {
  List.filled_by(streams[0].size, lane => concat(streams.map(lanes => lanes[lane][..])))
}

// The bytes of a stream that `back_to_back` sends.
pub fn stream_bytes(stream_id: Int, row_count: Int, lane_count: Int = 2) -> List<u8> {
  random_bytes(rows(row_count, lane_count), stream_id)
}

// Streams with these numbers of full rows, whose ids count up. The last goes on with empty rows.
pub fn back_to_back(
  row_counts: [Int],
  lane_count: Int = 2,
  first_id: Int = 1,
  empty_rows: Size = 0,
) -> List<List<u8>> {
  joined(List.filled_by(row_counts.size, i => {
    bytes = stream_bytes(first_id + i, row_counts[i], lane_count)
    after = if i == row_counts.size - 1 { empty_rows } else { 0 }
    lanes_of(bytes, lane_count, first_id + i, empty_rows: after)
  }))
}

// Fiber i is `delays[i]` bits behind, and has lane `order[i]`, or lane i if there's no order. The
// signals go on until the last fiber has finished, or with `ends_lit` they end before any goes
// dark.
pub fn delayed(
  lanes: [List<u8>],
  delays: [Int],
  order: [Int] = [],
  ends_lit: Bool = false,
) -> List<List<u8>> {
  strands = List.filled_by(delays.size, i => Strand {
    lane: if order.is_empty() { i } else { order[i] },
    delay: delays[i],
  })

  var fibers = cable.carry(lanes, strands)
  if ends_lit and lanes.map(lane => lane.size).min() is some(size) {
    for edit fiber in fibers { fiber.truncate(size) }
  }

  fibers
}

pub fn first_frames(fibers: [List<u8>], frames: Size) -> List<List<u8>> {
  fibers.map(fiber => copy fiber[..frames * frame_bytes])
}

// Replaces `removed` bits of a signal with `added` dark ones.
pub fn splice(edit signal: List<u8>, at: Size, removed: Size, added: Size) {
  bits = plain.bits_of(signal)
  signal = plain.bytes_of(concat([bits[..at], List.filled(added, u8(0))[..], bits[at + removed..]]))
}

pub fn flip(edit signal: [u8], bit: Size) { signal[bit / 8] ^= u8(1) << (bit % 8) }

// Flips one of the stream's bits, near the middle of a frame.
pub fn hit(edit signal: [u8], frame: Size) { flip(edit signal, frame * frame_bits + 4000) }

// The bit at which a row of data starts, on a lane with no delay.
pub fn row_start(row: Int) -> Int { (8 + row) * frame_bits }
