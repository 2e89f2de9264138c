// The other end of the link, which spreads a stream over lanes.

must only panic explicitly

import ./blocks { Words, frame_bits }
import ./frame { Counter, LaneCount, Marker, Row, RowSize, StreamId, max_lanes, payload_bytes }
import ./repair

// A receiver needs these to lock, even if it first has to notice that an earlier stream has ended.
const warm_up_rows = 8

pub type Sender {
  pub readonly lane_count: LaneCount,
  pub readonly stream_id: StreamId,
  pub readonly has_repair: Bool,
  time: Counter = 0,
  position: Counter = 0,
  scramblers: [u64; max_lanes] = [0x9e37_79b9_7f4a_7c15; max_lanes],
}

// Give each new sender an id of its own. A receiver can't tell apart streams that share one. With
// repair on, a row holds a little less, and a receiver can undo small damage to its frames.
pub fn Sender.new(lane_count: LaneCount, stream_id: StreamId, has_repair: Bool = false) -> Sender {
  Sender { lane_count, stream_id, has_repair }
}

// How many bytes of the stream fill a row.
pub fn Sender.row_size(self) -> RowSize { frame.full_row(@lane_count, @has_repair) }

// Appends each lane's signal to its list. Nothing is held back, so a last row that isn't full is
// padded. A stream starts with a few empty rows, so that a receiver gets it from its first byte.
pub fn Sender.send(edit self, bytes: [u8], edit lanes: [List<u8>]) {
  require lanes.size == @lane_count

  @idle(max(warm_up_rows - @time / frame_bits, 0), edit lanes)
  for row in bytes.chunks(@row_size()) { @send_row(row, edit lanes) }
}

// Appends empty rows, which keep a receiver locked while there's nothing to send.
pub fn Sender.idle(edit self, rows: Size, edit lanes: [List<u8>]) {
  require lanes.size == @lane_count

  for _ in 0..rows { @send_row([], edit lanes) }
}

fn Sender.send_row(edit self, bytes: [u8], edit lanes: [List<u8>]) {
  require lanes.size == @lane_count, bytes.size <= @row_size()

  var padded = List<u8>(), words: Words = [0; 1024]
  full_size = @lane_count * payload_bytes
  if bytes.size < full_size {
    padded.extend(bytes)
    padded.grow_to(full_size, 0)
  }

  full = if bytes.size < full_size { padded[..] } else { bytes }
  row = Row {
    stream_id: @stream_id,
    time: @time,
    position: @position,
    size: bytes.size,
    has_repair: @has_repair,
  }

  for lane in 0..@lane_count {
    frame.deal(full, lane, @lane_count, edit words)
    frame.seal(edit words, Marker { lane, lane_count: @lane_count, row })
    if @has_repair { repair.add_checks(edit words, @scramblers[lane]) }
    blocks.write_frame(words, edit @scramblers[lane], edit lanes[lane])
  }

  @time = frame.advanced(@time, frame_bits)
  @position = frame.advanced(@position, bytes.size)
}
