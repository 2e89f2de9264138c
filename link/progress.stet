// Tracks how far the stream has got, so that every break in it is reported.

must only panic explicitly

import ./blocks { frame_bits }
import ./frame { Row, StreamId }

// Bytes that were sent and will never be delivered.
pub data Gap { position: Int, size: Int }

// How a row follows on from the one before.
pub type Join = seamless | gap(Gap) | rewound

pub type Progress {
  pub readonly stream_id: StreamId? = none,
  pub readonly position: Int = 0,  // Where the next byte should be in the stream.
  time: Int = 0,                   // The soonest that the next row can have been sent.
} where position >= 0

pub fn Progress.new() -> Progress { Progress {} }

// Turns to the stream of the next row. Returns whether that's a change from an earlier stream.
pub fn Progress.follow(edit self, stream_id: StreamId) -> Bool {
  // The id alone says whether the sender restarted, and a new stream is counted from its start.
  claim result == (old @stream_id is some(last) and last != stream_id)
  claim @stream_id == stream_id
  claim if old @stream_id == stream_id {
    identical(self, old self)
  } else {
    @position == 0 and @time == 0
  }

  if @stream_id == stream_id { return false }
  earlier = replace(edit self, Progress { stream_id })
  earlier.stream_id is not none
}

// Moves past a complete row.
pub fn Progress.pass(edit self, row: Row) -> Join {
  proved require @stream_id == row.stream_id

  // A row that isn't reported starts exactly where the last one ended, and a gap is exactly the
  // bytes in between.
  claim @position == row.position + row.size
  claim if result is :seamless { row.position == old @position }
  claim if result is :gap(gap) {
    gap.size > 0 and gap.position == old @position and gap.position + gap.size == row.position
  }

  claim (result is :rewound) == (row.position < old @position or row.time < old @time)

  // The next row can't have been sent until this one had ended.
  claim @time == row.time + frame_bits

  join: Join = if row.position < @position or row.time < @time {
    :rewound
  } else if row.position > @position {
    :gap(Gap { position: @position, size: row.position - @position })
  } else {
    :seamless
  }

  @position = row.position + row.size
  @time = row.time + frame_bits
  join
}
