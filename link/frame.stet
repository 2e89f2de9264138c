// What a lane's frame holds before it's scrambled: a marker of three words, and then 125 words of
// the stream. Numbers have their lowest byte first.
//
//   byte 0   4 bytes  CRC-32C of the whole frame, with these four bytes as zeros
//   byte 4   2 bytes  size
//   byte 6   1 byte   lane
//   byte 7   1 byte   lane count
//   byte 8   8 bytes  time
//   byte 16  8 bytes  position
//
// All lanes send a frame at the same moment, and that set of frames is a row. A row's bytes are
// dealt out a word to each lane in turn, and padded with zeros.

must only panic explicitly

import crc
import ./blocks { Words }

pub const max_lanes = 32
pub const max_counter = (1 << 62) - 1

const marker_bytes = 24
const payload_words = 125
pub const payload_bytes = 8 * payload_words

pub type LaneCount = Int where 1 <= it <= max_lanes
pub type Lane = Int where 0 <= it < max_lanes
pub type RowSize = Int where 0 <= it <= max_lanes * payload_bytes

// A count of bits on a lane, or of bytes in the stream. At 10 Gb/s on one lane it lasts 14 years.
pub type Counter = Int where 0 <= it <= max_counter

// Which row a frame belongs to. It's the same on every lane.
pub data Row {
  time: Counter,      // How many bits each lane had sent before this row.
  position: Counter,  // How many bytes of the stream came before it.
  size: RowSize,      // How many bytes of the stream it holds.
}

pub data Marker { lane: Lane, lane_count: LaneCount, row: Row }
  where lane < lane_count and row.size <= lane_count * payload_bytes

pub fn advanced(counter: Counter, step: Size) -> Counter {
  Counter.of(counter + step) else counter_is_full()
}

pub fn counter_is_full() -> never { panic("a link can't count past 2^62") }

// Writes the marker, with a checksum that also covers the payload that's already there.
pub fn seal(edit words: Words, marker: Marker) {
  write_fields(edit words, marker)
  words.store_le32(0, 0)
  words.store_le32(0, crc.crc32c(0, words))
}

// Returns none if the frame is damaged. It leaves zeros in place of the checksum.
pub fn unseal(edit words: Words) -> Marker? {
  checksum = words.load_le32(0)
  words.store_le32(0, 0)
  if crc.crc32c(0, words) == checksum { read_fields(words) } else { none }
}

fn write_fields(edit words: Words, marker: Marker) {
  claim read_fields(words) == marker

  words.store_le16(4, u16(marker.row.size))
  words[6] = u8(marker.lane)
  words[7] = u8(marker.lane_count)
  words.store_le64(8, u64(marker.row.time))
  words.store_le64(16, u64(marker.row.position))
}

fn read_fields(words: Words) -> Marker? {
  lane_count = try LaneCount.of(words[7])
  lane = Int(words[6])
  size = Int(words.load_le16(4))
  if lane >= lane_count or size > lane_count * payload_bytes { return none }
  time = try Counter.of(words.load_le64(8))
  position = try Counter.of(words.load_le64(16))
  Marker { lane, lane_count, row: Row { time, position, size } }
}

// Copies a lane's share of a padded row into its frame.
pub fn deal(row: [u8], lane: Lane, lane_count: LaneCount, edit words: Words) {
  require lane < lane_count, row.size == lane_count * payload_bytes

  for i in 0..payload_words {
    words.store_le64(marker_bytes + 8 * i, row.load_le64(8 * (i * lane_count + lane)))
  }
}

// Copies a lane's share of a padded row out of its frame.
pub fn gather(words: Words, lane: Lane, lane_count: LaneCount, edit row: [u8]) {
  require lane < lane_count, row.size == lane_count * payload_bytes

  for i in 0..payload_words {
    row.store_le64(8 * (i * lane_count + lane), words.load_le64(marker_bytes + 8 * i))
  }
}
