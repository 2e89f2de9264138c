// What a lane's frame holds before it's scrambled: a marker of four words, and then 124 words of
// the stream. Numbers have their lowest byte first.
//
//   byte 0   4 bytes  CRC-32C of the whole frame, with these four bytes as zeros
//   byte 4   2 bytes  size
//   byte 6   1 byte   lane
//   byte 7   1 byte   lane count
//   byte 8   8 bytes  time
//   byte 16  8 bytes  position
//   byte 24  8 bytes  stream id, which only needs the first four
//
// All lanes send a frame at the same moment, and that set of frames is a row. A row's bytes are
// dealt out a word to each lane in turn, and padded with zeros.
//
// With repair on, bytes 4 to 31 are inverted, which makes the two kinds of marker too unlike for
// small damage to turn one into the other. The last two words are then padding as far as the
// checksum goes, and the checks of repair.stet are sent in their place.

must only panic explicitly

import crc
import ./blocks { Words }

pub const max_lanes = 32
pub const max_counter = (1 << 62) - 1

const marker_bytes = 32
const payload_words = 124
pub const payload_bytes = 8 * payload_words
pub const check_bytes = 16

pub type LaneCount = Int where 1 <= it <= max_lanes
pub type Lane = Int where 0 <= it < max_lanes
pub type RowSize = Int where 0 <= it <= max_lanes * payload_bytes

// A count of bits on a lane, or of bytes in the stream. At 10 Gb/s on one lane it lasts 14 years.
pub type Counter = Int where 0 <= it <= max_counter

// Names one run of a sender. Ids have no order.
pub type StreamId = Int where 0 <= it < 1 << 32

// Which row a frame belongs to. It's the same on every lane.
pub data Row {
  stream_id: StreamId,
  time: Counter,      // How many bits each lane had sent before this row.
  position: Counter,  // How many bytes of the stream came before it.
  size: RowSize,      // How many bytes of the stream it holds.
  has_repair: Bool = false,
}

pub data Marker { lane: Lane, lane_count: LaneCount, row: Row }
  where lane < lane_count and row.size <= full_row(lane_count, row.has_repair)

// How many bytes of the stream fill a row.
pub fn full_row(lane_count: LaneCount, has_repair: Bool) -> RowSize {
  lane_count * if has_repair { payload_bytes - check_bytes } else { payload_bytes }
}

pub fn advanced(counter: Counter, step: Size) -> Counter {
  Counter.of(counter + step) else counter_is_full()
}

pub fn counter_is_full() -> never { panic("a link can't count past 2^62") }

// The checksum that a frame should have.
pub spec fn checksum_of(words: Words) -> u32 {
  opaque

  crc.crc32c_of(0, [0, 0, 0, 0] + words[4..])
}

// The frame has this marker, and passes its checksum.
pub spec fn is_sealed(words: Words, marker: Marker) -> Bool {
  words.load_le32(0) == checksum_of(words) and has_marker(words, marker)
}

pub spec fn has_marker(words: Words, marker: Marker) -> Bool {
  opaque

  mask = if marker.row.has_repair { u64.max_value() } else { 0 }
  words.load_le16(4) ^ u16.wrap(mask) == marker.row.size
    and words[6] ^ u8.wrap(mask) == marker.lane
    and words[7] ^ u8.wrap(mask) == marker.lane_count
    and words.load_le64(8) ^ mask == marker.row.time
    and words.load_le64(16) ^ mask == marker.row.position
    and words.load_le64(24) ^ mask == marker.row.stream_id
}

// These 34 bits are all set with repair on, and all clear with it off. They're too many for four
// flips to clear, and too far apart for a burst.
pub fn may_have_repair(words: Words) -> Bool {
  words[7] >> 6 != 0 or words.load_le64(24) >> 32 != 0
}

fn marker_mask(has_repair: Bool) -> u64 {
  if has_repair { u64.max_value() } else { 0 }
}

// Writes the marker, with a checksum that also covers the payload that's already there.
pub fn seal(edit words: Words, marker: Marker) {
  claim is_sealed(words, marker)
  claim words[marker_bytes..] == (old words)[marker_bytes..]

  write_fields(edit words, marker)
  words.store_le32(0, 0)
  words.store_le32(0, crc.crc32c(0, words))
}

// Returns none if the frame is damaged. It leaves zeros in place of the checksum.
pub fn unseal(edit words: Words) -> Marker? {
  claim if result is some(marker) { is_sealed(old words, marker) }
  claim every marker: Marker {
    if is_sealed(old words, marker) { result == marker }
  }

  claim words[4..] == (old words)[4..]

  checksum = words.load_le32(0)
  words.store_le32(0, 0)
  if crc.crc32c(0, words) == checksum { read_fields(words) } else { none }
}

fn write_fields(edit words: Words, marker: Marker) {
  claim read_fields(words) == marker

  mask = marker_mask(marker.row.has_repair)
  words.store_le16(4, u16(marker.row.size) ^ u16.wrap(mask))
  words[6] = u8(marker.lane) ^ u8.wrap(mask)
  words[7] = u8(marker.lane_count) ^ u8.wrap(mask)
  words.store_le64(8, u64(marker.row.time) ^ mask)
  words.store_le64(16, u64(marker.row.position) ^ mask)
  words.store_le64(24, u64(marker.row.stream_id) ^ mask)
}

fn read_fields(words: Words) -> Marker? {
  claim if result is some(marker) { has_marker(words, marker) }
  claim every marker: Marker {
    if has_marker(words, marker) { result == marker }
  }

  has_repair = may_have_repair(words)
  mask = marker_mask(has_repair)
  lane_count = try LaneCount.of(words[7] ^ u8.wrap(mask))
  lane = Int(words[6] ^ u8.wrap(mask))
  size = Int(words.load_le16(4) ^ u16.wrap(mask))
  if lane >= lane_count or size > full_row(lane_count, has_repair) { return none }
  time = try Counter.of(words.load_le64(8) ^ mask)
  position = try Counter.of(words.load_le64(16) ^ mask)
  stream_id = try StreamId.of(words.load_le64(24) ^ mask)
  Marker { lane, lane_count, row: Row { stream_id, time, position, size, has_repair } }
}

// Which lane carries a byte of a row, and where in its frame.
pub spec fn lane_of(at: Int, lane_count: LaneCount) -> Int { at / 8 % lane_count }

pub spec fn place_of(at: Int, lane_count: LaneCount) -> Int {
  32 + 8 * (at / 8 / lane_count) + at % 8
}

// The frame and the row agree on every byte that the lane carries.
pub spec fn has_share(words: Words, lane: Int, lane_count: LaneCount, row: [u8]) -> Bool {
  row.size == lane_count * payload_bytes and every at in 0..row.size {
    if lane_of(at, lane_count) == lane { words[place_of(at, lane_count)] == row[at] }
  }
}

// Copies a lane's share of a padded row into its frame.
pub fn deal(row: [u8], lane: Lane, lane_count: LaneCount, edit words: Words) {
  require lane < lane_count, row.size == lane_count * payload_bytes

  claim has_share(words, lane, lane_count, row)

  for i in 0..payload_words {
    words.store_le64(marker_bytes + 8 * i, row.load_le64(8 * (i * lane_count + lane)))
  }
}

// Copies a lane's share of a padded row out of its frame.
pub fn gather(words: Words, lane: Lane, lane_count: LaneCount, edit row: [u8]) {
  require lane < lane_count, row.size == lane_count * payload_bytes

  claim has_share(words, lane, lane_count, row)
  claim every at in 0..row.size { lane_of(at, lane_count) == lane or row[at] == (old row)[at] }

  for i in 0..payload_words {
    row.store_le64(8 * (i * lane_count + lane), words.load_le64(marker_bytes + 8 * i))
  }

  proof words_are_a_share(words, lane, lane_count, row)
}

spec fn has_words(words: Words, lane: Lane, lane_count: LaneCount, row: [u8], count: Int) -> Bool {
  require lane < lane_count, row.size == lane_count * payload_bytes, count <= payload_words

  every i in 0..count {
    words.load_le64(marker_bytes + 8 * i) == row.load_le64(8 * (i * lane_count + lane))
  }
}

proof fn words_are_a_share(words: Words, lane: Lane, lane_count: LaneCount, row: [u8]) {
  require lane < lane_count, row.size == lane_count * payload_bytes
  require has_words(words, lane, lane_count, row, payload_words)

  claim has_share(words, lane, lane_count, row)

  prove every at in 0..row.size {
    if lane_of(at, lane_count) == lane { words[place_of(at, lane_count)] == row[at] }
  } by {
    i = at / 8 / lane_count
    loads_same(words, marker_bytes + 8 * i, row, 8 * (i * lane_count + lane))
  }
}
