import random

const sample = Marker {
  lane: 2,
  lane_count: 3,
  row: Row { stream_id: 0xf1f2_f3f4, time: 0x2100, position: 7, size: 0x0ba0 },
}

fn sealed(marker: Marker) -> Words {
  var rng = random.new(1), words: Words = [0; 1024]
  words.copy_from(rng.bytes(1024))
  seal(edit words, marker)
  words
}

test "the marker's layout, worked by hand" {
  words = sealed(sample)
  expect words[4..8] == [0xa0, 0x0b, 2, 3]
  expect words[8..24] == [0, 0x21, 0, 0, 0, 0, 0, 0, 7, 0, 0, 0, 0, 0, 0, 0]
  expect words[24..32] == [0xf4, 0xf3, 0xf2, 0xf1, 0, 0, 0, 0]
}

test "unsealing returns the marker" (marker: Marker) {
  var words = sealed(marker)
  expect unseal(edit words) == marker
}

test "any flipped bit is noticed" {
  intact = sealed(sample)
  for bit in 0..8192 {
    var words = copy intact
    words[bit / 8] ^= u8(1) << (bit % 8)
    expect unseal(edit words) is none
  }
}

test "a frame of zeros or of ones is refused" {
  var words: Words = [each(u8(0), 0xff); 1024]
  expect unseal(edit words) is none
}

test "an impossible marker is refused even with the right checksum" {
  (at, byte) = each((4, 0xa1), (6, 3), (7, 0), (7, 33), (15, 0x40), (23, 0x40), (28, 1))
  var words = sealed(sample)
  words[at] = u8(byte)
  words.store_le32(0, 0)
  words.store_le32(0, crc.crc32c(0, words))
  expect unseal(edit words) is none
}

test "with repair on, a row can't reach into the checks" {
  var words =
    sealed(Marker { ..sample, row: Row { ..sample.row, size: 3 * 976, has_repair: true } })
  expect read_fields(words)?.row.size == 3 * 976
  words[4] ^= 1
  expect read_fields(words) is none
}

test "words are dealt to each lane in turn, and gathered back" (lane_count: LaneCount) {
  var rng = random.new(lane_count), words: Words = [0; 1024]
  row = rng.bytes(lane_count * 992)
  var gathered = List.filled(row.size, u8(0))
  for lane in 0..lane_count {
    deal(row, lane, lane_count, edit words)
    expect words[32..40] == row[8 * lane..][..8]
    expect words[40..48] == row[8 * (lane_count + lane)..][..8]
    gather(words, lane, lane_count, edit gathered)
  }

  expect gathered == row
}
