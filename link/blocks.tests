import random
import ./plain

fn random_words(seed: u32) -> Words {
  var rng = random.new(seed), words: Words = [0; 1024]
  words.copy_from(rng.bytes(1024))
  words
}

// The bits of a window: `shift` spare ones, a block that holds `previous`, a frame, and more
// spares.
fn window_bits(words: Words, previous: u64, shift: Shift) -> List<u8> {
  var bits = List.filled(shift + 2, u8(1))
  bits.extend(plain.bits_of(previous.le_bytes()))
  bits.extend(plain.line_bits(words, previous))
  bits.grow_to(8 * window_bytes, 1)
  bits
}

test "writing matches the plain version" (seed: u32, previous: u64) {
  var line = List<u8>(), state = previous
  write_frame(random_words(seed), edit state, edit line)
  write_frame(random_words(seed ^ 1), edit state, edit line)
  frames = concat([random_words(seed)[..], random_words(seed ^ 1)[..]])
  expect line == plain.bytes_of(plain.line_bits(frames, previous))
}

test "reading undoes the plain version" (seed: u32, previous: u64, shift: Shift) {
  window = plain.bytes_of(window_bits(random_words(seed), previous, shift))
  var words: Words = [0; 1024], scrambled: Scrambled = [0; 1032]
  expect read_frame(window, shift, edit scrambled, edit words) == 0
  expect words == random_words(seed)
}

test "each wrong header counts once, and harms no word" {
  shift = each(0..8)
  flips = each([1, 0], [0, 1], [1, 1])
  var bits = window_bits(random_words(1), 7, shift)
  var words: Words = [0; 1024]
  var scrambled: Scrambled = [0; 1032]
  for block in 1..=128 {
    for i, flip in flips { bits[shift + 66 * block + i] ^= u8(flip) }
    expect read_frame(plain.bytes_of(bits), shift, edit scrambled, edit words) == block
    expect words == random_words(1)
  }
}

fn three_frames(seed: u32) -> List<u8> {
  var rng = random.new(seed)
  plain.line_bits(rng.bytes(3 * 1024), 1)
}

test "a frame is found from every bit of the one before" {
  line = plain.bytes_of(three_frames(1))
  for start in 0..8448 {
    window = line[start / 8..start / 8 + window_bytes]
    expect find_frame(window, start % 8) == (8448 - 66 - start).floor_mod(8448)
  }
}

test "a search looks at no more bits than it says" {
  var bits = three_frames(2)[8448 - 65..][..search_bits].list()
  bits.grow_to(8 * window_bytes, each(u8(0), 1))
  expect find_frame(plain.bytes_of(bits), 0) == 8447
}

test "nothing is found in noise" (seed: u32, shift: Shift) {
  var rng = random.new(seed)
  expect find_frame(rng.bytes(window_bytes), shift) is none
}

test "nothing is found on a dark, stuck or alternating line" {
  window = List.filled(window_bytes, each(u8(0), 0xff, 0x55, 0x33))
  expect find_frame(window, each(0..8)) is none
}

test "data that imitates headers isn't taken for an edge" {
  var bits = three_frames(3)
  fake_edge = each(2..65)
  for start in fake_edge..bits.size - 1 by 66 {
    bits[start] = 1
    bits[start + 1] = 0
  }

  expect find_frame(plain.bytes_of(bits)[..window_bytes], each(0, 1, 2)) is none
}

test "a lock takes 63 valid headers of the first 64, and no more" {
  edge = each(0, 1, 63, 64, 65)
  var bits = three_frames(4)[2 * 66 - edge..][..8 * window_bytes].list()
  other = each(0, 63)
  bits[edge + 66 * other] ^= 1
  expect find_frame(plain.bytes_of(bits), 0) == edge + 125 * 66
  for block in 0..=64 {
    if block == other { continue }
    bits[edge + 66 * block] ^= 1
    expect find_frame(plain.bytes_of(bits), 0) == if block < 64 { none } else { edge + 125 * 66 }
    bits[edge + 66 * block] ^= 1
  }
}

test "a marker with a flipped header is found, if all the other headers are right" {
  var bits = three_frames(4)[2 * 66..][..8 * window_bytes].list()
  bits[126 * 66 + each(0, 1)] ^= 1
  expect find_frame(plain.bytes_of(bits), 0) == 125 * 66

  bits[each(1, 64, 128) * 66] ^= 1
  expect find_frame(plain.bytes_of(bits), 0) is none
}

test "imitated headers only put off a lock if they last for all 64 blocks" {
  fake_edge = each(2, 62, 64)
  (imitated, found) = each((63, true), (64, false))
  var bits = three_frames(5)[..8 * window_bytes].list()
  for block in 0..=imitated {
    bits[fake_edge + 66 * block] = 1
    bits[fake_edge + 66 * block + 1] = if block < imitated { 0 } else { 1 }
  }

  expect find_frame(plain.bytes_of(bits), 0) == if found { 127 * 66 } else { none }
}
