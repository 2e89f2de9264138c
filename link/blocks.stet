// The line code of one lane.
//
// A block is 66 bits: a two-bit header, and then one scrambled word. The header's bits always
// differ, which is how a receiver finds the edges. A frame is 128 blocks, and its first block has a
// header of its own. In each byte, the lowest bit is sent first.

must not panic

part proofs/blocks

import ./bits { is_set, number }
import ./scrambler { descramble, scramble }

pub const block_bits = 66
pub const frame_blocks = 128
pub const frame_bits = frame_blocks * block_bits
pub const frame_bytes = frame_bits / 8

const marker_header: u64 = 0b01
const data_header: u64 = 0b10

// Four blocks fill a whole number of bytes, so every such group has the same layout.
const group_blocks = 4
const group_bytes = group_blocks * block_bits / 8
const frame_groups = frame_blocks / group_blocks

// A window starts one block before a frame, since that block is the descrambler's state.
pub const read_bits = block_bits + frame_bits

// A search tries a frame's worth of starts, and looks at the header a block after each.
pub const search_bits = frame_bits + block_bits + 2

// Noise has one chance in 2^64 of passing for this many headers in a row.
const lock_blocks = 64

// Whole words are loaded, so a window has spare bytes at its end. What they hold doesn't matter.
pub const window_bytes = frame_bytes + 32

// The words of a frame before scrambling, each with its lowest byte first.
pub type Words = [u8; frame_blocks * 8]

// The word before a frame and then the frame's own, as they are on the wire.
pub type Scrambled = [u8; 8 + frame_blocks * 8]

// Where a window starts within its first byte.
pub type Shift = Int where 0 <= it < 8

pub type HeaderCount = Int where 0 <= it <= frame_blocks

// The header and the scrambled word of a block, in a frame that starts at bit `start`.
pub spec fn header(signal: [u8], start: Int, block: Int) -> u64 {
  number(signal, start + 66 * block, 2)
}

pub spec fn scrambled_word(signal: [u8], start: Int, block: Int) -> u64 {
  number(signal, start + 66 * block + 2, 64)
}

// Its bits are 1 and then 0 in a frame's first block, and 0 and then 1 in the rest.
pub spec fn has_right_header(signal: [u8], start: Int, block: Int) -> Bool {
  header(signal, start, block) == if block == 0 { 1 } else { 2 }
}

// The signal has a frame of these words at bit `start`, if the word before it was `previous`.
pub spec fn has_frame(signal: [u8], start: Int, previous: u64, words: Words) -> Bool {
  every block in 0..frame_blocks {
    before = if block == 0 { previous } else { scrambled_word(signal, start, block - 1) }
    has_right_header(signal, start, block)
      and descramble(scrambled_word(signal, start, block), before) == words.load_le64(8 * block)
  }
}

// The frame at bit `start` descrambles to these words, whatever its headers are.
pub spec fn descrambles_to(signal: [u8], start: Int, words: Words) -> Bool {
  every block in 0..frame_blocks {
    words.load_le64(8 * block)
      == descramble(scrambled_word(signal, start, block), scrambled_word(signal, start, block - 1))
  }
}

pub spec fn wrong_headers(signal: [u8], start: Int) -> Int {
  range_list(0, frame_blocks).count(block => not has_right_header(signal, start, block))
}

// Scrambles a frame onto a line. `previous` is the last word that was put on that line.
pub fn write_frame(words: Words, edit previous: u64, edit line: List<u8>) {
  spec start = 8 * (old line).size
  claim line.size == (old line).size + frame_bytes and line[..(old line).size] == old line
  claim has_frame(line, start, old previous, words)
  claim previous == scrambled_word(line, start, frame_blocks - 1)

  var packed = [u8(0); frame_bytes], state = previous
  for group in 0..frame_groups {
    invariant state == state_after(words, previous, group * group_blocks)
    invariant is_packed(packed, words, previous, group * group_blocks, group)

    var carry = u64(0)
    for k in 0..group_blocks {
      invariant state == state_after(words, previous, group * group_blocks + k)
      invariant carry == if k == 0 { 0 } else { state >> (64 - 2 * k) }
      invariant is_packed(packed, words, previous, group * group_blocks + k, group)

      block = group * group_blocks + k
      state = scramble(words.load_le64(8 * block), state)
      stored = carry | (header_of(block) << (2 * k)) | (state <<% (2 * k + 2))
      packed.store_le64(group * group_bytes + 8 * k, stored)
      carry = state >> (62 - 2 * k)
    }

    packed[group * group_bytes + 32] = u8(carry)
  }

  previous = state
  line.extend(packed)
  prove every block in 0..frame_blocks {
    has_right_header(line, start, block)
      and scrambled_word(line, start, block) == state_after(words, old previous, block + 1)
  } by {
    packed_block(line, (old line).size, packed, words, old previous, block)
  }
}

// Reads the frame that follows the window's first block, both as it is and descrambled. Returns how
// many of its headers are wrong.
pub simd fn read_frame(
  window: [u8],
  shift: Shift,
  edit scrambled: Scrambled,
  edit words: Words,
) -> HeaderCount {
  require window.size == window_bytes

  spec start = shift + block_bits
  claim descrambles_to(window, start, words) and is_descrambled(scrambled, words)
  claim result == wrong_headers(window, start)

  var differences = [u64(0); group_blocks]
  var expected = [marker_header, data_header, data_header, data_header]
  scrambled.store_le64(0, word_at(window, shift + 2))
  for group in 0..frame_groups {
    at = 8 + group * group_bytes
    for k in 0..group_blocks {
      invariant every block in 0..1 + group * group_blocks + k {
        scrambled.load_le64(8 * block) == scrambled_word(window, start, block - 1)
      }

      invariant every j in 0..group_blocks {
        expected[j] == if j < k { data_header } else { header_of(group * group_blocks + j) }
      }

      invariant every block in 0..group * group_blocks + k {
        has_right_header(window, start, block) or differences[block % group_blocks] != 0
      }

      // A group starts 2 bits into a word, and each block starts 2 bits later than the one before.
      offset = shift + 2 + 2 * k
      low = window.load_le64(at + 8 * k)
      high = window.load_le64(at + 8 * k + 8)
      proof block_in_words(window, at + 8 * k, offset)
      word = (low >> (offset + 2)) | (high <<% (62 - offset))
      scrambled.store_le64(8 * (1 + group * group_blocks + k), word)
      differences[k] |= ((low >> offset) & 3) ^ expected[k]
      expected[k] = data_header
    }
  }

  descramble_frame(scrambled, edit words)
  if differences.all(bits => bits == 0) { 0 } else { count_wrong_headers(window, shift) }
}

pub spec fn is_descrambled(scrambled: Scrambled, words: Words) -> Bool {
  every block in 0..frame_blocks { words.load_le64(8 * block) == plain_word(scrambled, block) }
}

pub inline fn descramble_frame(scrambled: Scrambled, edit words: Words) {
  claim is_descrambled(scrambled, words)

  for block in 0..frame_blocks {
    invariant every done in 0..block { words.load_le64(8 * done) == plain_word(scrambled, done) }

    words.store_le64(8 * block, plain_word(scrambled, block))
  }
}

pub inline fn plain_word(scrambled: Scrambled, block: Size) -> u64 {
  require block < frame_blocks

  descramble(scrambled.load_le64(8 * (block + 1)), scrambled.load_le64(8 * block))
}

fn count_wrong_headers(window: [u8], shift: Shift) -> HeaderCount {
  require window.size == window_bytes

  claim result == wrong_headers(window, shift + block_bits)

  var wrong = 0
  for block in 0..frame_blocks {
    if header_at(window, shift + (block + 1) * block_bits) != header_of(block) { wrong += 1 }
  }

  wrong
}

// A block, counted from bit `start`, begins with two bits that differ.
pub spec fn has_valid_header(signal: [u8], start: Int, block: Int) -> Bool {
  bits.bit(signal, start + 66 * block) != bits.bit(signal, start + 66 * block + 1)
}

// So do all of the first `count` blocks, or if `spares_one`, all but at most one.
pub spec fn has_valid_headers(signal: [u8], start: Int, count: Int, spares_one: Bool) -> Bool {
  every block in 0..count {
    has_valid_header(signal, start, block)
      or (spares_one and every earlier in 0..block { has_valid_header(signal, start, earlier) })
  }
}

// Of the 66 places for an edge, just this one has 64 such headers in a row. The numbers are from
// README.md, so that a change to `lock_blocks` shows.
pub spec fn is_only_edge(signal: [u8], start: Int, edge: Int, spares_one: Bool) -> Bool {
  0 <= edge < 66 and every place in 0..66 {
    has_valid_headers(signal, start + place, 64, spares_one) == (place == edge)
  }
}

pub spec fn is_best_edge(signal: [u8], start: Int, edge: Int) -> Bool {
  is_only_edge(signal, start, edge, false) or is_only_edge(signal, start, edge, true)
}

// Of a frame's worth of blocks from bit `start`, this one has a marker's header, or is the only one
// that lacks a data block's.
pub spec fn may_be_marker(signal: [u8], start: Int, block: Int) -> Bool {
  header(signal, start, block) == 1
    or every other in 0..frame_blocks { (header(signal, start, other) != 2) == (other == block) }
}

// Looks for a frame in the window. Returns how many bits to skip before `read_frame` can read it.
//
// It allows for one flipped bit, since the next search would meet one that's in every frame again.
pub fn find_frame(window: [u8], shift: Shift) -> Size? {
  require window.size == window_bytes

  claim if result is some(skip) { skip < frame_bits }

  // It finds the first marker on the best edge, and nothing else.
  claim if result is some(skip) {
    is_best_edge(window, shift, skip % block_bits)
      and may_be_marker(window, shift + skip % block_bits + block_bits, skip / block_bits)
  }

  claim every edge in 0..block_bits {
    every block in 0..frame_blocks {
      if is_best_edge(window, shift, edge)
          and may_be_marker(window, shift + edge + block_bits, block) {
        result is some(found) and found <= edge + block * block_bits
      }
    }
  }

  edge = try find_edge(window, shift)
  block = try find_marker(window, shift + edge + block_bits)
  edge + block * block_bits
}

fn find_marker(window: [u8], start: Size) -> Size? {
  require window.size == window_bytes, start < 8 + 2 * block_bits

  claim if result is some(found) { found < frame_blocks and may_be_marker(window, start, found) }
  claim every block in 0..frame_blocks {
    if may_be_marker(window, start, block) { result is some(found) and found <= block }
  }

  var first_invalid: Size? = none, last_invalid: Size? = none
  for block in 0..frame_blocks {
    invariant if first_invalid is some(first) and last_invalid is some(last) {
      first <= last < block
        and header(window, start, first) != 2
        and header(window, start, last) != 2
        and every done in 0..block { first <= done <= last or header(window, start, done) == 2 }
    } else {
      first_invalid is none and every done in 0..block { header(window, start, done) == 2 }
    }

    found = header_at(window, start + block * block_bits)
    if found == marker_header { return block }
    if found != data_header {
      first_invalid = first_invalid else block
      last_invalid = block
    }
  }

  if first_invalid == last_invalid { first_invalid } else { none }
}

// A bit for each of the 66 places where a block's edge could be.
data Places { first_64: u64 = u64.max_value(), last_2: u64 = 0b11 }

inline fn Places.both(self, other: Places) -> Places {
  Places { first_64: @first_64 & other.first_64, last_2: @last_2 & other.last_2 }
}

inline fn Places.either(self, other: Places) -> Places {
  Places { first_64: @first_64 | other.first_64, last_2: @last_2 | other.last_2 }
}

fn Places.only_one(self) -> Size? {
  claim if result is some(edge) { edge < 66 }
  claim every edge in 0..66 { (result == edge) == is_only_mark(@first_64, @last_2, edge) }

  if @last_2 == 0 and @first_64.is_power_of_two() { return @first_64.trailing_zeros() }
  if @first_64 == 0 and @last_2 == 0b01 { return 64 }
  if @first_64 == 0 and @last_2 == 0b10 { return 65 }
  none
}

// Tries all 66 places for a block's edge at once.
//
// Data can be crafted to look like headers once it's scrambled, but it can't spoil the real ones.
// So an edge only counts if it's the only one left.
fn find_edge(window: [u8], shift: Shift) -> Size? {
  require window.size == window_bytes

  claim if result is some(edge) { edge < block_bits }
  claim every edge in 0..block_bits { (result == edge) == is_best_edge(window, shift, edge) }

  var perfect = Places {}, nearly = Places {}
  for block in 0..lock_blocks {
    // A place stays in one set until its first invalid header, and in the other until its second.
    invariant marks_edges(window, shift, block, perfect, false)
      and marks_edges(window, shift, block, nearly, true)

    bit = shift + block * block_bits
    valid = Places {
      first_64: word_at(window, bit) ^ word_at(window, bit + 1),
      last_2: header_at(window, bit + 64) ^ header_at(window, bit + 65),
    }

    proof marks_valid_headers(window, shift, block, valid)
    proof narrows_edges(window, shift, block, perfect, nearly, valid)
    nearly = nearly.both(valid).either(perfect)
    perfect = perfect.both(valid)
    proof no_edge_is_left(window, shift, block + 1, nearly)
    if nearly.first_64 | nearly.last_2 == 0 { return none }
  }

  proof one_edge_is_left(window, shift, perfect, false)
  proof one_edge_is_left(window, shift, nearly, true)
  proof one_edge_is_best(window, shift)
  edge = try (perfect.only_one() else nearly.only_one())
  prove is_best_edge(window, shift, edge)
  edge
}

inline fn header_of(block: Int) -> u64 {
  if block == 0 { marker_header } else { data_header }
}

inline fn word_at(window: [u8], bit: Size) -> u64 {
  require bit / 8 + 16 <= window.size

  claim result == number(window, bit, 64)

  proof word_in_words(window, bit / 8, bit % 8)
  low = window.load_le64(bit / 8)
  high = window.load_le64(bit / 8 + 8)

  // This shifts in two steps, since a single shift can't be by 64.
  (low >> (bit % 8)) | ((high <<% 1) <<% (63 - bit % 8))
}

inline fn header_at(window: [u8], bit: Size) -> u64 {
  require bit / 8 + 2 <= window.size

  claim result == number(window, bit, 2)

  proof bits.loaded_pair(window, bit)
  u64(window.load_le16(bit / 8) >> (bit % 8)) & 3
}
