// The line code of one lane.
//
// A block is 66 bits: a two-bit header, and then one scrambled word. The header's bits always
// differ, which is how a receiver finds the edges. A frame is 128 blocks, and its first block has a
// header of its own. In each byte, the lowest bit is sent first.

must not panic

part proofs/blocks

import ./bits { is_set, number }
import ./scrambler { descramble, scramble }

pub const block_bits = 66
pub const frame_blocks = 128
pub const frame_bits = frame_blocks * block_bits
pub const frame_bytes = frame_bits / 8

const marker_header: u64 = 0b01
const data_header: u64 = 0b10

// Four blocks fill a whole number of bytes, so every such group has the same layout.
const group_blocks = 4
const group_bytes = group_blocks * block_bits / 8
const frame_groups = frame_blocks / group_blocks

// A window starts one block before a frame, since that block is the descrambler's state.
pub const read_bits = block_bits + frame_bits

// A search tries a frame's worth of starts, and looks at the header a block after each.
pub const search_bits = frame_bits + block_bits + 2

// Noise has one chance in 2^64 of passing for this many headers in a row.
const lock_blocks = 64

// Whole words are loaded, so a window has spare bytes at its end. What they hold doesn't matter.
pub const window_bytes = frame_bytes + 32

// The words of a frame before scrambling, each with its lowest byte first.
pub type Words = [u8; frame_blocks * 8]

// The word before a frame and then the frame's own, as they are on the wire.
pub type Scrambled = [u8; 8 + frame_blocks * 8]

// Where a window starts within its first byte.
pub type Shift = Int where 0 <= it < 8

pub type HeaderCount = Int where 0 <= it <= frame_blocks

// The header and the scrambled word of a block, in a frame that starts at bit `start`.
pub spec fn header(signal: [u8], start: Int, block: Int) -> u64 {
  number(signal, start + 66 * block, 2)
}

pub spec fn scrambled_word(signal: [u8], start: Int, block: Int) -> u64 {
  number(signal, start + 66 * block + 2, 64)
}

// Its bits are 1 and then 0 in a frame's first block, and 0 and then 1 in the rest.
pub spec fn has_right_header(signal: [u8], start: Int, block: Int) -> Bool {
  header(signal, start, block) == if block == 0 { 1 } else { 2 }
}

// The signal has a frame of these words at bit `start`, if the word before it was `previous`.
pub spec fn has_frame(signal: [u8], start: Int, previous: u64, words: Words) -> Bool {
  every block in 0..frame_blocks {
    before = if block == 0 { previous } else { scrambled_word(signal, start, block - 1) }
    has_right_header(signal, start, block)
      and descramble(scrambled_word(signal, start, block), before) == words.load_le64(8 * block)
  }
}

// The frame at bit `start` descrambles to these words, whatever its headers are.
pub spec fn descrambles_to(signal: [u8], start: Int, words: Words) -> Bool {
  every block in 0..frame_blocks {
    words.load_le64(8 * block)
      == descramble(scrambled_word(signal, start, block), scrambled_word(signal, start, block - 1))
  }
}

pub spec fn wrong_headers(signal: [u8], start: Int) -> Int {
  range_list(0, frame_blocks).count(block => not has_right_header(signal, start, block))
}

// Scrambles a frame onto a line. `previous` is the last word that was put on that line.
pub fn write_frame(words: Words, edit previous: u64, edit line: List<u8>) {
  spec start = 8 * (old line).size
  claim line.size == (old line).size + frame_bytes and line[..(old line).size] == old line
  claim has_frame(line, start, old previous, words)
  claim previous == scrambled_word(line, start, frame_blocks - 1)

  var packed = [u8(0); frame_bytes], state = previous
  for group in 0..frame_groups {
    invariant state == state_after(words, previous, group * group_blocks)
    invariant is_packed(packed, words, previous, group * group_blocks, group)

    var carry = u64(0)
    for k in 0..group_blocks {
      invariant state == state_after(words, previous, group * group_blocks + k)
      invariant carry == if k == 0 { 0 } else { state >> (64 - 2 * k) }
      invariant is_packed(packed, words, previous, group * group_blocks + k, group)

      block = group * group_blocks + k
      state = scramble(words.load_le64(8 * block), state)
      stored = carry | (header_of(block) << (2 * k)) | (state <<% (2 * k + 2))
      packed.store_le64(group * group_bytes + 8 * k, stored)
      carry = state >> (62 - 2 * k)
    }

    packed[group * group_bytes + 32] = u8(carry)
  }

  previous = state
  line.extend(packed)
  prove every block in 0..frame_blocks {
    has_right_header(line, start, block)
      and scrambled_word(line, start, block) == state_after(words, old previous, block + 1)
  } by {
    packed_block(line, (old line).size, packed, words, old previous, block)
  }
}

// Reads the frame that follows the window's first block, both as it is and descrambled. Returns how
// many of its headers are wrong.
pub simd fn read_frame(
  window: [u8],
  shift: Shift,
  edit scrambled: Scrambled,
  edit words: Words,
) -> HeaderCount {
  require window.size == window_bytes

  spec start = shift + block_bits
  claim descrambles_to(window, start, words) and is_descrambled(scrambled, words)
  claim result == wrong_headers(window, start)

  var differences = [u64(0); group_blocks]
  var expected = [marker_header, data_header, data_header, data_header]
  scrambled.store_le64(0, word_at(window, shift + 2))
  for group in 0..frame_groups {
    at = 8 + group * group_bytes
    for k in 0..group_blocks {
      invariant every block in 0..1 + group * group_blocks + k {
        scrambled.load_le64(8 * block) == scrambled_word(window, start, block - 1)
      }

      invariant every j in 0..group_blocks {
        expected[j] == if j < k { data_header } else { header_of(group * group_blocks + j) }
      }

      invariant every block in 0..group * group_blocks + k {
        has_right_header(window, start, block) or differences[block % group_blocks] != 0
      }

      // A group starts 2 bits into a word, and each block starts 2 bits later than the one before.
      offset = shift + 2 + 2 * k
      low = window.load_le64(at + 8 * k)
      high = window.load_le64(at + 8 * k + 8)
      proof block_in_words(window, at + 8 * k, offset)
      word = (low >> (offset + 2)) | (high <<% (62 - offset))
      scrambled.store_le64(8 * (1 + group * group_blocks + k), word)
      differences[k] |= ((low >> offset) & 3) ^ expected[k]
      expected[k] = data_header
    }
  }

  descramble_frame(scrambled, edit words)
  if differences.all(bits => bits == 0) { 0 } else { count_wrong_headers(window, shift) }
}

pub spec fn is_descrambled(scrambled: Scrambled, words: Words) -> Bool {
  every block in 0..frame_blocks { words.load_le64(8 * block) == plain_word(scrambled, block) }
}

pub inline fn descramble_frame(scrambled: Scrambled, edit words: Words) {
  claim is_descrambled(scrambled, words)

  for block in 0..frame_blocks {
    invariant every done in 0..block { words.load_le64(8 * done) == plain_word(scrambled, done) }

    words.store_le64(8 * block, plain_word(scrambled, block))
  }
}

pub inline fn plain_word(scrambled: Scrambled, block: Size) -> u64 {
  require block < frame_blocks

  descramble(scrambled.load_le64(8 * (block + 1)), scrambled.load_le64(8 * block))
}

fn count_wrong_headers(window: [u8], shift: Shift) -> HeaderCount {
  require window.size == window_bytes

  claim result == wrong_headers(window, shift + block_bits)

  var wrong = 0
  for block in 0..frame_blocks {
    if header_at(window, shift + (block + 1) * block_bits) != header_of(block) { wrong += 1 }
  }

  wrong
}

// Each of `count` blocks from bit `start` on begins with two bits that differ.
pub spec fn has_valid_headers(signal: [u8], start: Int, count: Int) -> Bool {
  every block in 0..count {
    bits.bit(signal, start + 66 * block) != bits.bit(signal, start + 66 * block + 1)
  }
}

// Of the 66 places for an edge, just this one has 64 valid headers in a row. The numbers are from
// NOTES.md, so that a change to `lock_blocks` shows.
pub spec fn is_only_edge(signal: [u8], start: Int, edge: Int) -> Bool {
  0 <= edge < 66 and every place in 0..66 {
    has_valid_headers(signal, start + place, 64) == (place == edge)
  }
}

// Looks for a frame in the window. Returns how many bits to skip before `read_frame` can read it.
pub fn find_frame(window: [u8], shift: Shift) -> Size? {
  require window.size == window_bytes

  claim if result is some(skip) { skip < frame_bits }

  // It finds the first marker on the only edge, and nothing else.
  claim if result is some(skip) {
    is_only_edge(window, shift, skip % block_bits)
      and has_right_header(window, shift + skip + block_bits, 0)
  }

  claim every skip in 0..frame_bits {
    if is_only_edge(window, shift, skip % block_bits)
        and has_right_header(window, shift + skip + block_bits, 0) {
      result is some(found) and found <= skip
    }
  }

  edge = try find_edge(window, shift)
  for block in 0..frame_blocks {
    skip = edge + block * block_bits
    if header_at(window, shift + skip + block_bits) == marker_header { return skip }
  }

  none
}

// Tries all 66 places for a block's edge at once, with a bit for each.
//
// Data can be crafted to look like headers once it's scrambled, but it can't spoil the real ones.
// So an edge only counts if it's the only one left.
fn find_edge(window: [u8], shift: Shift) -> Size? {
  require window.size == window_bytes

  claim if result is some(edge) { edge < block_bits }
  claim every edge in 0..block_bits { (result == edge) == is_only_edge(window, shift, edge) }

  var first_64 = u64.max_value(), last_2 = u64(0b11)
  for block in 0..lock_blocks {
    // A place keeps its bit for as long as its headers have been valid.
    invariant marks_edges(window, shift, block, first_64, last_2)

    bit = shift + block * block_bits
    proof narrows_edges(window, shift, block, first_64, last_2)
    first_64 &= word_at(window, bit) ^ word_at(window, bit + 1)
    last_2 &= header_at(window, bit + 64) ^ header_at(window, bit + 65)
    proof no_edge_is_left(window, shift, block + 1, first_64, last_2)
    if first_64 | last_2 == 0 { return none }
  }

  proof one_edge_is_left(window, shift, first_64, last_2)
  if last_2 == 0 and first_64.is_power_of_two() { return first_64.trailing_zeros() }
  if first_64 == 0 and last_2 == 0b01 { return 64 }
  if first_64 == 0 and last_2 == 0b10 { return 65 }
  none
}

inline fn header_of(block: Int) -> u64 {
  if block == 0 { marker_header } else { data_header }
}

inline fn word_at(window: [u8], bit: Size) -> u64 {
  require bit / 8 + 16 <= window.size

  claim result == number(window, bit, 64)

  proof word_in_words(window, bit / 8, bit % 8)
  low = window.load_le64(bit / 8)
  high = window.load_le64(bit / 8 + 8)

  // This shifts in two steps, since a single shift can't be by 64.
  (low >> (bit % 8)) | ((high <<% 1) <<% (63 - bit % 8))
}

inline fn header_at(window: [u8], bit: Size) -> u64 {
  require bit / 8 + 2 <= window.size

  claim result == number(window, bit, 2)

  proof bits.loaded_pair(window, bit)
  u64(window.load_le16(bit / 8) >> (bit % 8)) & 3
}
