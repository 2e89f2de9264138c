// Why the words that blocks.stet loads and stores are the bits that its claims name.

part of blocks

proof fn block_in_words(window: [u8], byte: Int, offset: Int) {
  require 0 <= byte, byte + 16 <= window.size, 0 <= offset < 62

  spec low = window.load_le64(byte)
  spec high = window.load_le64(byte + 8)
  claim (low >> offset) & 3 == number(window, 8 * byte + offset, 2)
  claim (low >> (offset + 2)) | (high <<% (62 - offset))
    == number(window, 8 * byte + offset + 2, 64)

  bits.loaded(window, byte)
  bits.joined(window, 8 * byte, offset + 2)
  bits.within(window, 8 * byte, offset, 2)
}

proof fn word_in_words(window: [u8], byte: Int, skip: Int) {
  require 0 <= byte, byte + 16 <= window.size, 0 <= skip < 8

  spec low = window.load_le64(byte)
  spec high = window.load_le64(byte + 8)
  claim (low >> skip) | ((high <<% 1) <<% (63 - skip)) == number(window, 8 * byte + skip, 64)

  bits.loaded(window, byte)
  bits.loaded(window, byte + 8)
  if skip > 0 { bits.joined(window, 8 * byte, skip) }
}

// The scrambler's state after some of a frame's blocks, which is also the last of their words.
spec fn state_after(words: Words, previous: u64, blocks: Int) -> u64 {
  require 0 <= blocks <= frame_blocks

  if blocks == 0 { return previous }
  scramble(words.load_le64(8 * (blocks - 1)), state_after(words, previous, blocks - 1))
}

// The word that's stored for the `k`th block of a group.
spec fn stored_word(before: u64, header: u64, word: u64, k: Int) -> u64 {
  require 0 <= k < group_blocks

  (if k == 0 { 0 } else { before >> (64 - 2 * k) }) | (header <<% (2 * k)) | (word <<% (2 * k + 2))
}

// The first few blocks have their words stored, and the first few groups have their last bytes.
spec fn is_packed(packed: [u8], words: Words, previous: u64, blocks: Int, groups: Int) -> Bool {
  require packed.size == frame_bytes, blocks <= frame_blocks, groups <= frame_groups

  (every block in 0..blocks {
    packed.load_le64(8 * block + block / 4) == stored_word(
      state_after(words, previous, block),
      header_of(block),
      state_after(words, previous, block + 1),
      block % 4,
    )
  })
    and every group in 0..groups {
      packed[33 * group + 32] == u8.wrap(state_after(words, previous, 4 * group + 4) >> 56)
    }
}

proof fn unstored(before: u64, header: u64, word: u64, next_header: u64, next: u64, k: Int) {
  require 0 <= k < group_blocks, header < 4

  spec low = stored_word(before, header, word, k)
  spec high = u8.wrap(if k < 3 { stored_word(word, next_header, next, k + 1) } else { word >> 56 })
  claim (low >> (2 * k)) & 3 == header by bits
  claim (low >> (2 * k + 2)) | (u64(high) <<% (62 - 2 * k)) == word by bits
}

// What was stored for a block is that block's bits on the line.
proof fn packed_block(line: [u8], at: Int, packed: [u8], words: Words, previous: u64, block: Int) {
  require 0 <= at, line.size == at + frame_bytes, line[at..] == packed, 0 <= block < frame_blocks
  require is_packed(packed, words, previous, frame_blocks, frame_groups)

  claim has_right_header(line, 8 * at, block)
  claim scrambled_word(line, 8 * at, block) == state_after(words, previous, block + 1)

  (byte, k) = (8 * block + block / 4, block % 4)
  before = state_after(words, previous, block)
  word = state_after(words, previous, block + 1)
  next = state_after(words, previous, min(block + 2, frame_blocks))

  // A block ends in the next block's word, or else in its group's last byte.
  if k < 3 {
    prove packed.load_le64(8 * (block + 1) + (block + 1) / 4)
      == stored_word(word, data_header, next, k + 1)
  } else {
    prove packed[33 * (block / 4) + 32] == u8.wrap(word >> 56)
  }

  stored_block(line, at + byte, before, header_of(block), word, next, k)
}

proof fn stored_block(
  line: [u8],
  byte: Int,
  before: u64,
  header: u64,
  word: u64,
  next: u64,
  k: Int,
) {
  require 0 <= byte, byte + 9 <= line.size, 0 <= k < group_blocks, header < 4
  require line.load_le64(byte) == stored_word(before, header, word, k)
  require line[byte + 8]
    == u8.wrap(if k < 3 { stored_word(word, data_header, next, k + 1) } else { word >> 56 })

  claim number(line, 8 * byte + 2 * k, 2) == header
  claim number(line, 8 * byte + 2 * k + 2, 64) == word

  unstored(before, header, word, data_header, next, k)
  bits.loaded(line, byte)
  bits.within(line, 8 * byte, 2 * k, 2)
  bits.spilled(line, byte, 2 * k + 2)
}

// What's read from a window depends on nothing but the frame's bits and the block before it.
pub proof fn reads_alike(line: [u8], start: Int, window: [u8], shift: Shift, read: Words) {
  require bits.same_bits(window, shift, line, start - block_bits, read_bits)
  require descrambles_to(window, shift + block_bits, read)

  claim descrambles_to(line, start, read)
  claim wrong_headers(window, shift + block_bits) == wrong_headers(line, start)
  claim every words: Words {
    if descrambles_to(line, start, words) { words == read }
  } by {
    if descrambles_to(line, start, words) { same_words(words, read) }
  }

  prove every block in -1..frame_blocks {
    header(window, shift + block_bits, block) == header(line, start, block)
      and scrambled_word(window, shift + block_bits, block) == scrambled_word(line, start, block)
  } by {
    bits.same_number(window, shift + 66 * (block + 1) + 2, line, start + 66 * block + 2, 64)
  }
}

proof fn same_words(a: Words, b: Words) {
  require every block in 0..frame_blocks { a.load_le64(8 * block) == b.load_le64(8 * block) }

  claim a == b

  prove every i in 0..1024 { a[i] == b[i] } by { loads_same(a, 8 * (i / 8), b, 8 * (i / 8)) }
}

spec fn is_marked(first_64: u64, last_2: u64, place: Int) -> Bool {
  if place < 64 { is_set(first_64, place) } else { is_set(last_2, place - 64) }
}

spec fn Places.has(self, place: Int) -> Bool { is_marked(@first_64, @last_2, place) }

// These are the places whose first `count` headers are valid.
spec fn marks_edges(
  window: [u8],
  shift: Shift,
  count: Int,
  places: Places,
  spares_one: Bool,
) -> Bool {
  places.last_2 < 4 and every place in 0..66 {
    places.has(place) == has_valid_headers(window, shift + place, count, spares_one)
  }
}

proof fn marks_valid_headers(window: [u8], shift: Shift, block: Size, valid: Places) {
  require valid.first_64
    == number(window, shift + 66 * block, 64) ^ number(window, shift + 66 * block + 1, 64)
  require valid.last_2
    == number(window, shift + 66 * block + 64, 2) ^ number(window, shift + 66 * block + 65, 2)

  claim every place in 0..66 {
    valid.has(place) == has_valid_header(window, shift + place, block)
  }
}

proof fn narrows_edges(
  window: [u8],
  shift: Shift,
  count: Size,
  perfect: Places,
  nearly: Places,
  valid: Places,
) {
  require marks_edges(window, shift, count, perfect, false)
  require marks_edges(window, shift, count, nearly, true)
  require every place in 0..66 {
    valid.has(place) == has_valid_header(window, shift + place, count)
  }

  claim marks_edges(window, shift, count + 1, perfect.both(valid), false)
  claim marks_edges(window, shift, count + 1, nearly.both(valid).either(perfect), true)
}

proof fn no_edge_is_left(window: [u8], shift: Shift, count: Size, nearly: Places) {
  require marks_edges(window, shift, count, nearly, true), count <= 64

  claim if nearly.first_64 | nearly.last_2 == 0 {
    every edge in 0..66 { not is_best_edge(window, shift, edge) }
  }
}

spec fn is_only_mark(first_64: u64, last_2: u64, edge: Int) -> Bool {
  if edge < 64 {
    last_2 == 0 and first_64.is_power_of_two() and first_64.trailing_zeros() == edge
  } else {
    first_64 == 0 and last_2 == edge - 63
  }
}

proof fn only_mark(first_64: u64, last_2: u64, edge: Int) {
  require last_2 < 4, 0 <= edge < 66

  claim is_only_mark(first_64, last_2, edge)
    == every place in 0..66 { is_marked(first_64, last_2, place) == (place == edge) } by bits
}

proof fn one_edge_is_left(window: [u8], shift: Shift, places: Places, spares_one: Bool) {
  require marks_edges(window, shift, 64, places, spares_one)

  claim every edge in 0..66 {
    is_only_mark(places.first_64, places.last_2, edge)
      == is_only_edge(window, shift, edge, spares_one)
  } by {
    only_mark(places.first_64, places.last_2, edge)
  }
}

proof fn one_edge_is_best(window: [u8], shift: Shift) {
  claim every a in 0..66 {
    every b in 0..66 {
      if is_best_edge(window, shift, a) and is_best_edge(window, shift, b) { a == b }
    }
  }

  prove every place in 0..66 {
    if has_valid_headers(window, shift + place, 64, false) {
      has_valid_headers(window, shift + place, 64, true)
    }
  }
}
