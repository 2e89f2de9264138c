// Words for claims about a signal's bits, wherever they fall in its bytes. None of this is built.

// Bit `k` of a word, counting from the lowest.
pub spec fn is_set(word: u64, k: Int) -> Bool { 0 <= k < 64 and (word >> k) & 1 == 1 }

// In each byte, the lowest bit is sent first.
pub spec fn bit(signal: [u8], at: Int) -> Bool {
  opaque

  0 <= at < 8 * signal.size and is_set(signal[at / 8], at % 8)
}

// The number that some bits of a signal make, with the first of them lowest.
pub spec fn number(signal: [u8], at: Int, count: Int) -> u64 {
  opaque

  require 0 <= count <= 64

  claim every k in 0..64 { is_set(result, k) == (k < count and bit(signal, at + k)) }

  if count == 0 { return 0 }
  number(signal, at, count - 1)
    | if bit(signal, at + count - 1) { u64(1) <<% (count - 1) } else { 0 }
}

// Whether `count` bits of one signal are the same as those of another.
pub spec fn same_bits(a: [u8], a_at: Int, b: [u8], b_at: Int, count: Int) -> Bool {
  every k in 0..count { bit(a, a_at + k) == bit(b, b_at + k) }
}

proof fn same_word(a: u64, b: u64) {
  require every k in 0..64 { is_set(a, k) == is_set(b, k) }

  claim a == b by bits
}

pub proof fn same_number(a: [u8], a_at: Int, b: [u8], b_at: Int, count: Int) {
  require 0 <= count <= 64, same_bits(a, a_at, b, b_at, count)

  claim number(a, a_at, count) == number(b, b_at, count)
}

pub proof fn loaded(signal: [u8], byte: Int) {
  require 0 <= byte, byte + 8 <= signal.size

  claim signal.load_le64(byte) == number(signal, 8 * byte, 64)

  word = signal.load_le64(byte)
  loaded_word_has_bytes(signal, byte)
  prove every k in 0..64 { is_set(word, k) == is_set(byte_of(word, k / 8), k % 8) } by bits
  same_word(word, number(signal, 8 * byte, 64))
}

// A word that starts `skip` bits into one is made of its top and the next one's bottom.
pub proof fn joined(signal: [u8], at: Int, skip: Int) {
  require 0 < skip < 64

  claim number(signal, at + skip, 64)
    == (number(signal, at, 64) >> skip) | (number(signal, at + 64, 64) <<% (64 - skip))

  (low, high) = (number(signal, at, 64), number(signal, at + 64, 64))
  word = (low >> skip) | (high <<% (64 - skip))

  same_word(word, number(signal, at + skip, 64))
}

// A shorter number is part of any word that holds it.
pub proof fn within(signal: [u8], at: Int, skip: Int, count: Int) {
  require 0 <= skip, 0 < count < 64, skip + count <= 64

  claim number(signal, at + skip, count)
    == (number(signal, at, 64) >> skip) & ((u64(1) <<% count) -% 1)

  word = number(signal, at, 64)
  part = (word >> skip) & ((u64(1) <<% count) -% 1)
  prove every k in 0..64 { is_set(part, k) == (k < count and is_set(word, k + skip)) } by {
    part_bit(word, skip, count, k)
  }

  same_word(part, number(signal, at + skip, count))
}

proof fn part_bit(word: u64, skip: Int, count: Int, k: Int) {
  require 0 <= skip, 0 < count < 64, skip + count <= 64, 0 <= k < 64

  claim is_set((word >> skip) & ((u64(1) <<% count) -% 1), k)
    == (k < count and is_set(word, k + skip)) by bits
}

pub proof fn loaded_pair(signal: [u8], at: Int) {
  require 0 <= at, at / 8 + 2 <= signal.size

  spec pair = u64(signal.load_le16(at / 8) >> (at % 8)) & 3
  claim pair == number(signal, at, 2)

  prove every k in 0..64 { is_set(pair, k) == (k < 2 and bit(signal, at + k)) }
}

// A word that starts at most a byte into one ends in the byte after it.
pub proof fn spilled(signal: [u8], byte: Int, skip: Int) {
  require 0 <= byte, byte + 9 <= signal.size, 0 < skip <= 8

  spec word = (signal.load_le64(byte) >> skip) | (u64(signal[byte + 8]) <<% (64 - skip))
  claim word == number(signal, 8 * byte + skip, 64)

  loaded(signal, byte)
  prove every k in 0..64 { is_set(word, k) == bit(signal, 8 * byte + skip + k) }

  same_word(word, number(signal, 8 * byte + skip, 64))
}
