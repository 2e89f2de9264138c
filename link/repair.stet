// Undoes small damage, which is at most four flipped bits, or a burst within 32 bits in a row.
//
// It works on the words as they are on the wire, since the descrambler makes three wrong bits of
// each. It covers a frame's words and the 58 bits before them. The sender chooses the last two
// words so that all of that passes two checks: the words XOR to 0, and the bits are good in the
// code of bch.stet.
//
// Damage shows in the XOR, folded into one word. A burst is too short to overlap itself there, so
// if at most four bits are set, then at most four were flipped, and the BCH code finds them.
// Otherwise it's the burst's pattern, and only one place for that gives the BCH remainder.

must only panic explicitly

import ./bch
import ./blocks { Scrambled, Words, frame_blocks }
import ./frame { Marker, check_bytes }
import ./scrambler { scramble }

const last_word = 8 * frame_blocks
const covered_bits = 64 * (frame_blocks + 1)
const burst_bits = 32

type Outcome = intact | repaired | beyond_repair

pub data GoodFrame { marker: Marker, was_repaired: Bool }

// Changes a frame's last two words, so that it passes both checks once it's scrambled. `previous`
// is the last word that was put on its line.
pub fn add_checks(edit words: Words, previous: u64) {
  var scrambled: Scrambled = [0; 1032], state = previous
  scrambled.store_le64(0, state)
  for block in 0..frame_blocks {
    state = scramble(words.load_le64(8 * block), state)
    scrambled.store_le64(8 * block + 8, state)
  }

  protect(edit scrambled)
  for block in frame_blocks - 2..frame_blocks {
    words.store_le64(8 * block, blocks.plain_word(scrambled, block))
  }
}

fn protect(edit scrambled: Scrambled) {
  clear_unused_bits(edit scrambled)
  flip(edit scrambled, last_word, xor_of(scrambled))

  // Flipping the same bits of two words leaves their XOR alone.
  bits = bch.canceling_word(bch.remainder_of(scrambled))
  flip(edit scrambled, last_word - 8, bits)
  flip(edit scrambled, last_word, bits)
}

// The words have this marker, and the payload of a frame that passes both checks and its checksum.
pub spec fn is_restored(scrambled: Scrambled, words: Words, marker: Marker) -> Bool {
  opaque

  passes_checks(scrambled)
    and frame.has_marker(words, marker)
    and frame.checksum_of(words) == u32.wrap(blocks.plain_word(scrambled, 0))
    and every block in 1..frame_blocks - 2 {
      words.load_le64(8 * block) == blocks.plain_word(scrambled, block)
    }
}

// Unseals a frame of either kind, which is given both ways. Returns none if it's damaged.
//
// A frame with repair on can't be trusted on its checksum alone, which misses some sets of four
// flips. So it's always mended first, and either kind gets just one try at the checksum.
pub fn open(edit scrambled: Scrambled, edit words: Words) -> GoodFrame? {
  proved require blocks.is_descrambled(scrambled, words)

  // A frame with repair off is never changed, and is good exactly if it passes its checksum.
  claim every marker: Marker {
    marker.row.has_repair or (result?.marker == marker) == frame.is_sealed(old words, marker)
  }

  claim if result is some(good) {
    if good.marker.row.has_repair {
      is_restored(scrambled, words, good.marker)
    } else {
      not good.was_repaired and words[4..] == (old words)[4..]
    }
  }

  claim frame.unseal.calls.size <= 1

  if not frame.may_have_repair(words) {
    return GoodFrame { marker: try frame.unseal(edit words), was_repaired: false }
  }

  outcome = mend(edit scrambled)
  if outcome is :beyond_repair { return none }
  if outcome is :repaired { blocks.descramble_frame(scrambled, edit words) }
  GoodFrame { marker: try unseal_mended(edit words), was_repaired: outcome is :repaired }
}

// It leaves zeros in place of the checks.
fn unseal_mended(edit words: Words) -> Marker? {
  claim if result is some(marker) {
    marker.row.has_repair
      and frame.has_marker(words, marker)
      and frame.checksum_of(words) == (old words).load_le32(0)
  }

  claim every block in 1..frame_blocks - 2 {
    words.load_le64(8 * block) == (old words).load_le64(8 * block)
  }

  words[words.size - check_bytes..].fill(0)
  marker = try frame.unseal(edit words)
  if marker.row.has_repair { marker } else { none }
}

// A frame that's beyond repair may be left worse than it was.
fn mend(edit scrambled: Scrambled) -> Outcome {
  claim result is :beyond_repair or passes_checks(scrambled)
  claim if result is :intact {
    every block in 0..frame_blocks {
      blocks.plain_word(scrambled, block) == blocks.plain_word(old scrambled, block)
    }
  }

  clear_unused_bits(edit scrambled)
  (folded, remainder) = (xor_of(scrambled), bch.remainder_of(scrambled))
  if folded == 0 and remainder == 0 { return :intact }

  if folded.count_ones() <= 4 {
    undo_flips(edit scrambled, remainder)
  } else {
    undo_burst(edit scrambled, folded, remainder)
  }

  if passes_checks(scrambled) { :repaired } else { :beyond_repair }
}

fn passes_checks(scrambled: Scrambled) -> Bool {
  xor_of(scrambled) == 0 and bch.remainder_of(scrambled) == 0
}

fn undo_flips(edit scrambled: Scrambled, remainder: u64) {
  bch.find_flips(remainder, bits_after => {
    if 0 <= bits_after < covered_bits {
      at = covered_bits - 1 - bits_after
      scrambled[at / 8] ^= u8(1) << (at % 8)
    }
  })
}

// Tries the burst in the last two words, and then a word earlier each time.
fn undo_burst(edit scrambled: Scrambled, folded: u64, remainder: u64) {
  (first, second) = split_burst(folded) else return
  var expected = bch.remainder_of(second.le_bytes(), bch.remainder_of(first.le_bytes()))
  for word in reverse 0..frame_blocks + 1 {
    if expected == remainder {
      if word > 0 { flip(edit scrambled, 8 * (word - 1), first) }
      flip(edit scrambled, 8 * word, second)
      return
    }

    expected = bch.remainder_of([u8(0); 8], expected)
  }
}

// A burst either lies in one word, or runs from the top of one into the bottom of the next.
fn split_burst(folded: u64) -> (u64, u64)? {
  if is_short(folded) { return (0, folded) }
  if not is_short(folded.rotate_left(32)) { return none }
  (folded & 0xffff_ffff_0000_0000, folded & 0xffff_ffff)
}

fn is_short(bits: u64) -> Bool {
  64 - bits.leading_zeros() - bits.trailing_zeros() <= burst_bits
}

// The descrambler never looks at the first six bits of the word before the frame.
fn clear_unused_bits(edit scrambled: Scrambled) { scrambled[0] &= 0b1100_0000 }

simd fn xor_of(scrambled: Scrambled) -> u64 {
  var folded = scrambled.load_le64(last_word)
  for word in 0..frame_blocks { folded ^= scrambled.load_le64(8 * word) }
  folded
}

fn flip(edit scrambled: Scrambled, at: Size, bits: u64) {
  require at <= last_word

  scrambled.store_le64(at, scrambled.load_le64(at) ^ bits)
}
