import random
import ./plain

fn random_words(seed: u32) -> Words {
  var rng = random.new(seed), words: Words = [0; 1024]
  words.copy_from(rng.bytes(1024))
  words
}

// The bits of a window: `shift` spare ones, a block that holds `previous`, a frame, and more
// spares.
fn window_bits(words: Words, previous: u64, shift: Shift) -> List<u8> {
  var bits = List.filled(shift + 2, u8(1))
  bits.extend(plain.bits_of(previous.le_bytes()))
  bits.extend(plain.line_bits(words, previous))
  bits.grow_to(8 * window_bytes, 1)
  bits
}

test "writing matches the plain version" (seed: u32, previous: u64) {
  var line = List<u8>(), state = previous
  write_frame(random_words(seed), edit state, edit line)
  write_frame(random_words(seed ^ 1), edit state, edit line)
  frames = concat([random_words(seed)[..], random_words(seed ^ 1)[..]])
  expect line == plain.bytes_of(plain.line_bits(frames, previous))
}

test "reading undoes the plain version" (seed: u32, previous: u64, shift: Shift) {
  window = plain.bytes_of(window_bits(random_words(seed), previous, shift))
  var words: Words = [0; 1024]
  expect read_frame(window, shift, edit words) == 0
  expect words == random_words(seed)
}

test "each wrong header counts once, and harms no word" {
  shift = each(0..8)
  flips = each([1, 0], [0, 1], [1, 1])
  var bits = window_bits(random_words(1), 7, shift), words: Words = [0; 1024]
  for block in 1..=128 {
    for i, flip in flips { bits[shift + 66 * block + i] ^= u8(flip) }
    expect read_frame(plain.bytes_of(bits), shift, edit words) == block
    expect words == random_words(1)
  }
}
