// The shift register itself, a bit at a time.
fn plain_scramble(word: u64, previous: u64) -> u64 {
  var line = List.filled_by(64, i => (previous >> i) & 1), scrambled = u64(0)
  for i in 0..64 {
    bit = ((word >> i) & 1) ^ line[line.size - 39] ^ line[line.size - 58]
    line.push(bit)
    scrambled |= bit << i
  }

  scrambled
}

test "a word at a time matches the shift register" (word: u64, previous: u64) {
  expect scramble(word, previous) == plain_scramble(word, previous)
}

test "a single bit comes round again at each tap" {
  expect scramble(1, 0) == 0x0400_0080_0000_0001
  expect descramble(0, 0x8000_0000_0000_0000) == 0x0200_0040_0000_0000
}

test "descrambling undoes scrambling" (word: u64, previous: u64) {
  expect descramble(scramble(word, previous), previous) == word
}
