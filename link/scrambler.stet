// Ethernet's self-synchronizing scrambler, x^58 + x^39 + 1, a word at a time.
//
// Each bit on the line is a data bit XORed with the line's bits from 39 and 58 places earlier. A
// word's lowest bit is sent first. Both taps reach less than a word back, so the shift register's
// whole state is `previous`, the last scrambled word, and a receiver can start anywhere.

must not panic

const near_tap = 39
const far_tap = 58

pub inline fn scramble(word: u64, previous: u64) -> u64 {
  claim descramble(result, previous) == word by bits

  // The taps only reach this word's low 25 bits, and those depend on nothing but `previous`.
  partial = word ^ taps_into(previous)
  partial ^ taps_within(partial)
}

pub inline fn descramble(scrambled: u64, previous: u64) -> u64 {
  scrambled ^ taps_within(scrambled) ^ taps_into(previous)
}

inline fn taps_within(word: u64) -> u64 { (word <<% near_tap) ^ (word <<% far_tap) }

inline fn taps_into(previous: u64) -> u64 {
  (previous >> (64 - near_tap)) ^ (previous >> (64 - far_tap))
}
