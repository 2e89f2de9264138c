// The line format, a bit at a time. It shares no code with the package, and is the tests'
// reference.

pub fn bits_of(bytes: [u8]) -> List<u8> {
  List.filled_by(bytes.size * 8, i => (bytes[i / 8] >> (i % 8)) & 1)
}

// A last byte that isn't full is padded with zeros.
pub fn bytes_of(bits: [u8]) -> List<u8> {
  var bytes = List.filled(bits.size.ceil_div(8), u8(0))
  for i, bit in bits { bytes[i / 8] |= bit << (i % 8) }
  bytes
}

// Returns the bits on a line that carries these frames, each of 1,024 bytes.
pub fn line_bits(frames: [u8], previous: u64) -> List<u8> {
  var line = List<u8>(), register = bits_of(previous.le_bytes())
  for i, bit in bits_of(frames) {
    if i % 64 == 0 {
      line.extend(if i % 8192 == 0 { [u8(1), 0] } else { [u8(0), 1] })
    }

    scrambled = bit ^ register[register.size - 39] ^ register[register.size - 58]
    register.push(scrambled)
    line.push(scrambled)
  }

  line
}
