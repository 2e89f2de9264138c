// The line format, a bit at a time. It shares no code with the package, and is the tests'
// reference.

pub fn bits_of(bytes: [u8]) -> List<u8> {
  List.filled_by(bytes.size * 8, i => (bytes[i / 8] >> (i % 8)) & 1)
}

// A last byte that isn't full is padded with zeros.
pub fn bytes_of(bits: [u8]) -> List<u8> {
  var bytes = List.filled(bits.size.ceil_div(8), u8(0))
  for i, bit in bits { bytes[i / 8] |= bit << (i % 8) }
  bytes
}

// Returns the bits on a line that carries these frames, each of 1,024 bytes.
pub fn line_bits(frames: [u8], previous: u64, has_repair: Bool = false) -> List<u8> {
  var line = List<u8>(), register = bits_of(previous.le_bytes()), checks = List<u8>()
  for i, bit in bits_of(frames) {
    if i % 64 == 0 {
      line.extend(if i % 8192 == 0 { [u8(1), 0] } else { [u8(0), 1] })
    }

    if has_repair and i % 8192 == 8064 {
      checks = check_bits(register.last_items(58 + 8064)).reversed()
    }

    scrambled =
      checks.pop() else (bit ^ register[register.size - 39] ^ register[register.size - 58])
    register.push(scrambled)
    line.push(scrambled)
  }

  line
}

// The 128 bits that make these a multiple of both the BCH generator and x^64 + 1, by long division.
fn check_bits(bits: [u8]) -> List<u8> {
  var divisor = List.filled(129, u8(0)), rest = concat([bits, [u8(0); 128][..]])
  for i, bit in [u8(1)] + bits_of(u64(0x5786_1c14_8388_f84f).le_bytes()).reversed() {
    divisor[i] ^= bit
    divisor[i + 64] ^= bit
  }

  for at in 0..bits.size {
    if rest[at] == 0 { continue }
    for i, bit in divisor { rest[at + i] ^= bit }
  }

  rest.split_off(bits.size)
}

fn crc32c(bytes: [u8]) -> u32 {
  var register = u32(0xffff_ffff)
  for bit in bits_of(bytes) {
    feedback = if (register & 1) != bit { u32(0x82f6_3b78) } else { 0 }
    register = (register >> 1) ^ feedback
  }

  ~register
}

expect crc32c("123456789") == 0xe306_9283

// Returns the signal of one lane of a link that sends these rows.
pub fn lane_signal(
  rows: [List<u8>],
  lane: Int,
  lane_count: Int,
  stream_id: Int,
  has_repair: Bool,
) -> List<u8> {
  var frames = List<u8>()
  for number, row in rows {
    var frame: List<u8> = [0, 0, 0, 0]
    frame.put_le16(u16(row.size))
    frame.extend([u8(lane), u8(lane_count)])
    frame.put_le64(u64(number * 128 * 66))
    frame.put_le64(u64(rows[..number].sum(earlier => earlier.size)))
    frame.put_le64(u64(stream_id))
    if has_repair {
      for edit byte in frame[4..] { byte = ~byte }
    }

    for i, byte in row {
      if (i / 8) % lane_count == lane { frame.push(byte) }
    }

    frame.grow_to(1024, 0)
    frame.store_le32(0, crc32c(frame))
    frames.extend(frame)
  }

  bytes_of(line_bits(frames, 0x9e37_79b9_7f4a_7c15, has_repair))
}
