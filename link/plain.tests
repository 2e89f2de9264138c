// The line format, a bit at a time. It shares no code with the package, and is the tests'
// reference.

pub fn bits_of(bytes: [u8]) -> List<u8> {
  List.filled_by(bytes.size * 8, i => (bytes[i / 8] >> (i % 8)) & 1)
}

// A last byte that isn't full is padded with zeros.
pub fn bytes_of(bits: [u8]) -> List<u8> {
  var bytes = List.filled(bits.size.ceil_div(8), u8(0))
  for i, bit in bits { bytes[i / 8] |= bit << (i % 8) }
  bytes
}

// Returns the bits on a line that carries these frames, each of 1,024 bytes.
pub fn line_bits(frames: [u8], previous: u64) -> List<u8> {
  var line = List<u8>(), register = bits_of(previous.le_bytes())
  for i, bit in bits_of(frames) {
    if i % 64 == 0 {
      line.extend(if i % 8192 == 0 { [u8(1), 0] } else { [u8(0), 1] })
    }

    scrambled = bit ^ register[register.size - 39] ^ register[register.size - 58]
    register.push(scrambled)
    line.push(scrambled)
  }

  line
}

fn crc32c(bytes: [u8]) -> u32 {
  var register = u32(0xffff_ffff)
  for bit in bits_of(bytes) {
    feedback = if (register & 1) != bit { u32(0x82f6_3b78) } else { 0 }
    register = (register >> 1) ^ feedback
  }

  ~register
}

expect crc32c("123456789") == 0xe306_9283

// Returns the signal of one lane of a link that sends these rows.
pub fn lane_signal(rows: [List<u8>], lane: Int, lane_count: Int, stream_id: Int) -> List<u8> {
  var frames = List<u8>()
  for number, row in rows {
    var frame: List<u8> = [0, 0, 0, 0]
    frame.put_le16(u16(row.size))
    frame.extend([u8(lane), u8(lane_count)])
    frame.put_le64(u64(number * 128 * 66))
    frame.put_le64(u64(rows[..number].sum(earlier => earlier.size)))
    frame.put_le64(u64(stream_id))
    for i, byte in row {
      if (i / 8) % lane_count == lane { frame.push(byte) }
    }

    frame.grow_to(1024, 0)
    frame.store_le32(0, crc32c(frame))
    frames.extend(frame)
  }

  bytes_of(line_bits(frames, 0x9e37_79b9_7f4a_7c15))
}
