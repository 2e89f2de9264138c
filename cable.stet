// A simulated cable, for demos and tests.

pub module

must only panic explicitly

// One fiber of the cable: which lane it carries, and how many bits late.
pub data Strand { lane: Size, delay: Size = 0 }

// Returns what comes out of each strand. All are sampled for the same time, which is until the last
// has finished, and a strand reads as zeros while it's dark.
pub fn carry(lanes: [List<u8>], strands: [Strand]) -> List<List<u8>> {
  require strands.all(strand => strand.lane < lanes.size)

  var fibers = strands.map(strand => delayed(lanes[strand.lane], strand.delay))
  size = fibers.map(fiber => fiber.size).max() else return []
  for edit fiber in fibers { fiber.grow_to(size, 0) }
  fibers
}

fn delayed(signal: [u8], bits: Size) -> List<u8> {
  var output = List.filled(bits / 8, u8(0)), spill = u8(0)
  for byte in signal {
    shifted = u16(byte) << (bits % 8)
    output.push(spill | u8.wrap(shifted))
    spill = u8(shifted >> 8)
  }

  if bits % 8 > 0 { output.push(spill) }
  output
}
