import ./link/plain

test "strands choose their lanes, and end together" {
  fibers = carry([[0x81], [0xff]], [Strand { lane: 1 }, Strand { lane: 0, delay: 9 }])
  expect fibers == [[0xff, 0, 0], [0, 0x02, 0x01]]
}

test "a delay puts dark bits in front" (signal: List<u8>, delay: u8) {
  bits = List.filled(delay, u8(0)) + plain.bits_of(signal)
  expect carry([signal], [Strand { lane: 0, delay }]) == [plain.bytes_of(bits)]
}
