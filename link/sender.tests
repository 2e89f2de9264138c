import random
import ./plain

test "the signal matches the plain version" {
  lane_count = each(1, 3)
  stream_id = each(0, 0x0102_0304, 0xffff_ffff)
  (has_repair, full) = each((false, 992 * lane_count), (true, 976 * lane_count))
  var rng = random.new(1)
  var sender = Sender(lane_count, stream_id, has_repair)
  expect sender.row_size() == full
  var lanes = List.filled(lane_count, List<u8>())
  bytes = rng.bytes(2 * full + 13)
  sender.idle(2, edit lanes)
  sender.send(bytes[..full + 13], edit lanes)
  sender.idle(1, edit lanes)
  sender.send([], edit lanes)
  sender.send(bytes[full + 13..], edit lanes)

  var rows = List.filled(8, List<u8>())
  rows.append([copy bytes[..full], copy bytes[full..full + 13], [], copy bytes[full + 13..]])
  for lane, signal in lanes {
    expect signal == plain.lane_signal(rows, lane, lane_count, stream_id, has_repair)
  }
}

expect not Sender(1, stream_id: 1).has_repair

test "a stream of zeros still has varied bits" {
  var sender = Sender(1, stream_id: 1), lanes = [List<u8>()]
  sender.send(List.filled(12_000, u8(0)), edit lanes)
  ones = lanes[0].sum(byte => byte.count_ones())
  expect 49 <= 100 * ones / (8 * lanes[0].size) <= 50
}
