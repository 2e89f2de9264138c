// A clean link gives the original bytes, in any order and with any delays within the limit.

import random
import ../lanealign { LaneCount, Receiver, Sender }
import ./helpers/recording { play }
import ./helpers/signals { delayed, frame_bits, lanes_of, random_bytes }

test "any order and any delays within the limit give the original bytes" (
  lane_count: LaneCount,
  limit: u16,
  size: u16,
  seed: u32,
) {
  var rng = random.new(seed), order = List.filled_by(lane_count, lane => lane)
  rng.shuffle(edit order)
  common = rng.below(2 * frame_bits)
  delays = order.map(_ => common + [0, Int(limit), rng.below(Int(limit) + 1)][rng.below(3)])
  bytes = random_bytes(size, seed)
  var receiver = Receiver(lane_count, limit, max_lead: 0)
  expect play(edit receiver, delayed(lanes_of(bytes, order.size), delays, order)).bytes == bytes
}

test "every order of four lanes" {
  order = [each(0..4), each(0..4), each(0..4), each(0..4)]
  if Set.of(order).size < 4 { return }
  bytes = random_bytes(9001)
  var receiver = Receiver(4, 5000)
  expect play(edit receiver, delayed(lanes_of(bytes, order.size), [5000, 0, 67, 1], order)).bytes
    == bytes
}

test "a delay of exactly the limit works, and one bit more gives nothing" {
  limit = each(0, 1, 65, 66, frame_bits - 1, frame_bits, frame_bits + 1, 20 * frame_bits)
  bytes = random_bytes(5000)
  var within = Receiver(2, limit, max_lead: 0), beyond = Receiver(2, limit, max_lead: 0)
  expect play(edit within, delayed(lanes_of(bytes, 2), [3, 3 + limit], order: [1, 0])).bytes
    == bytes
  expect play(edit beyond, delayed(lanes_of(bytes, 2), [3, 4 + limit], order: [1, 0])).bytes
    .is_empty()
}

test "the size of the chunks doesn't matter" {
  bytes = random_bytes(7000)
  var receiver = Receiver(3, 9000)
  fibers = delayed(lanes_of(bytes, 3), [9000, 5, 0], order: [2, 0, 1])
  expect play(edit receiver, fibers, each(1, 7, 1056, 1057)).bytes == bytes
}

test "short sends and idle rows add no padding" {
  var sender = Sender(3, stream_id: 1), lanes = List.filled(3, List<u8>()), sent = List<u8>()
  for size in [1, 0, 7, 8, 9, 2975, 2976, 2977] {
    bytes = random_bytes(size, size)
    sender.send(bytes, edit lanes)
    sender.idle(size % 3, edit lanes)
    sent.extend(bytes)
  }

  var receiver = Receiver(3, 0)
  expect play(edit receiver, lanes).bytes == sent
}

test "a stream of one repeated byte, or of another link's signal, comes through" {
  signal = lanes_of(random_bytes(1000), 1)[0]
  bytes =
    each(List.filled(9000, u8(0)), List.filled(9000, u8(0xff)), List.filled(9000, u8(0x55)), signal)
  var receiver = Receiver(1, 0)
  expect play(edit receiver, delayed(lanes_of(bytes, 1), [13])).bytes == bytes
}

test "a lane that's plugged in twice gives nothing" {
  lanes = lanes_of(random_bytes(9000), 3)
  fibers = delayed(lanes, [0, 0, 0], order: [0, 2, 2])
  var receiver = Receiver(3, 100)
  expect play(edit receiver, fibers).bytes.is_empty()
}

test "some of a wider link's lanes give nothing" {
  var receiver = Receiver(2, 100)
  expect play(edit receiver, lanes_of(random_bytes(9000), 3)[..2]).bytes.is_empty()
}
