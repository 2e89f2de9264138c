import random
import ./plain
import ./sender { Sender }

fn idle_bits(rows: Size) -> List<u8> {
  var sender = Sender(1, stream_id: 1), lanes = [List<u8>()]
  sender.idle(rows, edit lanes)
  plain.bits_of(lanes[0])
}

// Runs a fiber over the bits. Returns it with the number of each row that it read.
fn run(bits: [u8]) -> (Fiber, List<Int>) {
  signal = plain.bytes_of(bits)
  var fiber = Fiber(signal.size), rows = List<Int>(), scrambled: Scrambled = [0; 1032]
  _ = fiber.queue.push(signal)
  while fiber.can_step() {
    fiber.step(0, edit scrambled)
    if fiber.held() is some(arrival) { rows.push(arrival.marker.row.time / 8448) }
    fiber.release()
  }

  (fiber, rows)
}

test "it locks by the third frame, after any noise" (noise: u16, seed: u8) {
  var rng = random.new(seed)
  delay = Int(noise) % 20_000
  (fiber, rows) = run(List.filled_by(delay, _ => u8(rng.below(2))) + idle_bits(4))
  expect rows.last_items(2) == [2, 3]
  expect fiber.lock()?.clock == delay + 3 * 8448 - 66
  expect fiber.counts == Counts { good_frames: rows.size }
}

test "a flipped bit costs a frame, and not the lock" {
  var bits = idle_bits(5)
  bits[3 * 8448 + 500] ^= 1
  (fiber, rows) = run(bits)
  expect rows == [1, 2, 4]
  expect fiber.counts == Counts { good_frames: 3, damaged_frames: 1 }
}

test "the sixteenth wrong header in a frame loses the lock" {
  var bits = idle_bits(4)
  for block in 0..15 { bits[3 * 8448 + 66 * block] ^= 1 }
  expect run(bits).0.counts == Counts { good_frames: 3, wrong_headers: 15 }

  bits[3 * 8448 + 66 * 15] ^= 1
  (fiber, rows) = run(bits)
  expect rows == [1, 2] and fiber.lock() is none
  expect fiber.counts
    == Counts { good_frames: 2, damaged_frames: 1, wrong_headers: 16, lock_losses: 1 }
}

test "the third damaged frame in a row loses the lock" {
  var bits = idle_bits(8)
  for row in [2, 3, 5, 6] { bits[row * 8448 + 500] ^= 1 }
  expect run(bits).0.counts == Counts { good_frames: 3, damaged_frames: 4 }

  bits[7 * 8448 + 500] ^= 1
  fiber = run(bits).0
  expect fiber.lock() is none
  expect fiber.counts == Counts { good_frames: 2, damaged_frames: 5, lock_losses: 1 }
}

test "it locks again after a slip" {
  var bits = idle_bits(10)
  bits.remove_range(3 * 8448 + 100, 3 * 8448 + 100 + each(1, 2, 65, 66, 660))
  (fiber, rows) = run(bits)
  expect rows.starts_with([1, 2]) and not rows.has(3) and rows.last_items(2) == [8, 9]
  expect fiber.counts.lock_losses == 1
}

test "a frame that fails its checksum never gives a lock" {
  var bits = idle_bits(6)
  for row in 0..6 { bits[row * 8448 + 500] ^= 1 }
  (fiber, rows) = run(bits)
  expect rows.is_empty() and fiber.counts == Counts {}
}
