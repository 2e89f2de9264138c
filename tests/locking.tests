// Flips the same bit of every frame, so that a search meets it each time that it's tried.

import random
import ../lanealign { Receiver }
import ./helpers/recording { play }
import ./helpers/signals {
  delayed, flip, frame_bits, frame_bytes, lanes_of, random_bytes, repair_rows,
}

fn flip_in_each_frame(edit lane: [u8], bit: Size, first_frame: Size = 0) {
  for frame in first_frame..lane.size / frame_bytes { flip(edit lane, frame * frame_bits + bit) }
}

test "a fiber with a flipped header in each frame locks, loses nothing and is fading" {
  bytes = random_bytes(repair_rows(200))
  var fibers = lanes_of(bytes, 2, has_repair: true), receiver = Receiver(2, 1000)
  flip_in_each_frame(edit fibers[1], each(660, 0, 4158))
  recording = play(edit receiver, fibers)
  expect recording.flow == ["aligned", "390400 bytes"] and recording.bytes == bytes
  expect receiver.health()[1].status == :ok and receiver.health()[1].is_fading
}

test "a fiber with a flipped header in each frame comes back after it's dark" {
  bytes = random_bytes(repair_rows(200))
  var fibers = lanes_of(bytes, 2, has_repair: true), receiver = Receiver(2, 1000)
  flip_in_each_frame(edit fibers[1], each(660, 0, 4158), first_frame: 20)
  fibers[1][50 * frame_bytes..53 * frame_bytes].fill(0)
  recording = play(edit receiver, fibers)
  expect recording.gaps() == ["lost 81984..{repair_rows(46)}"]
  expect recording.bytes == concat([bytes[..81_984], bytes[repair_rows(46)..]])
}

test "two flipped headers in each frame prevent a lock, but don't break one" {
  bytes = random_bytes(repair_rows(200))
  var fibers = lanes_of(bytes, 2, has_repair: true), receiver = Receiver(2, 1000)
  first_frame = each(0, 20)
  for bit in [660, 1320] { flip_in_each_frame(edit fibers[1], bit, first_frame) }
  recording = play(edit receiver, fibers)
  health = receiver.health()[1]
  if first_frame == 0 {
    expect recording.flow == [] and recording.statuses == ["0 ok"] and health.status == :unlocked
  } else {
    expect recording.flow == ["aligned", "390400 bytes"] and recording.bytes == bytes
    expect health.status == :ok and health.is_fading
    expect health.counts.wrong_headers == 376 and health.counts.repaired_frames == 0
  }
}

test "wherever the flip is, a receiver that's listening gets the first byte" {
  lanes = lanes_of("first", 1, has_repair: true)
  var rng = random.new(1)
  for bit in 0..frame_bits {
    var flipped = copy lanes, receiver = Receiver(1, 0)
    flip_in_each_frame(edit flipped[0], bit)
    fibers = delayed(flipped, [rng.below(frame_bits)])
    expect play(edit receiver, fibers).bytes == "first".bytes
  }
}

test "whatever came before, and whatever the delay, a flip in any header costs no byte" (
  seed: u32,
) {
  var rng = random.new(seed)
  earlier = lanes_of([], 1, stream_id: 2, has_repair: true)[0]
  lane = lanes_of("first", 1, has_repair: true)[0]
  for header in 0..128 {
    // An earlier stream that ends at a block's edge takes longest to notice.
    size = rng.below(6 * frame_bytes).round_up([1, 33][rng.below(2)])
    before = [List.filled(size, u8(0)), rng.bytes(size), copy earlier[..size]][rng.below(3)]
    var flipped = copy lane, receiver = Receiver(1, 0)
    flip_in_each_frame(edit flipped, 66 * header + rng.below(2))
    fibers = delayed([before + flipped], [rng.below(66)])
    expect play(edit receiver, fibers).bytes == "first".bytes
  }
}
