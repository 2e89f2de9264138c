// Times both ends on a large stream, and checks that the receiver's output is exactly the input.

import crc
import lanealign { LaneCount, Receiver, Sender }
import random
import lanealign/cable { Strand }

const stream_bytes = 128_000_000

const frame_bits = 8448

// Whether repair is on, and what's done to every frame that holds some of the stream.
table Trial  | has_repair: Bool | title: Str {
  plain      | false            | "repair off"
  clean      | true             | "repair on"
  one_flip   | true             | "a flip in every frame"
  four_flips | true             | "four flips in every frame"
  burst      | true             | "a burst in every frame"
}

data WrongOutput { lane_count: Int }

fn main() {
  var rng = random.new(1)
  stream = rng.bytes(stream_bytes)
  time_link(stream, 1, 0, 4096)
  time_link(stream, 4, 10_000, 64)
  time_link(stream, 4, 10_000, 4096)
  time_link(stream, 4, 10_000, stream_bytes)
  time_link(stream, 32, 10_000, 4096)
  time_link(stream, 2, 1 << 30, 4096)
  time_link(stream, 4, 10_000, 4096, :clean)
  time_link(stream, 4, 10_000, 4096, :one_flip)
  time_link(stream, 4, 10_000, 4096, :four_flips)
  time_link(stream, 4, 10_000, 4096, :burst)
  time_link(stream, 32, 10_000, 4096, :four_flips)
  time_limits(stream)

  var receiver = Receiver(4, 10_000)
  noise = List.filled_by(4, fiber => stream[fiber * stream_bytes / 4..][..stream_bytes / 4])
  start = Clock.monotonic()
  receiver.receive(noise, _ => panic("noise isn't an event"))
  Console.print("4 fibers of noise: searched at {rate(Clock.monotonic() - start)}")
}

fn time_link(
  stream: [u8],
  lane_count: LaneCount,
  max_delay: Size,
  chunk_size: Size,
  trial: Trial = :plain,
) {
  var sender = Sender(lane_count, stream_id: 1, has_repair: trial.has_repair)
  var lanes = List.filled(lane_count, List<u8>())
  send_start = Clock.monotonic()
  sender.send(stream, edit lanes)
  send_time = Clock.monotonic() - send_start

  var rng = random.new(lane_count)
  for edit lane in lanes { damage(edit lane, trial, edit rng) }
  fibers = cable.carry(lanes, List.filled_by(lane_count, i => Strand {
    lane: lane_count - 1 - i,
    delay: max_delay * i / max(lane_count - 1, 1),
  }))

  var receiver = Receiver(lane_count, max_delay), checksum = u32(0), chunks = List<[u8]>()
  start = Clock.monotonic()
  for at in 0..fibers[0].size by chunk_size {
    chunks.clear()
    for fiber in fibers { chunks.push(fiber[at..].first_items(chunk_size)) }
    receiver.receive(chunks, event => {
      if event is :bytes(bytes) { checksum = crc.crc32(checksum, bytes) }
    })
  }

  receive_time = Clock.monotonic() - start
  if receiver.position() != stream.size or checksum != crc.crc32(0, stream) {
    fail WrongOutput { lane_count }
  }

  setup =
    "{lane_count.with_noun("lane", "lanes")}, delays to {max_delay} bits, chunks of {chunk_size}"
  Console.print(
    "{setup}, {trial.title}: sent at {rate(send_time)}, received at {rate(receive_time)}"
  )
}

// Raises the limit to the largest, queues the whole stream, and reads it under the smallest.
fn time_limits(stream: [u8]) {
  var sender = Sender(1, stream_id: 1), lanes = [List<u8>()]
  sender.send(stream, edit lanes)

  var receiver = Receiver(1, 0), checksum = u32(0)
  receiver.set_max_delay(1 << 30)
  taken = receiver.push(0, lanes[0])
  start = Clock.monotonic()
  receiver.set_max_delay(0)
  lower_time = Clock.monotonic() - start
  receiver.receive([lanes[0][taken..]], event => {
    if event is :bytes(bytes) { checksum = crc.crc32(checksum, bytes) }
  })

  if taken < (1 << 30) / 8 or checksum != crc.crc32(0, stream) {
    fail WrongOutput { lane_count: 1 }
  }

  Console.print("1 lane with {taken / 1_000_000} MB waiting: limit lowered in {lower_time.ms()} ms")
}

// It keeps clear of each frame's last 58 bits, which count against the next frame too.
fn damage(edit lane: [u8], trial: Trial, edit rng: random.Rng) {
  for start in 8 * frame_bits..8 * lane.size by frame_bits {
    (flips, spread) = match trial {
      :plain | :clean => return
      :one_flip => (1, frame_bits - 58)
      :four_flips => (4, frame_bits - 58)
      :burst => (40, 32)
    }

    first = start + rng.below(frame_bits - 58 - spread + 1)
    for _ in 0..flips {
      bit = first + rng.below(spread)
      lane[bit / 8] ^= u8(1) << (bit % 8)
    }
  }
}

fn rate(time: Duration) -> Text {
  "{(F64(stream_bytes) / time.float_seconds() / 1e9).to_fixed(2)} GB/s"
}
