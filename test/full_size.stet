// Times both ends on a large stream, and checks that the receiver's output is exactly the input.

import crc
import lanealign { LaneCount, Receiver, Sender }
import random
import lanealign/cable { Strand }

const stream_bytes = 128_000_000

data WrongOutput { lane_count: Int }

fn main() {
  var rng = random.new(1)
  stream = rng.bytes(stream_bytes)
  time_link(stream, 1, 0, 4096)
  time_link(stream, 4, 10_000, 64)
  time_link(stream, 4, 10_000, 4096)
  time_link(stream, 4, 10_000, stream_bytes)
  time_link(stream, 32, 10_000, 4096)
  time_link(stream, 2, 1 << 30, 4096)

  var receiver = Receiver(4, 10_000)
  noise = List.filled_by(4, fiber => stream[fiber * stream_bytes / 4..][..stream_bytes / 4])
  start = Clock.monotonic()
  receiver.receive(noise, _ => panic("noise isn't an event"))
  Console.print("4 fibers of noise: searched at {rate(Clock.monotonic() - start)}")
}

fn time_link(stream: [u8], lane_count: LaneCount, max_delay: Size, chunk_size: Size) {
  var sender = Sender(lane_count, stream_id: 1), lanes = List.filled(lane_count, List<u8>())
  send_start = Clock.monotonic()
  sender.send(stream, edit lanes)
  send_time = Clock.monotonic() - send_start

  fibers = cable.carry(lanes, List.filled_by(lane_count, i => Strand {
    lane: lane_count - 1 - i,
    delay: max_delay * i / max(lane_count - 1, 1),
  }))

  var receiver = Receiver(lane_count, max_delay), checksum = u32(0), chunks = List<[u8]>()
  start = Clock.monotonic()
  for at in 0..fibers[0].size by chunk_size {
    chunks.clear()
    for fiber in fibers { chunks.push(fiber[at..].first_items(chunk_size)) }
    receiver.receive(chunks, event => {
      if event is :bytes(bytes) { checksum = crc.crc32(checksum, bytes) }
    })
  }

  receive_time = Clock.monotonic() - start
  if receiver.position() != stream.size or checksum != crc.crc32(0, stream) {
    fail WrongOutput { lane_count }
  }

  setup =
    "{lane_count.with_noun("lane", "lanes")}, delays to {max_delay} bits, chunks of {chunk_size}"
  Console.print("{setup}: sent at {rate(send_time)}, received at {rate(receive_time)}")
}

fn rate(time: Duration) -> Text {
  "{(F64(stream_bytes) / time.float_seconds() / 1e9).to_fixed(2)} GB/s"
}
