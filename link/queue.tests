type Step = push(List<u8>) | skip(u8)

test "a queue agrees with a plain list" (steps: List<Step>) {
  var queue = Queue(12), pushed = List<u8>(), skipped = 0
  for step in steps {
    match step {
      :push(chunk) => {
        fits = min(chunk.size, 12 - (pushed.size - skipped / 8))
        expect queue.push(chunk) == fits
        pushed.extend(chunk[..fits])
      }
      :skip(count) => {
        bits = Int(count) % 64
        expect queue.has(bits) == (skipped + bits <= 8 * pushed.size)
        if queue.has(bits) {
          queue.skip(bits)
          skipped += bits
        }
      }
    }

    expect queue.clock == skipped and queue.shift() == skipped % 8
    expect queue.bytes_pushed() == pushed.size
    expect queue.contents() == pushed[skipped / 8..]
    expect queue.window().starts_with(pushed[skipped / 8..])
  }
}
