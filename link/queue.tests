type Step = push(List<u8>) | skip(u8) | resize(u8)

test "a queue agrees with a plain list" (steps: List<Step>) {
  var queue = Queue(12), capacity = 12, pushed = List<u8>(), skipped = 0, held_at_resize = 0
  for step in steps {
    match step {
      :push(chunk) => {
        fits = min(chunk.size, max(capacity - (pushed.size - skipped / 8), 0))
        expect queue.push(chunk) == fits
        pushed.extend(chunk[..fits])
      }
      :skip(count) => {
        bits = Int(count) % 64
        expect queue.has(bits) == (skipped + bits <= 8 * pushed.size)
        if queue.has(bits) {
          queue.skip(bits)
          skipped += bits
        }
      }
      :resize(size) => {
        (capacity, held_at_resize) = (Int(size) % 24, pushed.size - skipped / 8)
        queue.resize(capacity)
      }
    }

    expect queue.clock == skipped and queue.shift() == skipped % 8
    expect queue.bytes_pushed() == pushed.size
    expect queue.contents() == pushed[skipped / 8..]
    expect queue.window().starts_with(pushed[skipped / 8..])
    extra = if pushed.size - skipped / 8 > capacity { held_at_resize + window_bytes } else { 0 }
    expect queue.memory() == Queue(capacity).memory() + extra
  }
}

test "an overfull queue takes nothing, and frees its extra memory as soon as the rest fits" {
  var queue = Queue(100)
  _ = queue.push("abcdefgh")
  queue.resize(4)
  queue.skip(31)
  expect queue.push("i") == 0 and queue.memory() > Queue(4).memory()

  queue.skip(1)
  expect queue.contents() == "efgh".bytes and queue.memory() == Queue(4).memory()
}
