// A bounded queue of a fiber's signal. Bytes go in, and bits come out.

must only panic explicitly

import ./blocks { Shift, window_bytes }
import ./frame { Counter }

pub type Capacity = Int where 0 <= it <= 1 << 30

// It isn't a ring, so that a frame can be read in one piece. The storage is twice the capacity,
// which lets it move its contents to the front only after it has passed as many bytes as it moves.
//
// A queue that's resized to less than it holds is overfull. Its storage is then just its contents,
// and it moves to `spare` as soon as they fit. So only `new` and `resize` allocate.
pub type Queue {
  pub readonly capacity: Capacity,
  pub readonly clock: Counter = 0,  // How many bits have been skipped.
  storage: List<u8>,
  start: Size = 0,
  end: Size = 0,
  spare: List<u8> = [],
}
  where start <= end <= storage.size - window_bytes
    and if end - start <= capacity {
      storage.size == storage_size(capacity) and spare.size == 0
    } else {
      spare.size == storage_size(capacity)
    }

fn storage_size(capacity: Capacity) -> Size { 2 * capacity + window_bytes }

pub fn Queue.new(capacity: Capacity) -> Queue {
  Queue { capacity, storage: List.filled(storage_size(capacity), u8(0)) }
}

// Keeps all of its contents, even if they don't fit.
pub fn Queue.resize(edit self, capacity: Capacity) {
  claim @capacity == capacity
  claim @contents() == (old self).contents() and @clock == old @clock

  held = @end - @start
  var storage = List.filled(storage_size(capacity), u8(0)), spare = List<u8>()
  if held > capacity {
    spare = replace(edit storage, List.filled(held + window_bytes, u8(0)))
  }

  storage[..held].copy_from(@contents())
  self = Queue { capacity, clock: @clock, storage, end: held, spare }
}

// How many bytes it has allocated.
pub fn Queue.memory(self) -> Int {
  claim @is_overfull() or result == Queue(@capacity).storage.size

  @storage.size + @spare.size
}

pub spec fn Queue.is_overfull(self) -> Bool { @contents().size > @capacity }

// The bytes that haven't been wholly skipped.
pub fn Queue.contents(self) -> [u8] { @storage[@start..@end] }

pub fn Queue.room(self) -> Size { max(@capacity - (@end - @start), 0) }

pub fn Queue.bytes_pushed(self) -> Int { @clock / 8 + (@end - @start) }

pub fn Queue.shift(self) -> Shift { @clock % 8 }

pub fn Queue.has(self, bits: Size) -> Bool { @shift() + bits <= 8 * (@end - @start) }

// The front of the queue. Anything past its contents is stale.
pub fn Queue.window(self) -> [u8] {
  claim result.size == window_bytes
  claim every i in 0..min(window_bytes, @contents().size) { result[i] == @contents()[i] }

  @storage[@start..@start + window_bytes]
}

// Takes as much of the chunk as fits, and returns how much that was.
pub fn Queue.push(edit self, chunk: [u8]) -> Size {
  claim result == min(chunk.size, (old self).room())
  claim @contents() == (old self).contents() + chunk[..result]

  held = @end - @start
  if @start >= held {
    @storage.copy_items(@start, 0, held)
    (@start, @end) = (0, held)
  }

  taken = min(chunk.size, @room())
  @storage[@end..@end + taken].copy_from(chunk[..taken])
  @end += taken
  taken
}

pub fn Queue.skip(edit self, bits: Size) {
  require @has(bits)

  claim @clock == old @clock + bits
  claim @contents() == (old self).contents()[@clock / 8 - (old @clock) / 8..]

  start = @start + (@shift() + bits) / 8
  if @spare.size > 0 and @end - start <= @capacity { @move_to_spare(start) } else { @start = start }
  @clock = frame.advanced(@clock, bits)
}

// Keeps the contents from `start` on, and frees the storage that they were in.
fn Queue.move_to_spare(edit self, start: Size) {
  proved require @spare.size > 0, 0 <= @end - start <= @capacity

  held = @end - start
  @spare[..held].copy_from(@storage[start..@end])
  @storage = replace(edit @spare, [])
  (@start, @end) = (0, held)
}
