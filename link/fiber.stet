// One input of the receiver. It locks onto whichever lane is plugged into it, and reads its frames.

must only panic explicitly

import ./blame { DelayLimit }
import ./blocks { Scrambled, Words, frame_bits }
import ./fading { Fading }
import ./frame { Counter, Marker, StreamId }
import ./past { Past }
import ./queue { Capacity, Queue }
import ./repair
import ./run { Arrival }

// Either of these loses the lock. A slip spoils the headers, unless it's by a whole number of
// blocks, while a flipped bit spoils one header or at most two frames.
const wrong_headers_to_unlock = 16
const damaged_frames_to_unlock = 3

// Totals since the receiver was made. They only count what was read while the fiber was locked.
pub data Counts {
  good_frames: Counter = 0,
  repaired_frames: Counter = 0,  // These count as good too.
  damaged_frames: Counter = 0,
  wrong_headers: Counter = 0,
  lock_losses: Counter = 0,
}

// Whether the frame that one read added to the totals was flawed. It's empty if none was added.
spec fn Counts.frames_since(self, before: Counts, has_repair: Bool) -> [Bool] {
  if @damaged_frames > before.damaged_frames { return [true] }
  if @good_frames <= before.good_frames { return [] }
  has_wrong_header = @wrong_headers > before.wrong_headers
  [@repaired_frames > before.repaired_frames or (has_repair and has_wrong_header)]
}

type State =
  | hunting
  | confirming        // A frame's start has been found, and the lock depends on its checksum.
  | holding(Arrival)  // That frame is in `words`, waiting for the rest of its row.
  | locked(Arrival)   // That frame has been released, and the next is due.

pub type Fiber {
  pub readonly queue: Queue,
  words: Words = [0; 1024],
  pub readonly counts: Counts = Counts {},
  pub readonly fading: Fading = Fading(),
  pub readonly past: Past = Past(),
  state: State = :hunting,
  damaged_in_a_row: Counter = 0,
}
  claim if @state is :holding(arrival) { arrival.clock <= @queue.clock }

pub fn Fiber.new(capacity: Capacity) -> Fiber { Fiber { queue: Queue(capacity) } }

pub fn Fiber.resize(edit self, capacity: Capacity) {
  claim @queue.capacity == capacity and @is_resized(old self)

  @queue.resize(capacity)
}

// It has an earlier fiber's lock, totals, fading and waiting signal, in a queue of any size.
pub spec fn Fiber.is_resized(self, earlier: Fiber) -> Bool {
  identical(self, Fiber { ..earlier, queue: @queue })
    and @queue.contents() == earlier.queue.contents()
    and @queue.clock == earlier.queue.clock
}

// Takes as much of the chunk as fits, and returns how much that was.
pub fn Fiber.push(edit self, chunk: [u8]) -> Size {
  claim result == min(chunk.size, (old self).queue.room())
  claim @queue.bytes_pushed() == (old self).queue.bytes_pushed() + result
  claim @queue.capacity == (old self).queue.capacity

  @queue.push(chunk)
}

// The latest good frame, or none if the fiber is unlocked.
pub fn Fiber.lock(self) -> Arrival? {
  match @state {
    :hunting | :confirming => none
    :holding(arrival) | :locked(arrival) => arrival
  }
}

pub fn Fiber.stream_id(self) -> StreamId? { @lock()?.stream_id() }

pub fn Fiber.held(self) -> Arrival? {
  if @state is :holding(arrival) { arrival } else { none }
}

pub fn Fiber.release(edit self) {
  claim @held() is none and @lock() == (old self).lock()
  claim @follows(old self)
  claim if (old self).held() is none {
    identical(self, old self)
  } else {
    @work_left() < (old self).work_left()
  }

  if @state is :holding(arrival) { @state = :locked(arrival) }
}

// The held frame is of the lane that carries this byte of a row.
pub spec fn Fiber.carries(self, at: Int) -> Bool {
  @held() is some(held) and frame.lane_of(at, held.marker.lane_count) == held.marker.lane
}

pub spec fn Fiber.holds_share_of(self, row: [u8]) -> Bool {
  @held() is some(held) and frame.has_share(@words, held.marker.lane, held.marker.lane_count, row)
}

// Copies the held frame into its row, and releases it.
pub fn Fiber.deliver(edit self, edit row: [u8]) {
  require @held() is some(held) and row.size == held.marker.lane_count * frame.payload_bytes

  claim @follows(old self) and @work_left() < (old self).work_left()
  claim (old self).holds_share_of(row)
  claim every at in 0..row.size { (old self).carries(at) or row[at] == (old row)[at] }

  arrival = @held() else panic("only a held frame can be delivered")
  frame.gather(@words, arrival.marker.lane, arrival.marker.lane_count, edit row)
  @past.add_delivery(arrival)
  @release()
}

// The soonest that any frame which it has yet to release can have arrived.
pub fn Fiber.clock(self) -> Counter { @held()?.clock else @queue.clock }

pub fn Fiber.can_step(self) -> Bool {
  @queue.has(if @state is :hunting { blocks.search_bits } else { blocks.read_bits })
}

// Every step and every release makes this smaller, which is why a receiver can't hang. A search can
// end without skipping a bit, so it counts too.
pub spec fn Fiber.work_left(self) -> Int {
  claim result >= 0

  2 * max(8 * @queue.bytes_pushed() - @queue.clock, 0)
    + if @state is :hunting | :holding(_) { 1 } else { 0 }
}

// It's what an earlier fiber has become, with no more input.
pub spec fn Fiber.follows(self, earlier: Fiber) -> Bool {
  @queue.capacity == earlier.queue.capacity
    and @queue.bytes_pushed() == earlier.queue.bytes_pushed()
    and @work_left() <= earlier.work_left()
}

// Searches or reads the next frame's worth of signal. `scrambled` is scratch space, which fibers
// share because that's faster than clearing it for each frame.
pub fn Fiber.step(edit self, limit: DelayLimit, edit scrambled: Scrambled) {
  require @held() is none, @can_step()

  claim @follows(old self) and @work_left() < (old self).work_left()

  if @state is :hunting { @hunt() } else { @read(limit, edit scrambled) }
}

fn Fiber.hunt(edit self) {
  require @queue.has(blocks.search_bits)

  skip = blocks.find_frame(@queue.window(), @queue.shift())
  @queue.skip(skip else frame_bits)
  if skip is not none { @state = :confirming }
}

fn Fiber.read(edit self, limit: DelayLimit, edit scrambled: Scrambled) {
  require @queue.has(blocks.read_bits)
  proved require @held() is none

  spec signal = (old self).queue.contents()
  spec start = (old self).queue.shift() + blocks.block_bits
  spec keeps_edges = blocks.wrong_headers(signal, start) < 16

  // It holds a frame with repair off exactly when the next one on the fiber passes its checksum and
  // has few enough wrong headers, and then it has that frame's marker and payload.
  claim every words: Words {
    if blocks.descrambles_to(signal, start, words) {
      (every marker: Marker {
        marker.row.has_repair
          or (@held()?.marker == marker) == (keeps_edges and frame.is_sealed(words, marker))
      }) and if @held()?.marker.row.has_repair == false { @words[4..] == words[4..] }
    }
  }

  // One with repair on needs as few wrong headers, and has to pass its checksum once it's mended.
  claim if @held() is some(arrival) and arrival.marker.row.has_repair {
    keeps_edges and repair.is_restored(scrambled, @words, arrival.marker)
  }

  claim if @held() is some(arrival) {
    arrival.clock == (old self).queue.clock and @damaged_in_a_row == 0
  }

  // Anything else loses the lock at 16 wrong headers, or as the third damaged frame in a row.
  claim if @held() is none {
    (@lock() is not none)
        == ((old self).lock() is not none and keeps_edges and old @damaged_in_a_row < 2)
      and if @lock() is not none { @damaged_in_a_row == old @damaged_in_a_row + 1 }
  }

  // Fading sees exactly the frames that go into the totals, and which were flawed.
  claim @fading.frames()
    == (old @fading).frames()
      + @counts.frames_since(old @counts, @held()?.marker.row.has_repair == true)

  spec window = @queue.window()
  clock = @queue.clock
  wrong_headers = blocks.read_frame(@queue.window(), @queue.shift(), edit scrambled, edit @words)
  proof blocks.reads_alike(signal, start, window, @queue.shift(), @words)
  @queue.skip(frame_bits)
  has_edges = wrong_headers < wrong_headers_to_unlock
  opened = if has_edges { repair.open(edit scrambled, edit @words) } else { none }

  if opened is some(good) {
    arrival = Arrival { marker: good.marker, clock }
    was_locked = @lock() is not none
    @past.add_frame(arrival, was_locked, follows_damage: @damaged_in_a_row > 0, limit: limit)
    @state = :holding(arrival)
    @damaged_in_a_row = 0
    @counts.good_frames = frame.advanced(@counts.good_frames, 1)
    @counts.wrong_headers = frame.advanced(@counts.wrong_headers, wrong_headers)
    if good.was_repaired {
      @counts.repaired_frames = frame.advanced(@counts.repaired_frames, 1)
    }

    is_flawed = good.was_repaired or (good.marker.row.has_repair and wrong_headers > 0)
    @fading.add_frame(is_flawed)
  } else if @lock() is none {
    @state = :hunting
  } else {
    @damaged_in_a_row = frame.advanced(@damaged_in_a_row, 1)
    @counts.damaged_frames = frame.advanced(@counts.damaged_frames, 1)
    @counts.wrong_headers = frame.advanced(@counts.wrong_headers, wrong_headers)
    @fading.add_frame(is_flawed: true)
    if not has_edges or @damaged_in_a_row >= damaged_frames_to_unlock {
      @state = :hunting
      @past.add_lock_loss(clock)
      @counts.lock_losses = frame.advanced(@counts.lock_losses, 1)
    }
  }
}
