// Rebuilds one stream of bytes from several lanes, which may be delayed and in any order.
//
// A lane is one of the sender's outputs, and a fiber is one of the receiver's inputs. Every fiber
// is sampled from the same moment at the same rate, lit or not, so a delay shows as extra bits in
// front of its signal.

pub module

must only panic explicitly

import ./link/blame
import ./link/deskew
import ./link/fiber { Fiber }
import ./link/frame { Row, max_lanes, payload_bytes }
import ./link/health
import ./link/monitor { Monitor }
import ./link/progress { Progress }
import ./link/restart { History }
import ./link/sender

pub type RowSize = frame.RowSize

pub type Sender = sender.Sender
pub type Gap = progress.Gap
pub type Health = health.Health
pub type Status = health.Status
pub type Counts = fiber.Counts
pub type Counter = frame.Counter
pub type Lane = frame.Lane
pub type LaneCount = frame.LaneCount
pub type StreamId = frame.StreamId
pub type DelayLimit = blame.DelayLimit

// In bytes.
pub type LeadLimit = Int where 0 <= it <= 1 << 28

// Positions count bytes from the start of the sender's stream.
pub type Event =
  | bytes([u8])     // The next part of the stream.
  | aligned         // The lanes have lined up, for the first time or after a stall.
  | stalled(Int)    // Delivery has stopped at this position, and a gap may have begun.
  | gap(Gap)        // These bytes are lost, and the stream goes on after them.
  | rewound(Int)    // The stream has gone back to this position, which is 0 if its id has changed.
  | status(Health)  // A fiber's status or fading has changed. Each starts as `unlocked`.

// A fiber would have been given this many fewer bytes than another, which is over `max_lead`.
pub data InputBehind { fiber: Size, bytes: Int }

InputBehind is Shown {
  fn text(self) -> Text {
    "fiber {@fiber} is {@bytes} bytes behind another, which is over max_lead"
  }
}

// All of its memory is allocated when it's made, or when its limit is set.
pub type Receiver {
  pub readonly lane_count: LaneCount,
  pub readonly max_delay: DelayLimit,
  pub readonly max_lead: LeadLimit,
  pub readonly is_aligned: Bool = false,
  progress: Progress = Progress(),
  fibers: List<Fiber>,
  history: History = History(),
  monitor: Monitor,
  output: List<u8>,
} where fibers.size == lane_count and output.size == lane_count * payload_bytes
  claim every fiber in @fibers {
    fiber.queue.capacity == deskew.bytes_in_flight(@max_delay) + @max_lead
  }

// `max_delay` is how many bits a lane may be behind the earliest one. `max_lead` is how many more
// bytes one fiber may have been given than another.
pub fn Receiver.new(
  lane_count: LaneCount,
  max_delay: DelayLimit,
  max_lead: LeadLimit = 4096,
) -> Receiver {
  capacity = deskew.bytes_in_flight(max_delay) + max_lead
  fibers = List.filled_by(lane_count, _ => Fiber(capacity))
  output = List.filled(lane_count * payload_bytes, u8(0))
  Receiver { lane_count, max_delay, max_lead, fibers, monitor: Monitor(max_delay), output }
}

// Changes the limit on delay, and the queues' size with it. Health follows at once, and any events
// come when the receiver next gets further in the signal. If a fiber has more signal waiting than
// now fits, that takes extra memory until it's been read.
pub fn Receiver.set_max_delay(edit self, max_delay: DelayLimit) {
  claim @max_delay == max_delay and @max_lead == old @max_lead
  claim if max_delay == old @max_delay { identical(self, old self) }

  // Nothing is cleared or lost.
  claim @position() == (old self).position() and @is_aligned == old @is_aligned
  claim every i, fiber in @fibers { fiber.is_resized((old @fibers)[i]) }

  if max_delay == @max_delay { return }
  capacity = deskew.bytes_in_flight(max_delay) + @max_lead
  for edit fiber in @fibers { fiber.resize(capacity) }
  @max_delay = max_delay
}

// Takes the next chunk of each fiber, and calls `visit` with each event. The chunks can be of any
// size, as long as no fiber's total so far is more than `max_lead` behind another's. If one would
// be, it fails and takes nothing.
pub fn Receiver.receive(edit self, chunks: [[u8]], visit: fn(Event)) fails InputBehind {
  require chunks.size == @lane_count

  claim fails == not (old self).is_balanced(chunks)
  claim if fails { identical(self, old self) }
  claim if succeeds {
    every fiber, chunk in chunks {
      @bytes_taken(fiber) == (old self).bytes_taken(fiber) + chunk.size
    }
  }

  // Any extra memory that a lower limit left has been freed.
  claim if succeeds {
    every fiber in @fibers { not fiber.queue.is_overfull() }
  }

  @check_balance(chunks)
  var offsets: [Size; max_lanes] = [0; max_lanes]
  loop {
    invariant every i in 0..chunks.size {
      offsets[i] <= chunks[i].size and @bytes_taken(i) == (old self).bytes_taken(i) + offsets[i]
    }

    decreases bytes_left(chunks, offsets)

    @poll(visit)
    fiber = @waiting_for() else panic("poll only stops for input")
    if offsets[fiber] == chunks[fiber].size {
      // The others have been read nearly as far as this one goes, and none has over `max_lead`
      // more.
      prove every i in 0..chunks.size {
        chunks[i].size - offsets[i] <= @fibers[i].queue.room()
          and not @fibers[i].queue.is_overfull()
      } by {
        deskew.queue_has_room(@fibers, @max_delay, fiber, i)
      }

      break
    }

    offsets[fiber] += @push(fiber, chunks[fiber][offsets[fiber]..])
  }

  for fiber, chunk in chunks {
    // The fibers before this one have taken their whole chunks, and the rest have room to.
    invariant every i in 0..fiber {
      @bytes_taken(i) == (old self).bytes_taken(i) + chunks[i].size
    }

    invariant every i in fiber..chunks.size {
      offsets[i] <= chunks[i].size
        and chunks[i].size - offsets[i] <= @fibers[i].queue.room()
        and @bytes_taken(i) == (old self).bytes_taken(i) + offsets[i]
    }

    rest = chunk[offsets[fiber]..]
    if @push(fiber, rest) < rest.size { panic("a queue holds the delay limit and the lead") }
  }
}

// How many bytes of a fiber's signal it has been given.
pub spec fn Receiver.bytes_taken(self, fiber: Int) -> Int {
  require 0 <= fiber < @lane_count

  @fibers[fiber].queue.bytes_pushed()
}

// With these chunks, no fiber would have been given over `max_lead` more bytes than another.
pub spec fn Receiver.is_balanced(self, chunks: [[u8]]) -> Bool {
  require chunks.size == @lane_count

  every a in 0..chunks.size {
    every b in 0..chunks.size {
      @bytes_taken(a) + chunks[a].size - (@bytes_taken(b) + chunks[b].size) <= @max_lead
    }
  }
}

fn Receiver.check_balance(self, chunks: [[u8]]) fails InputBehind {
  require chunks.size == @lane_count

  claim fails == not @is_balanced(chunks)

  var most = 0, least = Int.max_value(), slowest = 0
  spec var fastest = 0
  for fiber, chunk in chunks {
    invariant every i in 0..fiber { least <= @bytes_taken(i) + chunks[i].size <= most }
    invariant if fiber == 0 {
      most == 0 and least == Int.max_value()
    } else {
      least == @bytes_taken(slowest) + chunks[slowest].size
        and most == @bytes_taken(fastest) + chunks[fastest].size
    }

    total = @fibers[fiber].queue.bytes_pushed() + chunk.size
    spec fastest = if total >= most { fiber } else { fastest }
    most = max(most, total)
    if total < least { (least, slowest) = (total, fiber) }
  }

  if most - least > @max_lead { fail InputBehind { fiber: slowest, bytes: most - least } }
}

// `push`, `poll` and `waiting_for` are for a caller that can read each fiber on demand.

// Queues as much of a fiber's chunk as fits, and returns how many bytes that was. Offer the rest
// again later.
pub fn Receiver.push(edit self, fiber: Size, chunk: [u8]) -> Size {
  require fiber < @lane_count

  claim result == min(chunk.size, (old @fibers)[fiber].queue.room())
  claim @bytes_taken(fiber) == (old self).bytes_taken(fiber) + result
  claim every other in 0..@lane_count {
    other == fiber or identical(@fibers[other], (old @fibers)[other])
  }

  @fibers[fiber].push(chunk)
}

// After `poll`, this is a fiber that it needs more of, and that fiber's queue has room.
pub fn Receiver.waiting_for(self) -> Size? {
  claim if result is some(fiber) { fiber < @lane_count }
  claim if result is some(fiber) { @fibers[fiber].queue.room() > 0 }

  deskew.starved(@fibers, @max_delay)
}

// Works through what's queued, and calls `visit` with each event, until it needs more input.
pub fn Receiver.poll(edit self, visit: fn(Event)) {
  claim @waiting_for() is not none
  claim deskew.all_follow(@fibers, old @fibers)

  while @waiting_for() is none {
    decreases deskew.work_left(@fibers)

    // What a new limit has changed is reported first, since the round could change it again.
    if @monitor.reported.limit != @max_delay {
      @monitor.update(@fibers, @max_delay, report => visit(:status(report)))
    }

    spec before = @fibers
    complete = deskew.run_round(edit @fibers, edit @history, @max_delay)

    // From one complete row to the next, every fiber stays `ok`, so only fading can change.
    if complete is none or not @is_aligned or @monitor.reported.has_fading_changed(@fibers) {
      @monitor.update(@fibers, @max_delay, report => visit(:status(report)))
    }

    if complete is some(row) {
      @deliver(row, visit)
    } else if @is_aligned {
      @is_aligned = false
      visit(:stalled(@position()))
    }

    proof deskew.advancing_leaves_less(@fibers, before)
  }
}

// Each fiber's health, as far as its signal has been read.
pub fn Receiver.health(self) -> List<Health> {
  var all = List<Health>()
  @monitor.survey(@fibers, @max_delay, report => all.push(report))
  all
}

// Where the next byte should be in the stream.
pub fn Receiver.position(self) -> Int { @progress.position }

// This is the only place that bytes come out.
fn Receiver.deliver(edit self, row: Row, visit: fn(Event)) {
  proved require deskew.is_complete(row, @fibers, @max_delay)

  claim deskew.all_follow(@fibers, old @fibers) and deskew.has_advanced(@fibers, old @fibers)

  if not @is_aligned {
    @is_aligned = true
    @monitor.forget_blame()
    visit(:aligned)
  }

  // A new stream is counted from its first byte, so whatever was missed of it is a gap.
  if @progress.follow(row.stream_id) { visit(:rewound(0)) }

  match @progress.pass(row) {
    :seamless => {}
    :gap(gap) => visit(:gap(gap))
    :rewound => visit(:rewound(row.position))
  }

  @gather(row)
  bytes = @output.slice(0, row.size) else panic("a complete row has this receiver's lane count")
  if bytes.size > 0 { visit(:bytes(bytes)) }
}

// Puts the held frames together, and releases them.
fn Receiver.gather(edit self, row: Row) {
  proved require deskew.is_complete(row, @fibers, @max_delay)

  claim deskew.all_follow(@fibers, old @fibers) and deskew.has_advanced(@fibers, old @fibers)

  // No row is made from streams with different ids.
  claim every a in old @fibers {
    every b in old @fibers { a.stream_id() == b.stream_id() }
  }

  // Nor from frames with repair on and off.
  claim every a in old @fibers {
    every b in old @fibers {
      a.held()?.marker.row.has_repair == b.held()?.marker.row.has_repair
    }
  }

  // Each byte comes from the frame of its own lane, so none is left over from an earlier row.
  claim every fiber in old @fibers { fiber.holds_share_of(@output) }
  claim every at in 0..@output.size {
    any fiber in old @fibers { fiber.carries(at) }
  } by {
    deskew.has_every_lane(row, old @fibers, @max_delay, frame.lane_of(at, @lane_count))
  }

  for done, edit fiber in @fibers {
    invariant every i in 0..done { (old @fibers)[i].holds_share_of(@output) }

    fiber.deliver(edit @output)
  }
}

spec fn bytes_left(chunks: [[u8]], offsets: [Size]) -> Int {
  require chunks.size <= offsets.size

  claim result >= 0

  last = chunks.last() else return 0
  bytes_left(chunks[..chunks.size - 1], offsets) + max(last.size - offsets[chunks.size - 1], 0)
}
