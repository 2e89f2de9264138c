// Tells a restarted sender's old stream from its new one.
//
// A restart reaches each fiber at a different moment. Meanwhile the new stream's frames have to
// wait, and the old one's have to go. Ids have no order, so they don't say which is which.

must only panic explicitly

import ./blame { DelayLimit }
import ./fiber { Fiber }
import ./frame { max_lanes }
import ./run { Arrival, Run }

// The runs that are remembered of one fiber. Each is the last on its stream.
data Past {
  latest: Run,
  previous: Run? = none,
  // On the last stream that every fiber carried at once, or else on this fiber's first. So two
  // fibers have a stream in common, however many restarts apart they get.
  common: Run,
}

fn Past.then(self, run: Run) -> Past {
  Past {
    latest: run,
    previous: if run.stream_id == @latest.stream_id { @previous } else { @latest },
    common: if run.stream_id == @common.stream_id { run } else { @common },
  }
}

fn Past.runs(self) -> [Run?; 3] { [@latest, @previous, @common] }

// How far one fiber was behind another, on the last stream that both are known to have carried.
fn delay_between(mine: Past?, theirs: Past?) -> Int? {
  for a in try mine?.runs() {
    for b in try theirs?.runs() {
      if a is some(ours) and b is some(other) and ours.stream_id == other.stream_id {
        return ours.lag - other.lag
      }
    }
  }

  none
}

// Which streams the fibers have carried.
pub type History {
  pasts: [Past?; max_lanes] = [none; max_lanes],
  lowest_limit: DelayLimit = 1 << 30,  // Of those under which the link has been down.
}

pub fn History.new() -> History { History {} }

// It's enough to call this in each round that makes no row, since a new stream costs one.
pub fn History.update(edit self, fibers: [Fiber], limit: DelayLimit) {
  require fibers.size <= max_lanes

  @lowest_limit = min(@lowest_limit, limit)
  is_one_stream = fibers.all(fiber => fiber.past.run?.stream_id == fibers[0].past.run?.stream_id)
  for i, fiber in fibers {
    run = fiber.past.run else continue
    @pasts[i] = if @pasts[i] is some(past) and not is_one_stream {
      past.then(run)
    } else {
      Past { latest: run, common: run }
    }
  }
}

// Whether fiber `i` holds a frame that was sent before one of another stream.
//
// A wrong guess costs rows for as long as the limit that it's made under. So a limit that's been
// raised is never used for guessing, and only lets a frame wait out a delay that was measured.
pub fn History.is_superseded(self, i: Size, fibers: [Fiber], limit: DelayLimit) -> Bool {
  require i < fibers.size <= max_lanes

  mine = fibers[i].held() else return false
  for j, other in fibers {
    theirs = other.held() else continue
    if theirs.stream_id() == mine.stream_id() { continue }
    if limit > @lowest_limit and delay_between(@pasts[i], @pasts[j]) is some(delay) {
      if mine.clock - theirs.clock < delay { return true }
    } else if seems_older(mine, theirs, fibers, @lowest_limit) {
      return true
    }
  }

  false
}

// Guesses whether a frame is from before a restart that has already reached another's fiber.
fn seems_older(mine: Arrival, theirs: Arrival, fibers: [Fiber], limit: DelayLimit) -> Bool {
  if not can_precede(mine, theirs, limit) { return false }
  if not can_precede(theirs, mine, limit) { return true }

  // Both streams are young enough to be the new one.
  has_left = has_switched(fibers, mine, theirs)
  if has_left != has_switched(fibers, theirs, mine) { return has_left }
  start_of(mine, fibers) < start_of(theirs, fibers)
}

// Whether a fiber could go on from `first` to another stream, and be within the limit of `second`.
// A frame's lag is when its stream began to arrive.
fn can_precede(first: Arrival, second: Arrival, limit: DelayLimit) -> Bool {
  first.stream_id() != second.stream_id() and first.clock - second.lag() <= limit
}

fn has_switched(fibers: [Fiber], from: Arrival, to: Arrival) -> Bool {
  fibers.any(
    fiber => fiber.past.run?.previous_stream == from.stream_id()
      and fiber.stream_id() == to.stream_id()
  )
}

// When a frame's stream first came on any fiber. This allows for the fibers' delays, if the link
// has ever aligned and so shown what they are.
fn start_of(arrival: Arrival, fibers: [Fiber]) -> Int {
  var start = Int.max_value()
  for fiber in fibers {
    if fiber.lock() is some(latest) and latest.stream_id() == arrival.stream_id() {
      start = min(start, latest.lag() - (fiber.past.place.working?.lag else 0))
    }
  }

  start
}
