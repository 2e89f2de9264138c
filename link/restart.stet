// Tells a restarted sender's old stream from its new one.
//
// A restart reaches each fiber at a different moment. Meanwhile the new stream's frames have to
// wait, and the old one's have to go. Ids have no order, so they don't say which is which.

must only panic explicitly

import ./blame { DelayLimit }
import ./fiber { Fiber }
import ./frame { max_lanes }
import ./run { Arrival, Reading }

// A fiber's lags on up to three streams. Its delay can be measured against any fiber that has a lag
// on one of the same.
data Lags {
  latest: Reading,
  // On the stream before, unless all the fibers have been on one stream since. This can't stand in
  // for a run's `previous_stream`, which is never cleared and which sees every change. These are
  // only taken while the link is down, and forged frames can change streams without bringing it
  // down.
  earlier: Reading? = none,
  // On the last stream that every fiber carried at once, or else on this fiber's first. So two
  // fibers have a stream in common, however many restarts apart they get.
  common: Reading,
}

fn Lags.then(self, reading: Reading) -> Lags {
  Lags {
    latest: reading,
    earlier: if reading.stream_id == @latest.stream_id { @earlier } else { @latest },
    common: if reading.stream_id == @common.stream_id { reading } else { @common },
  }
}

fn Lags.readings(self) -> [Reading?; 3] { [@latest, @earlier, @common] }

// How far one fiber was behind another, on the last stream that both are known to have carried.
fn delay_between(mine: Lags?, theirs: Lags?) -> Int? {
  for a in try mine?.readings() {
    for b in try theirs?.readings() {
      if a is some(ours) and b is some(other) and ours.stream_id == other.stream_id {
        return ours.lag - other.lag
      }
    }
  }

  none
}

// What has been seen of the link while it was down.
pub type History {
  lags: [Lags?; max_lanes] = [none; max_lanes],
  lowest_limit: DelayLimit? = none,  // A limit that's higher than this counts as raised.
}

pub fn History.new() -> History { History {} }

// It's enough to call this in each round that makes no row, since a sender's new stream costs one.
pub fn History.update(edit self, fibers: [Fiber], limit: DelayLimit) {
  require fibers.size <= max_lanes

  @lowest_limit = min(@lowest_limit else limit, limit)
  is_one_stream = fibers.all(fiber => fiber.past.run?.stream_id == fibers[0].past.run?.stream_id)
  for i, fiber in fibers {
    run = fiber.past.run else continue
    reading = Reading { stream_id: run.stream_id, lag: run.lag }
    @lags[i] = if @lags[i] is some(lags) and not is_one_stream {
      lags.then(reading)
    } else {
      Lags { latest: reading, common: reading }
    }
  }
}

// Whether fiber `i` holds a frame that was sent before one of another stream.
pub fn History.is_superseded(self, i: Size, fibers: [Fiber], limit: DelayLimit) -> Bool {
  require i < fibers.size <= max_lanes

  mine = fibers[i].held() else return false
  for j, other in fibers {
    theirs = other.held() else continue
    if theirs.stream_id() == mine.stream_id() { continue }
    if @way_to_order(i, j, limit).puts_first(mine, theirs, fibers) { return true }
  }

  false
}

// How to tell which of two fibers' frames was sent first, when their streams differ.
type Ordering =
  | measure(Int)       // Allow for this delay of the first fiber behind the second.
  | guess(DelayLimit)  // Suppose that one stream follows the other, with delays within this limit.

// A wrong guess costs rows for as long as the limit that it's made under. So a limit that's been
// raised is never used for guessing, and only lets a frame wait out a delay that was measured.
fn History.way_to_order(self, i: Size, j: Size, limit: DelayLimit) -> Ordering {
  require i < max_lanes, j < max_lanes

  lowest = @lowest_limit else limit
  is_raised = limit > lowest
  if is_raised and delay_between(@lags[i], @lags[j]) is some(delay) { return :measure(delay) }
  :guess(lowest)
}

fn Ordering.puts_first(self, mine: Arrival, theirs: Arrival, fibers: [Fiber]) -> Bool {
  match self {
    :measure(delay) => mine.clock - theirs.clock < delay
    :guess(limit) => seems_older(mine, theirs, fibers, limit)
  }
}

// Guesses whether a frame is from before a restart that has already reached another's fiber.
fn seems_older(mine: Arrival, theirs: Arrival, fibers: [Fiber], limit: DelayLimit) -> Bool {
  if not can_precede(mine, theirs, limit) { return false }
  if not can_precede(theirs, mine, limit) { return true }

  // Both streams are young enough to be the new one.
  has_left = has_switched(fibers, mine, theirs)
  if has_left != has_switched(fibers, theirs, mine) { return has_left }
  start_of(mine, fibers) < start_of(theirs, fibers)
}

// Whether a fiber could go on from `first` to another stream, and be within the limit of `second`.
// A frame's lag is when its stream began to arrive.
fn can_precede(first: Arrival, second: Arrival, limit: DelayLimit) -> Bool {
  first.stream_id() != second.stream_id() and first.clock - second.lag() <= limit
}

fn has_switched(fibers: [Fiber], from: Arrival, to: Arrival) -> Bool {
  fibers.any(
    fiber => fiber.past.run?.previous_stream == from.stream_id()
      and fiber.stream_id() == to.stream_id()
  )
}

// When a frame's stream first came on any fiber. This allows for the fibers' delays, if the link
// has ever aligned and so shown what they are.
fn start_of(arrival: Arrival, fibers: [Fiber]) -> Int {
  var start = Int.max_value()
  for fiber in fibers {
    if fiber.lock() is some(latest) and latest.stream_id() == arrival.stream_id() {
      start = min(start, latest.lag() - (fiber.past.place.working?.lag else 0))
    }
  }

  start
}
