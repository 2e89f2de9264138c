// Decides which fibers are `wrong_stream`, when several streams run side by side. `is_wrong` has
// the whole decision.
//
// A restart also puts two streams on the fibers at once, but for no longer than the limit. So two
// streams are only *rivals* once they've run side by side for longer than that.

must only panic explicitly

import ./allowances { lock_spread_bits }
import ./blame { DelayLimit }
import ./blocks { frame_bits }
import ./fiber { Fiber }
import ./frame { StreamId, max_lanes }
import ./run { Run }
import ./trust { EarlyFibers }

// For each `wrong_stream` fiber, how many bits its stream is known to have run beside another. It's
// 0 for the rest. A verdict only stands while that's over the limit, which may have been raised.
pub type Rivalries { bits: [Int; max_lanes] = [0; max_lanes] }

pub fn Rivalries.new() -> Rivalries { Rivalries {} }

// Remembers a fiber's latest verdict.
pub fn Rivalries.set(edit self, i: Size, is_wrong: Bool, fibers: [Fiber], limit: DelayLimit) {
  require i < fibers.size <= max_lanes

  @bits[i] = if is_wrong { max(@bits[i], rivalry_of(fibers[i], fibers, limit)) } else { 0 }
}

// Returns whether each fiber is `wrong_stream`.
pub fn find_wrong(
  fibers: [Fiber],
  rivalries: Rivalries,
  early: EarlyFibers,
  limit: DelayLimit,
) -> [Bool; max_lanes] {
  require fibers.size <= max_lanes

  var wrong = [false; max_lanes]
  if not has_several_streams(fibers) { return wrong }

  var runs: [Run?; max_lanes] = [none; max_lanes]
  for i, fiber in fibers { runs[i] = counted_run(fiber, fibers.size) }
  for i in 0..fibers.size {
    was_wrong = rivalries.bits[i] > limit
    wrong[i] = is_wrong(i, was_wrong, runs[..fibers.size], fibers, early, limit)
  }

  wrong
}

// `runs` has each fiber's `counted_run`.
fn is_wrong(
  i: Size,
  was_wrong: Bool,
  runs: [Run?],
  fibers: [Fiber],
  early: EarlyFibers,
  limit: DelayLimit,
) -> Bool {
  require i < fibers.size <= max_lanes, runs.size == fibers.size

  // It takes two streams that were on the fibers together for longer than the limit.
  claim if result and not was_wrong {
    runs[i] is some(mine) and any a in runs {
      any b in runs {
        a is some(ours)
          and b is some(theirs)
          and ours.stream_id == mine.stream_id
          and overlap(ours, theirs) > limit
      }
    }
  }

  // Then it's wrong exactly when it's in a minority or a tie, unless a break excuses it.
  claim if runs[i] is some(mine)
      and (any entry in runs { entry is some(theirs) and overlap(mine, theirs) > limit })
      and none_has_just_left(mine, runs, limit) {
    result
      == (lacks_a_lead(mine.stream_id, runs)
        and (was_wrong or not is_excused_by_a_break(i, runs, fibers, early, limit)))
  }

  mine = runs[i] else return false
  if not is_outvoted(mine, runs, limit) { return false }

  // A verdict stands while the fiber is outvoted, or else each restart would clear it for a time.
  if was_wrong { return true }

  // A new one waits until it can't be down to a restart, a pause or an overrun.
  has_rival(mine.stream_id, runs, limit, _ => true)
    and not is_excused_by_a_break(i, runs, fibers, early, limit)
}

// Whether another stream is on as many fibers as this one. A fiber that has only just left this
// stream still votes for it, as that may be a restart.
fn is_outvoted(mine: Run, runs: [Run?], limit: DelayLimit) -> Bool {
  require runs.size <= max_lanes

  claim if runs.has(mine) and none_has_just_left(mine, runs, limit) {
    result == lacks_a_lead(mine.stream_id, runs)
  }

  var ballot = Ballot {}
  for at, entry in runs {
    invariant if none_has_just_left(mine, runs, limit) {
      every id: StreamId { ballot.count(id) == carriers(id, runs[..at]) }
    }

    run = entry else continue
    has_just_left = run.previous_stream == mine.stream_id and time_beside(mine, run) <= limit
    ballot.vote_for(if has_just_left { mine.stream_id } else { run.stream_id })
  }

  ballot.is_lost_by(mine.stream_id)
}

// Whether a stream has run for longer than the limit beside another that passes the test.
fn has_rival(
  stream_id: StreamId,
  runs: [Run?],
  limit: DelayLimit,
  passes: pure fn(StreamId) -> Bool,
) -> Bool {
  runs.any(a => {
    ours = a else return false
    ours.stream_id == stream_id
      and runs.any(
        b => b is some(theirs) and passes(theirs.stream_id) and time_beside(ours, theirs) > limit
      )
  })
}

// Whether a fiber would win with the vote of every fiber that may be from its sender. A restart or
// a pause reaches those at different moments, so they can be unlocked, or on another stream, for as
// long as the limit.
fn is_excused_by_a_break(
  i: Size,
  runs: [Run?],
  fibers: [Fiber],
  early: EarlyFibers,
  limit: DelayLimit,
) -> Bool {
  require i < fibers.size <= max_lanes, runs.size == fibers.size

  // A fiber that has been early can be away for longer, so it doesn't count against one that
  // hasn't.
  var trusted: [Run?; max_lanes] = [none; max_lanes]
  for j, run in runs {
    if early.has(i) or not early.has(j) { trusted[j] = run }
  }

  ours = runs[i]?.stream_id else return true
  var ballot = Ballot {}
  for j, other in fibers {
    is_on_rival_stream = other.past.run?.stream_id is some(theirs)
      and theirs != ours
      and has_rival(ours, trusted[..runs.size], limit, id => id == theirs)
    if is_on_rival_stream {
      if trusted[j] is some(run) { ballot.vote_for(run.stream_id) }
    } else if runs[j] is not none or may_share_break(other, fibers[i], limit) {
      ballot.vote_for(ours)
    }
  }

  not ballot.is_lost_by(ours)
}

// Whether one fiber is unlocked by a break that the other may be about to reach, or just past.
fn may_share_break(unlocked: Fiber, locked: Fiber, limit: DelayLimit) -> Bool {
  latest = locked.lock() else return false

  // A short break in one stream needn't cost every fiber its lock.
  is_one_stream = unlocked.past.run?.stream_id == latest.stream_id()
  passed_at = if is_one_stream { locked.past.last_break.end } else { locked.past.lock_changed_at }
  time_apart = min(unlocked.clock(), latest.clock) - max(unlocked.past.lock_changed_at, passed_at)
  unlocked.lock() is none and time_apart <= limit + lock_spread_bits
}

// The streams that have been voted for, once for each vote.
type Ballot { votes: [StreamId; max_lanes] = [0; max_lanes], size: Size = 0 }
  where size <= max_lanes

fn Ballot.vote_for(edit self, stream_id: StreamId) {
  require @size < max_lanes

  claim @votes[..@size] == (old @votes)[..old @size] + [stream_id]

  @votes[@size] = stream_id
  @size += 1
}

fn Ballot.count(self, stream_id: StreamId) -> Size {
  @votes[..@size].count(vote => vote == stream_id)
}

// Whether another stream has as many votes as this one.
fn Ballot.is_lost_by(self, stream_id: StreamId) -> Bool {
  claim result == any other: StreamId {
    other != stream_id and @count(other) >= max(@count(stream_id), 1)
  }

  own = @count(stream_id)
  @votes[..@size].any(other => other != stream_id and @count(other) >= own)
}

// Only a fiber that's locked, and has the right lane count, takes part in a vote.
fn counted_run(fiber: Fiber, lane_count: Size) -> Run? {
  if fiber.lock()?.marker.lane_count == lane_count { fiber.past.run } else { none }
}

// Most links have one stream, and then there's no need to vote.
fn has_several_streams(fibers: [Fiber]) -> Bool {
  var first: StreamId? = none
  for fiber in fibers {
    stream_id = fiber.stream_id() else continue
    if first is some(other) and other != stream_id { return true }
    first = stream_id
  }

  false
}

// How long a `wrong_stream` fiber's stream is known to have run beside another, which its verdict
// shows is over the limit. Asking every rival would make a miswired link a fifth slower.
fn rivalry_of(fiber: Fiber, fibers: [Fiber], limit: DelayLimit) -> Int {
  for other in fibers {
    if fiber.past.run is some(mine) and counted_run(other, fibers.size) is some(theirs) {
      time = time_beside(mine, theirs)
      if time > limit { return time }
    }
  }

  limit + 1
}

// For how many bits two runs of different streams have gone on together.
fn time_beside(a: Run, b: Run) -> Int {
  if a.stream_id == b.stream_id { return 0 }
  min(a.last, b.last) + frame_bits - max(a.first, b.first)
}

// For how many bits two different streams' good frames have been coming together. The claims use
// this and not `time_beside`, so that a slip in the code can't change them too.
spec fn overlap(a: Run, b: Run) -> Int {
  if a.stream_id == b.stream_id { 0 } else { min(a.last, b.last) + 8448 - max(a.first, b.first) }
}

spec fn carriers(stream_id: StreamId, runs: [Run?]) -> Int {
  runs.count(entry => entry?.stream_id == stream_id)
}

// Another stream is on at least as many fibers as this one.
spec fn lacks_a_lead(stream_id: StreamId, runs: [Run?]) -> Bool {
  any entry in runs {
    entry is some(other)
      and other.stream_id != stream_id
      and carriers(other.stream_id, runs) >= carriers(stream_id, runs)
  }
}

// No fiber has left `mine`'s stream so lately that it may only have reached a restart first.
spec fn none_has_just_left(mine: Run, runs: [Run?], limit: DelayLimit) -> Bool {
  every entry in runs {
    if entry is some(run) and run.previous_stream == mine.stream_id { overlap(mine, run) > limit }
  }
}
