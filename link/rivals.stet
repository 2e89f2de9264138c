// Decides which fibers are on the wrong stream, when several streams run side by side.
//
// A restart also puts two streams on the fibers at once, but for no longer than the limit.

must only panic explicitly

import ./blame { DelayLimit }
import ./blocks { frame_bits }
import ./frame { StreamId }
import ./run { Run }

// For how many bits two different streams' good frames have been coming together.
spec fn overlap(a: Run, b: Run) -> Int {
  if a.stream_id == b.stream_id { 0 } else { min(a.last, b.last) + 8448 - max(a.first, b.first) }
}

spec fn carriers(stream_id: StreamId, runs: [Run?]) -> Int {
  runs.count(entry => entry?.stream_id == stream_id)
}

// `runs` has one for each fiber that counts. A fiber that was wrong stays so while it's outvoted,
// or else each restart would clear it for a time.
pub fn is_wrong(mine: Run, was_wrong: Bool, runs: [Run?], limit: DelayLimit) -> Bool {
  // It takes two streams that were on the fibers together for longer than the limit.
  claim if result and not was_wrong {
    any a in runs {
      any b in runs {
        a is some(ours)
          and b is some(theirs)
          and ours.stream_id == mine.stream_id
          and overlap(ours, theirs) > limit
      }
    }
  }

  // Then it's wrong unless its stream is on more fibers than any other is. This leaves out the time
  // in which a fiber that has left its stream may only have reached a restart first.
  claim if (any entry in runs { entry is some(theirs) and overlap(mine, theirs) > limit })
      and runs.has(mine)
      and (every entry in runs {
        if entry is some(run) and run.previous_stream == mine.stream_id {
          overlap(mine, run) > limit
        }
      }) {
    result == any entry in runs {
      entry is some(other)
        and other.stream_id != mine.stream_id
        and carriers(other.stream_id, runs) >= carriers(mine.stream_id, runs)
    }
  }

  is_outvoted(mine, runs, limit) and (was_wrong or has_rival(mine.stream_id, runs, limit))
}

fn has_rival(stream_id: StreamId, runs: [Run?], limit: DelayLimit) -> Bool {
  runs.any(
    a => a is some(ours)
      and ours.stream_id == stream_id
      and runs.any(b => b is some(theirs) and are_rivals(ours, theirs, limit))
  )
}

// Whether two streams have run side by side for longer than a restart can take.
pub fn are_rival_streams(
  first: StreamId,
  second: StreamId,
  runs: [Run?],
  limit: DelayLimit,
) -> Bool {
  first != second and runs.any(a => {
    ours = a else return false
    ours.stream_id == first
      and runs.any(
        b => b is some(theirs) and theirs.stream_id == second and are_rivals(ours, theirs, limit)
      )
  })
}

// Whether another stream has as many of these votes.
pub fn loses(stream_id: StreamId, votes: [StreamId?]) -> Bool {
  own = votes.count(vote => vote == stream_id)
  votes.any(
    other => other is some(id) and id != stream_id and votes.count(vote => vote == id) >= own
  )
}

fn are_rivals(a: Run, b: Run, limit: DelayLimit) -> Bool { time_beside(a, b) > limit }

// For how many bits two runs of different streams have gone on together.
pub fn time_beside(a: Run, b: Run) -> Int {
  if a.stream_id == b.stream_id { return 0 }
  min(a.last, b.last) + frame_bits - max(a.first, b.first)
}

// Whether another stream is on as many fibers as this one.
fn is_outvoted(mine: Run, runs: [Run?], limit: DelayLimit) -> Bool {
  votes = votes_for(mine.stream_id, mine, runs, limit)
  runs.any(
    entry => entry is some(other)
      and other.stream_id != mine.stream_id
      and votes_for(other.stream_id, mine, runs, limit) >= votes
  )
}

// A fiber that has only just left `mine`'s stream still counts for it, as that may be a restart.
fn votes_for(stream_id: StreamId, mine: Run, runs: [Run?], limit: DelayLimit) -> Int {
  runs.count(entry => {
    run = entry else return false
    has_just_left = run.previous_stream == mine.stream_id and not are_rivals(mine, run, limit)
    stream_id == if has_just_left { mine.stream_id } else { run.stream_id }
  })
}
