// Follows a receiver's events as a user would, and checks each against what really happened.

import ../lanealign { Event, Health }
import ./damage { Line, Source }
import ./rig { frame_bytes }

pub data Watcher {
  sent: List<u8>,
  lines: List<Line>,
  limit: Int,
  is_ok: List<Bool>,
  start: Size = 0,  // The chunk that's being received.
  end: Size = 0,
  position: Int = 0,
  is_aligned: Bool = false,
  has_aligned: Bool = false,
  rewinds: Int = 0,
}

pub fn Watcher.new(take sent: List<u8>, take lines: List<Line>, limit: Int) -> Watcher {
  is_ok = lines.map(_ => false)
  Watcher { sent, lines, limit, is_ok }
}

pub fn Watcher.accepts(edit self, event: Event) -> Bool {
  (position, was_aligned) = (@position, @is_aligned)
  match event {
    :bytes(bytes) => {
      @position += bytes.size
      was_aligned and not @is_ok.has(false) and @sent[position..].starts_with(bytes)
    }
    :aligned => {
      (@is_aligned, @has_aligned) = (true, true)
      not was_aligned and not @is_ok.has(false)
    }
    :stalled(at) => {
      @is_aligned = false
      was_aligned and at == position
    }
    :gap(gap) => {
      @position += gap.size
      gap.position == position and gap.size > 0
    }
    :rewound(to) => {
      @position = to
      @rewinds += 1
      to <= position and @lines.all(line => setbacks(line.sources[..@end]) >= @rewinds)
    }
    :status(health) => {
      @is_ok[health.fiber] = health.status == :ok
      @is_true(health)
    }
  }
}

// How often a signal goes back to something that was sent earlier.
fn setbacks(sources: [Source?]) -> Int {
  var count = 0, previous = Int.min_value()
  for at, entry in sources {
    source = entry else continue
    sent_at = 8 * at - source.delay
    if sent_at + 8 < previous { count += 1 }
    previous = sent_at
  }

  count
}

// What a fiber has carried lately. Its signal can wait for the limit and a frame before it's read,
// and its last good frame can have two damaged ones after it.
fn Watcher.recent(self, fiber: Size) -> List<Source?> {
  var sources = copy @lines[fiber].sources[max(@start - @limit / 8 - 5 * frame_bytes, 0)..@end]
  sources.dedup()
  sources
}

// Whether the fiber has lately been a number of bits behind another that passes the test.
fn Watcher.was_behind(self, fiber: Size, test_bits: fn(Int) -> Bool) -> Bool {
  for other in 0..@lines.size {
    if other == fiber { continue }
    for theirs in @recent(other).filter_map(entry => entry) {
      for mine in @recent(fiber).filter_map(entry => entry) {
        if test_bits(mine.delay - theirs.delay) { return true }
      }
    }
  }

  false
}

fn Watcher.has_carried(self, fiber: Size, lane: Int?) -> Bool {
  @recent(fiber).any(entry => entry is some(source) and source.lane == lane)
}

fn Watcher.is_true(self, health: Health) -> Bool {
  fiber = health.fiber
  if health.status is :unlocked {
    return @recent(fiber).has(none) and health.lane is none and health.delay is none
  }

  if not @has_carried(fiber, health.lane) { return false }
  if health.status is :duplicate_lane {
    return List.filled_by(@lines.size, i => @has_carried(i, health.lane)).count(it => it) > 1
  }

  delay = health.delay else return false
  if delay != 0 and not @was_behind(fiber, bits => bits == delay) { return false }

  // Once a link has worked, only a change in a fiber's own delay can get it blamed.
  var history = @lines[fiber].sources[..@end].filter_map(entry => entry?.delay)
  history.dedup()
  match health.status {
    :ok => 0 <= delay <= @limit
    :late => delay > @limit and (history.size > 1 or not @has_aligned)
    :early => delay < 0
      and @has_aligned
      and not history.is_sorted()
      and @was_behind(fiber, bits => bits < -@limit)
    :unlocked | :duplicate_lane | :wrong_lane_count => false
  }
}
