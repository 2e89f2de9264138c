// Follows a receiver's events as a user would, and checks each against what really happened.

import ../../lanealign { Event, Health }
import ./faulty_link { Line, Link, Source, id_of }
import ./signals { frame_bytes }

pub data Watcher {
  streams: List<List<u8>>,
  lines: List<Line>,
  limit: Int,
  highest_limit: Int,
  is_ok: List<Bool>,
  aligned_limit: Int = 0,  // The limit when the link was last known to work.
  start: Size = 0,         // The chunk that's being received.
  end: Size = 0,
  stream: Size = 0,       // The one that the latest bytes were from.
  is_fresh: Bool = true,  // Whether the position has been put back to 0 since then.
  position: Int = 0,
  is_aligned: Bool = false,
  has_aligned: Bool = false,
  rewinds: Int = 0,
}

pub fn Watcher.new(link: Link, limit: Int) -> Watcher {
  is_ok = link.lines.map(_ => false)
  Watcher { streams: link.streams, lines: link.lines, limit, highest_limit: limit, is_ok }
}

pub fn Watcher.set_limit(edit self, limit: Int) {
  (@limit, @highest_limit) = (limit, max(@highest_limit, limit))
}

pub fn Watcher.accepts(edit self, event: Event) -> Bool {
  (position, was_aligned) = (@position, @is_aligned)
  match event {
    :bytes(bytes) => {
      @position += bytes.size
      @aligned_limit = @limit
      stream = @streams.find_where(sent => sent[position..].starts_with(bytes)) else return false

      // Each stream is counted from its first byte, so all before these were delivered or in a gap.
      follows = stream == @stream or (stream > @stream and @is_fresh)
      (@stream, @is_fresh) = (stream, false)
      was_aligned and not @is_ok.has(false) and follows
    }
    :aligned => {
      (@is_aligned, @has_aligned, @aligned_limit) = (true, true, @limit)
      not was_aligned and not @is_ok.has(false)
    }
    :stalled(at) => {
      @is_aligned = false
      was_aligned and at == position
    }
    :gap(gap) => {
      @position += gap.size
      gap.position == position and gap.size > 0
    }
    :rewound(to) => {
      @position = to
      if to == 0 { @is_fresh = true }
      @rewinds += 1
      to <= position and @lines.all(line => setbacks(line.sources[..@end]) >= @rewinds)
    }
    :status(health) => {
      @is_ok[health.fiber] = health.status == :ok
      @is_true(health)
    }
  }
}

// How often a signal goes back to something that was sent earlier, or on to a new stream.
fn setbacks(sources: [Source?]) -> Int {
  var count = 0, previous = Int.min_value(), stream = 0
  for at, entry in sources {
    source = entry else continue
    sent_at = 8 * at - source.delay
    if sent_at + 8 < previous or source.stream != stream { count += 1 }
    (previous, stream) = (sent_at, source.stream)
  }

  count
}

// What a fiber has carried lately. Its signal can wait for the limit and a frame before it's read,
// and its last good frame can have two damaged ones after it.
fn Watcher.recent(self, fiber: Size) -> List<Source?> {
  oldest = max(@start - @highest_limit / 8 - 5 * frame_bytes, 0)
  var sources = copy @lines[fiber].sources[oldest..@end]
  sources.dedup()
  sources
}

fn Watcher.recent_of(self, fiber: Size, stream_id: Int?) -> List<Source> {
  @recent(fiber).filter_map(entry => entry).filter(source => id_of(source.stream) == stream_id)
}

// Whether the fiber has lately been behind another of its stream, by bits that pass the test.
fn Watcher.was_behind(self, health: Health, test_bits: fn(Int) -> Bool) -> Bool {
  for other in 0..@lines.size {
    if other == health.fiber { continue }
    for theirs in @recent_of(other, health.stream_id) {
      for mine in @recent_of(health.fiber, health.stream_id) {
        if test_bits(mine.delay - theirs.delay) { return true }
      }
    }
  }

  false
}

fn Watcher.has_carried(self, fiber: Size, health: Health) -> Bool {
  @recent_of(fiber, health.stream_id).any(source => source.lane == health.lane)
}

// With one sender, it takes a delay over the limit to put two streams side by side for that long.
fn Watcher.has_rival(self, health: Health) -> Bool {
  is_mixed = List
    .filled_by(
      @lines.size,
      i => @recent(i)
        .any(entry => entry is some(source) and id_of(source.stream) != health.stream_id),
    )
    .has(true)
  delays = @lines.flat_map(line => line.sources[..@end].filter_map(entry => entry?.delay))
  is_mixed and delays.max() is some(most) and delays.any(delay => most - delay > @limit)
}

fn Watcher.is_true(self, health: Health) -> Bool {
  fiber = health.fiber
  if health.status is :unlocked {
    return @recent(fiber).has(none)
      and health.lane is none
      and health.stream_id is none
      and health.delay is none
  }

  if not @has_carried(fiber, health) { return false }
  if health.status is :wrong_stream { return health.delay is none and @has_rival(health) }
  if health.status is :duplicate_lane {
    return List.filled_by(@lines.size, i => @has_carried(i, health)).count(it => it) > 1
  }

  delay = health.delay else return false
  if delay != 0 and not @was_behind(health, bits => bits == delay) { return false }

  // Once a stream has flowed, only a change in a fiber's own delay or a lower limit can get it
  // blamed.
  sources = @lines[fiber].sources[..@end].filter_map(entry => entry)
  since = sources.filter(source => source.stream >= @stream)
  is_steady = @has_aligned
    and since.all(source => source.stream == @stream and source.delay == since[0].delay)
  has_shrunk = not sources.map(source => source.delay).is_sorted()
  match health.status {
    :ok => 0 <= delay <= @limit
    :late => delay > @limit and (not is_steady or @limit < @aligned_limit)
    :early =>
      delay < 0 and @has_aligned and has_shrunk and @was_behind(health, bits => bits < -@limit)
    :unlocked | :duplicate_lane | :wrong_lane_count | :wrong_stream => false
  }
}
