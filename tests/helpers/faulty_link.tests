// Damages a link at random, and keeps the truth about what each fiber then carries.

import random
import ./signals { flip, frame_bits, frame_bytes, lanes_of, repair_rows, rows, splice }

pub type Kind = flip | noise | dark | outage | pause | drop | insert | repeat | swap | restart
pub data Fault { kind: Kind, seed: u32 }
pub type Faults = List<Fault> where it.size <= 5
pub type FewLanes = Int where 1 <= it <= 4
pub type ShortLimit = Int where 0 <= it <= 3 * frame_bits

// A stream has this many rows of data, after its eight empty ones.
const stream_rows = 24

// No fault starts in a signal's last 12 frames. An outage or a pause has ended by then, and any
// other fault ends within `longest` bytes.
const quiet_bytes = 12 * frame_bytes
const longest = 2500

// How much of a stream a restart can cut off.
const longest_cut = 31 * frame_bytes

// Where a byte of a fiber really came from, and how many bits it took.
pub data Source { stream: Int, lane: Int, delay: Int }

// The ids aren't in the streams' order.
pub fn id_of(stream: Int) -> Int { stream * 0x9e37_79b9 % (1 << 32) }

// A source is none where the signal is dark, damaged or cut. After a slip that isn't of whole
// bytes, the sources can be a byte out of place.
pub data Line { signal: List<u8>, sources: List<Source?> }

fn later_by(sources: [Source?], bits: Int) -> List<Source?> {
  sources.map(entry => entry.map(source => Source { ..source, delay: source.delay + bits }))
}

// Goes on from byte `at` with another signal.
fn Line.cut_to(edit self, at: Size, signal: [u8], sources: [Source?]) {
  @signal = concat([@signal[..at], signal])
  @sources.truncate(at)
  @sources.extend(sources)
  @sources[at] = none
}

fn Line.splice(edit self, at: Size, removed: Size, added: Size) {
  splice(edit @signal, 8 * at, removed, added)
  rest = later_by(@sources[at + removed / 8..], added - removed)
  @sources.truncate(at)
  @sources.grow_by(added.ceil_div(8), none)
  @sources.append(rest)
  @sources[at] = none
}

fn Line.darken(edit self, start: Size, end: Size) {
  @signal[start..end].fill(0)
  @sources[start..end].fill(none)
}

fn apply(edit lines: List<Line>, fault: Fault) {
  var rng = random.new(fault.seed)
  i = rng.below(lines.size)
  shortest = lines.map(line => line.signal.size).min() else panic("there's at least one")
  at = rng.below(shortest - quiet_bytes)
  size = 1 + rng.below(if rng.chance(0.5) { 40 } else { longest })
  before = copy lines[i]
  match fault.kind {
    :flip => {
      flip(edit lines[i].signal, 8 * at + rng.below(8))
      lines[i].sources[at] = none
    }
    :noise => {
      lines[i].signal[at..at + size].copy_from(rng.bytes(size))
      lines[i].sources[at..at + size].fill(none)
    }
    :dark => lines[i].darken(at, at + size)
    :outage => {
      // It can take several fibers, and outlast a whole stream.
      end = at + rng.below(shortest - quiet_bytes - at) + 1
      for j, edit line in lines {
        if j == i or rng.chance(0.5) { line.darken(at, end) }
      }
    }
    :pause => {
      // It can be longer than all that was sent before it.
      bits = 1 + rng.below(30 * frame_bits)
      for edit line in lines { line.splice(at, 0, bits) }
    }
    :drop => lines[i].splice(at, size, 0)
    :insert => lines[i].splice(at, 0, size)
    :repeat =>
      lines[i].cut_to(at + size, before.signal[at..], later_by(before.sources[at..], 8 * size))
    :swap => {
      j = rng.below(lines.size)
      other = copy lines[j]
      lines[i].cut_to(at, other.signal[at..], other.sources[at..])
      lines[j].cut_to(at, before.signal[at..], before.sources[at..])
    }
    :restart => {}  // It happened at the sender, before the others.
  }
}

// What each run of the sender was given, and what came out of each fiber.
pub data Link { streams: List<List<u8>>, lines: List<Line> }

pub fn Link.fibers(self) -> List<List<u8>> { @lines.map(line => line.signal) }

// Whether each of the sender's runs has repair on.
pub type Repairs = [Bool; 6]

// The lanes are shuffled, and start within the limit of each other.
pub fn damaged_link(
  lanes: FewLanes,
  limit: ShortLimit,
  faults: Faults,
  repairs: Repairs,
  seed: u32,
) -> Link {
  var rng = random.new(seed), order = List.filled_by(lanes, lane => lane)
  rng.shuffle(edit order)
  restarts = faults.count(fault => fault.kind is :restart)
  streams = List.filled_by(
    restarts + 1,
    stream => rng.bytes(
      if repairs[stream] { repair_rows(stream_rows, lanes) } else { rows(stream_rows, lanes) }
    ),
  )
  var lines = order.map(_ => Line { signal: [], sources: [] })
  for stream, bytes in streams {
    signals = lanes_of(bytes, lanes, id_of(stream), repairs[stream])

    // The sender stops within a frame, at a block's edge or between two frames, and may stay dark.
    cut = if stream == restarts { 0 } else { rng.below(longest_cut) }
    size = signals[0].size - cut.round_up([1, 33, frame_bytes][rng.below(3)])
    pause = if stream == restarts or rng.chance(0.5) { 0 } else { rng.below(longest) }
    for i, edit line in lines {
      line.signal.extend(signals[order[i]][..size])
      line.signal.grow_by(pause, 0)
      line.sources.push(none)
      line.sources.grow_by(size - 1, Source { stream, lane: order[i], delay: 0 })
      line.sources.grow_by(pause, none)
    }
  }

  for edit line in lines { line.splice(0, 0, rng.below(limit + 1)) }
  for fault in faults { apply(edit lines, fault) }
  size = lines.map(line => line.signal.size).max() else panic("there's at least one")
  for edit line in lines {
    line.signal.grow_to(size, 0)
    line.sources.grow_to(size, none)
  }

  Link { streams, lines }
}
