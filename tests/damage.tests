// Damages a link at random, and keeps the truth about what each fiber then carries.

import random
import ./rig { frame_bits, frame_bytes }

pub type Kind = flip | noise | dark | drop | insert | repeat | swap
pub data Fault { kind: Kind, seed: u32 }
pub type Faults = List<Fault> where it.size <= 5
pub type Lanes = Int where 1 <= it <= 4
pub type Limit = Int where 0 <= it <= 3 * frame_bits

// Faults start in the first 20 frames. Each has ended within `longest` bytes.
const fault_zone = 20 * frame_bytes
const longest = 2500

// Where a byte of a fiber really came from, and how many bits it took.
pub data Source { lane: Int, delay: Int }

// A source is none where the signal is dark, damaged or cut. After a slip that isn't of whole
// bytes, the sources can be a byte out of place.
pub data Line { signal: List<u8>, sources: List<Source?> }

fn later_by(sources: [Source?], bits: Int) -> List<Source?> {
  sources.map(entry => entry.map(source => Source { ..source, delay: source.delay + bits }))
}

// Goes on from byte `at` with another signal.
fn Line.cut_to(edit self, at: Size, signal: [u8], sources: [Source?]) {
  @signal = concat([@signal[..at], signal])
  @sources.truncate(at)
  @sources.extend(sources)
  @sources[at] = none
}

fn Line.splice(edit self, at: Size, removed: Size, added: Size) {
  rig.splice(edit @signal, 8 * at, removed, added)
  rest = later_by(@sources[at + removed / 8..], added - removed)
  @sources.truncate(at)
  @sources.grow_by(added.ceil_div(8), none)
  @sources.append(rest)
  @sources[at] = none
}

fn apply(edit lines: List<Line>, fault: Fault) {
  var rng = random.new(fault.seed)
  i = rng.below(lines.size)
  at = rng.below(min(fault_zone, lines[i].signal.size - 2 * longest))
  size = 1 + rng.below(if rng.chance(0.5) { 40 } else { longest })
  before = copy lines[i]
  match fault.kind {
    :flip => {
      rig.flip(edit lines[i].signal, 8 * at + rng.below(8))
      lines[i].sources[at] = none
    }
    :noise | :dark => {
      bytes = if fault.kind is :noise { rng.bytes(size) } else { List.filled(size, u8(0)) }
      lines[i].signal[at..at + size].copy_from(bytes)
      lines[i].sources[at..at + size].fill(none)
    }
    :drop => lines[i].splice(at, size, 0)
    :insert => lines[i].splice(at, 0, size)
    :repeat =>
      lines[i].cut_to(at + size, before.signal[at..], later_by(before.sources[at..], 8 * size))
    :swap => {
      j = rng.below(lines.size)
      other = copy lines[j]
      lines[i].cut_to(at, other.signal[at..], other.sources[at..])
      lines[j].cut_to(at, before.signal[at..], before.sources[at..])
    }
  }
}

// The lanes are shuffled, and start within the limit of each other.
pub fn damaged_link(
  sent: [u8],
  lanes: Lanes,
  limit: Limit,
  faults: Faults,
  seed: u32,
) -> List<Line> {
  var rng = random.new(seed), order = List.filled_by(lanes, lane => lane)
  rng.shuffle(edit order)
  signals = rig.lanes_of(sent, lanes)
  var lines = order.map(lane => {
    sources = List<Source?>.filled(signals[lane].size, Source { lane, delay: 0 })
    Line { signal: signals[lane], sources }
  })

  for edit line in lines { line.splice(0, 0, rng.below(limit + 1)) }
  for fault in faults { apply(edit lines, fault) }
  size = lines.map(line => line.signal.size).max() else panic("there's at least one")
  for edit line in lines {
    line.signal.grow_to(size, 0)
    line.sources.grow_to(size, none)
  }

  lines
}
