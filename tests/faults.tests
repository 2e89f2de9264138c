// Damages a link at random, and checks the rules that have to hold whatever happens to it.

import random
import ../lanealign { Event, Receiver }
import ./rig { Recording, frame_bits, random_bytes }

type Kind = flip | noise | dark | drop | insert | repeat | swap
data Fault { kind: Kind, seed: u32 }
type Faults = List<Fault> where it.size <= 5
type Lanes = Int where 1 <= it <= 4
type Limit = Int where 0 <= it <= 3 * frame_bits

const rows = 24

// Faults start in the first 20 frames. Each has ended within `longest` bytes.
const fault_zone = 20 * 1056
const longest = 2500

fn apply(edit fibers: List<List<u8>>, fault: Fault) {
  var rng = random.new(fault.seed)
  i = rng.below(fibers.size)
  at = rng.below(min(fault_zone, fibers[i].size - 2 * longest))
  size = 1 + rng.below(if rng.chance(0.5) { 40 } else { longest })
  match fault.kind {
    :flip => rig.flip(edit fibers[i], 8 * at + rng.below(8))
    :noise => fibers[i][at..at + size].copy_from(rng.bytes(size))
    :dark => fibers[i][at..at + size].fill(0)
    :drop => rig.splice(edit fibers[i], 8 * at, size, 0)
    :insert => rig.splice(edit fibers[i], 8 * at, 0, size)
    :repeat => fibers[i] = concat([fibers[i][..at + size], fibers[i][at..]])
    :swap => {
      j = rng.below(fibers.size)
      first = concat([fibers[i][..at], fibers[j][at..]])
      fibers[j] = concat([fibers[j][..at], fibers[i][at..]])
      fibers[i] = first
    }
  }
}

fn damaged_link(
  sent: [u8],
  lanes: Lanes,
  limit: Limit,
  faults: Faults,
  seed: u32,
) -> List<List<u8>> {
  var rng = random.new(seed), order = List.filled_by(lanes, lane => lane)
  rng.shuffle(edit order)
  var fibers = rig.fibers_of(sent, order, order.map(_ => rng.below(limit + 1)))
  for fault in faults { apply(edit fibers, fault) }
  size = fibers.map(fiber => fiber.size).max() else panic("there's at least one")
  for edit fiber in fibers { fiber.grow_to(size, 0) }
  fibers
}

// Follows the events as a user would, knowing only what was sent.
data Watcher { sent: List<u8>, is_ok: List<Bool>, position: Int = 0, is_aligned: Bool = false }

fn Watcher.accepts(edit self, event: Event) -> Bool {
  (position, was_aligned) = (@position, @is_aligned)
  match event {
    :bytes(bytes) => {
      @position += bytes.size
      was_aligned and not @is_ok.has(false) and @sent[position..].starts_with(bytes)
    }
    :aligned => {
      @is_aligned = true
      not was_aligned and not @is_ok.has(false)
    }
    :stalled(at) => {
      @is_aligned = false
      was_aligned and at == position
    }
    :gap(gap) => {
      @position += gap.size
      gap.position == position and gap.size > 0
    }
    :rewound(to) => {
      @position = to
      to <= position
    }
    :status(health) => {
      @is_ok[health.fiber] = health.status == :ok
      true
    }
  }
}

test "every byte is right and in its place, and comes while all fibers are ok" (
  lanes: Lanes,
  limit: Limit,
  faults: Faults,
  seed: u32,
) {
  set_time_limit(120s)
  sent = random_bytes(rows * 1000 * lanes, seed)
  fibers = damaged_link(sent, lanes, limit, faults, seed)
  var receiver = Receiver(lanes, limit, max_lead: 0)
  var watcher = Watcher { sent, is_ok: List.filled(lanes, false) }
  for at in 0..fibers[0].size by 700 {
    receiver.receive(fibers.map(fiber => fiber[at..].first_items(700)), event => {
      expect watcher.accepts(event)
    })

    expect receiver.position() == watcher.position and receiver.is_aligned == watcher.is_aligned
    expect receiver.health().map(health => health.status == :ok) == watcher.is_ok
    if receiver.is_aligned { expect not watcher.is_ok.has(false) }
  }
}

test "the events don't depend on the chunks" (
  lanes: Lanes,
  limit: Limit,
  faults: Faults,
  seed: u32,
  lead: u8,
) {
  set_time_limit(120s)
  fibers = damaged_link(random_bytes(rows * 1000 * lanes), lanes, limit, faults, seed)
  var on_demand = Receiver(lanes, limit), uneven = Receiver(lanes, limit, max_lead: lead)
  expected = rig.play(edit on_demand, fibers)

  var rng = random.new(seed), recording = Recording {}, starts = List.filled(lanes, 0)
  size = fibers[0].size
  while starts.any(start => start < size) {
    base = (starts.max() else 0) + rng.below(3000)
    ends = starts.map(_ => min(base + rng.below(Int(lead) + 1), size))
    chunks = List.filled_by(lanes, i => fibers[i][starts[i]..ends[i]])
    uneven.receive(chunks, event => recording.add(event))
    starts = ends
  }

  expect recording == expected and uneven.health() == on_demand.health()
}

test "the stream comes back after any damage that leaves the delays as they were" (
  lanes: Lanes,
  limit: Limit,
  faults: Faults,
  seed: u32,
) {
  set_time_limit(120s)
  sent = random_bytes(rows * 1000 * lanes, seed)
  harmless = faults.filter(fault => fault.kind is :flip | :noise | :dark)
  var receiver = Receiver(lanes, limit, max_lead: 0)
  recording = rig.play(edit receiver, damaged_link(sent, lanes, limit, harmless, seed))
  expect receiver.position() == sent.size
  expect recording.bytes.ends_with(sent.last_items(6 * 1000 * lanes))
}

test "noise gives no events" (chunks: [List<u8>; 2], seed: u32) {
  fibers = chunks.map(chunk => (chunk + random_bytes(50, seed)).repeat(100))
  var receiver = Receiver(2, 100)
  expect rig.play(edit receiver, fibers) == Recording {}
}
