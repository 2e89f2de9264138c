// Damages a link at random, with a fixed limit or a changing one, and checks the rules that have to
// hold whatever happens to it.

import random
import ../lanealign { Health, Receiver }
import ./helpers/faulty_link { Faults, FewLanes, Repairs, ShortLimit, damaged_link }
import ./helpers/recording { Recording, play, statuses }
import ./helpers/signals { random_bits, random_bytes, rows }
import ./helpers/watcher { Watcher }

test "every event is true, and every byte is in its place and comes while all fibers are ok" (
  lanes: FewLanes,
  limit: ShortLimit,
  faults: Faults,
  repairs: Repairs,
  seed: u32,
) {
  set_time_limit(120s)
  link = damaged_link(lanes, limit, faults, repairs, seed)
  fibers = link.fibers()
  var receiver = Receiver(lanes, limit, max_lead: 0)
  var watcher = Watcher(link, limit)
  for at in 0..fibers[0].size by 700 {
    (watcher.start, watcher.end) = (at, min(at + 700, fibers[0].size))
    receiver.receive(fibers.map(fiber => fiber[at..].first_items(700)), event => {
      expect watcher.accepts(event)
    })

    expect receiver.position() == watcher.position and receiver.is_aligned == watcher.is_aligned
    expect receiver.health().map(health => health.status == :ok) == watcher.is_ok
    if receiver.is_aligned { expect not watcher.is_ok.has(false) }
  }
}

test "the events don't depend on the chunks" (
  lanes: FewLanes,
  limit: ShortLimit,
  faults: Faults,
  repairs: Repairs,
  seed: u32,
  lead: u8,
) {
  set_time_limit(120s)
  fibers = damaged_link(lanes, limit, faults, repairs, seed).fibers()
  var on_demand = Receiver(lanes, limit), uneven = Receiver(lanes, limit, max_lead: lead)
  expected = play(edit on_demand, fibers)

  var rng = random.new(seed), recording = Recording {}, starts = List.filled(lanes, 0)
  size = fibers[0].size
  while starts.any(start => start < size) {
    base = (starts.max() else 0) + rng.below(3000)
    ends = starts.map(_ => min(base + rng.below(Int(lead) + 1), size))
    chunks = List.filled_by(lanes, i => fibers[i][starts[i]..ends[i]])
    uneven.receive(chunks, event => recording.add(event))
    starts = ends
  }

  expect recording == expected and uneven.health() == on_demand.health()
}

test "the stream comes back after any damage that changes no delay, and nobody is blamed" (
  lanes: FewLanes,
  limit: ShortLimit,
  faults: Faults,
  repairs: Repairs,
  seed: u32,
) {
  set_time_limit(120s)
  harmless = faults.filter(fault => fault.kind is :flip | :noise | :dark | :outage | :restart)
  var receiver = Receiver(lanes, limit, max_lead: 0)
  link = damaged_link(lanes, limit, harmless, repairs, seed)
  sent = link.streams[link.streams.size - 1]
  recording = play(edit receiver, link.fibers())
  expect receiver.position() == sent.size
  expect recording.bytes.ends_with(sent.last_items(rows(6, lanes)))
  expect recording.blames_nobody()
}

// All of a receiver's health that doesn't depend on the limit. A lane shows a lock.
fn history(receiver: Receiver) -> List<Health> {
  receiver.health().map(health => Health { ..health, status: :ok, delay: none })
}

test "under any faults and limits, every event is true, and setting the limit clears nothing" (
  lanes: FewLanes,
  limit: ShortLimit,
  faults: Faults,
  repairs: Repairs,
  seed: u32,
) {
  set_time_limit(120s)
  link = damaged_link(lanes, limit, faults, repairs, seed)
  fibers = link.fibers()
  var receiver = Receiver(lanes, limit, max_lead: 0), watcher = Watcher(link, limit)
  var rng = random.new(seed)
  for at in 0..fibers[0].size by 700 {
    if rng.chance(0.15) {
      before = history(receiver)
      watcher.set_limit(random_bits(edit rng))
      receiver.set_max_delay(watcher.limit)
      expect history(receiver) == before and receiver.position() == watcher.position
    }

    (watcher.start, watcher.end) = (at, min(at + 700, fibers[0].size))
    var has_event = false
    receiver.receive(fibers.map(fiber => fiber[at..].first_items(700)), event => {
      has_event = true
      expect watcher.accepts(event)
    })

    expect receiver.position() == watcher.position and receiver.is_aligned == watcher.is_aligned
    if has_event {
      expect statuses(receiver).map(status => status == :ok) == watcher.is_ok
    }
  }
}

test "between settings, neither the chunks nor setting the same limit makes a difference" (
  lanes: FewLanes,
  limit: ShortLimit,
  faults: Faults,
  repairs: Repairs,
  seed: u32,
) {
  set_time_limit(120s)
  fibers = damaged_link(lanes, limit, faults, repairs, seed).fibers()
  var at_once = Receiver(lanes, limit, max_lead: 0), in_pieces = Receiver(lanes, limit)
  var rng = random.new(seed), expected = Recording {}, recording = Recording {}
  for start in 0..fibers[0].size by 5000 {
    stretch = fibers.map(fiber => fiber[start..].first_items(5000))
    at_once.receive(stretch, event => expected.add(event))
    size = 100 + rng.below(2000)
    for at in 0..stretch[0].size by size {
      in_pieces.set_max_delay(in_pieces.max_delay)
      chunks = stretch.map(fiber => fiber[at..].first_items(size))
      in_pieces.receive(chunks, event => recording.add(event))
    }

    expect recording == expected and in_pieces.health() == at_once.health()
    at_once.set_max_delay(random_bits(edit rng))
    in_pieces.set_max_delay(at_once.max_delay)
  }
}

test "noise gives no events" (chunks: [List<u8>; 2], seed: u32) {
  fibers = chunks.map(chunk => (chunk + random_bytes(50, seed)).repeat(100))
  var receiver = Receiver(2, 100)
  expect play(edit receiver, fibers) == Recording {}
}
