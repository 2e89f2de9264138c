// Sets the limit at random moments, and checks the rules that have to hold whatever it's set to.

import random
import ../lanealign { Health, Receiver }
import ./helpers/faulty_link { Faults, FewLanes, Repairs, ShortLimit, damaged_link }
import ./helpers/recording { Recording, play, statuses }
import ./helpers/signals {
  delayed, frame_bits, frame_bytes, lanes_of, random_bits, row_start, rows,
}
import ./helpers/watcher { Watcher }

// All of a receiver's health that doesn't depend on the limit. A lane shows a lock.
fn history(receiver: Receiver) -> List<Health> {
  receiver.health().map(health => Health { ..health, status: :ok, delay: none })
}

test "under any faults and limits, every event is true, and setting the limit clears nothing" (
  lanes: FewLanes,
  limit: ShortLimit,
  faults: Faults,
  repairs: Repairs,
  seed: u32,
) {
  set_time_limit(120s)
  link = damaged_link(lanes, limit, faults, repairs, seed)
  fibers = link.fibers()
  var receiver = Receiver(lanes, limit, max_lead: 0), watcher = Watcher(link, limit)
  var rng = random.new(seed)
  for at in 0..fibers[0].size by 700 {
    if rng.chance(0.15) {
      before = history(receiver)
      watcher.set_limit(random_bits(edit rng))
      receiver.set_max_delay(watcher.limit)
      expect history(receiver) == before and receiver.position() == watcher.position
    }

    (watcher.start, watcher.end) = (at, min(at + 700, fibers[0].size))
    var has_event = false
    receiver.receive(fibers.map(fiber => fiber[at..].first_items(700)), event => {
      has_event = true
      expect watcher.accepts(event)
    })

    expect receiver.position() == watcher.position and receiver.is_aligned == watcher.is_aligned
    if has_event {
      expect statuses(receiver).map(status => status == :ok) == watcher.is_ok
    }
  }
}

test "between settings, neither the chunks nor setting the same limit makes a difference" (
  lanes: FewLanes,
  limit: ShortLimit,
  faults: Faults,
  repairs: Repairs,
  seed: u32,
) {
  set_time_limit(120s)
  fibers = damaged_link(lanes, limit, faults, repairs, seed).fibers()
  var at_once = Receiver(lanes, limit, max_lead: 0), in_pieces = Receiver(lanes, limit)
  var rng = random.new(seed), expected = Recording {}, recording = Recording {}
  for start in 0..fibers[0].size by 5000 {
    stretch = fibers.map(fiber => fiber[start..].first_items(5000))
    at_once.receive(stretch, event => expected.add(event))
    size = 100 + rng.below(2000)
    for at in 0..stretch[0].size by size {
      in_pieces.set_max_delay(in_pieces.max_delay)
      chunks = stretch.map(fiber => fiber[at..].first_items(size))
      in_pieces.receive(chunks, event => recording.add(event))
    }

    expect recording == expected and in_pieces.health() == at_once.health()
    at_once.set_max_delay(random_bits(edit rng))
    in_pieces.set_max_delay(at_once.max_delay)
  }
}

// A clean link with shuffled lanes, and how far its last fiber is behind its first.
data ShuffledLink { sent: List<u8>, fibers: List<List<u8>>, delays: List<Int>, spread: Size }

fn shuffled_link(lanes: FewLanes, edit rng: random.Rng) -> ShuffledLink {
  var order = List.filled_by(lanes, lane => lane)
  rng.shuffle(edit order)
  (sent, delays) = (rng.bytes(rows(40, lanes)), order.map(_ => random_bits(edit rng)))
  sorted = delays.sorted()
  spread = sorted[lanes - 1] - sorted[0]
  ShuffledLink { sent, fibers: delayed(lanes_of(sent, order.size), delays, order), delays, spread }
}

test "limits that the delays are within cost no byte, between any two calls" (
  lanes: FewLanes,
  seed: u32,
) {
  var rng = random.new(seed), recording = Recording {}, given = List.filled(lanes, 0)
  link = shuffled_link(lanes, edit rng)
  var receiver = Receiver(lanes, link.spread, max_lead: 0)
  for _ in 0..100 {
    fiber = rng.below(lanes)
    chunk = link.fibers[fiber][given[fiber]..].first_items(rng.below(10_000))
    match rng.below(4) {
      0 => receiver.set_max_delay(link.spread + random_bits(edit rng))
      1 => receiver.poll(event => recording.add(event))
      else => given[fiber] += receiver.push(fiber, chunk)
    }
  }

  rest = play(edit receiver, List.filled_by(lanes, i => copy link.fibers[i][given[i]..]))
  expect recording.bytes + rest.bytes == link.sent
  expect recording.blames_nobody() and rest.blames_nobody()
}

test "once the limit is high enough, every row comes that no fiber had been given any of" (
  lanes: FewLanes,
  seed: u32,
) {
  var rng = random.new(seed), recording = Recording {}
  link = shuffled_link(lanes, edit rng)
  var receiver = Receiver(lanes, rng.below(link.spread + 1), max_lead: 2000)
  least = 24 * frame_bytes + rng.below(10 * frame_bytes)
  given = link.delays.map(_ => least + rng.below(2001))
  receiver.receive(
    List.filled_by(lanes, i => link.fibers[i][..given[i]]),
    event => recording.add(event),
  )

  receiver.set_max_delay(link.spread + random_bits(edit rng))
  expect statuses(receiver).all(status => status == :ok)
  receiver.receive(
    List.filled_by(lanes, i => link.fibers[i][given[i]..]),
    event => recording.add(event),
  )

  var rows_begun = 0
  for i, delay in link.delays {
    rows_begun = max(rows_begun, (8 * given[i] - delay - row_start(0)).ceil_div(frame_bits))
  }

  lost = link.sent.size - recording.bytes.size
  expect lost <= rows(rows_begun, lanes) and recording.bytes == link.sent[lost..]
  expect lost == 0 or recording.flow.starts_with(["aligned", "lost 0..{lost}"])
}
