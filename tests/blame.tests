// Changes the fibers' lengths again and again, and compares the blame with a model from NOTES.md.

import ../lanealign { Receiver, Sender, Status }
import ./rig { frame_bits, frame_bytes, lanes_of, play, random_bytes, rows, splice }

type Limit = Int where 0 <= it <= frame_bits
type Length = short | one_bit | at_limit | over_limit | twice_over | frames_over
type Changes = List<[Length; 3]> where it.size <= 5

// Each change has settled within this many rows.
const phase_rows = 16

fn bits(length: Length, limit: Limit) -> Int {
  match length {
    :short => 0
    :one_bit => 1
    :at_limit => limit
    :over_limit => limit + 1
    :twice_over => 2 * limit + 2
    :frames_over => limit + 2 * frame_bits
  }
}

// `working` has the delays from when the link last worked, or is empty if it never has.
fn model(delays: [Int], working: [Int], limit: Limit) -> List<(Status, Int?)> {
  var is_early = delays.map(_ => false)
  for i, unmoved in working {
    if delays[i] != unmoved { continue }
    for j, delay in delays {
      if unmoved - delay > limit { is_early[j] = true }
    }
  }

  var earliest = Int.max_value()
  for i, delay in delays {
    if not is_early[i] { earliest = min(earliest, delay) }
  }

  List.filled_by(delays.size, i => {
    behind = delays[i] - earliest
    (if is_early[i] { Status.early } else if behind > limit { :late } else { :ok }, some(behind))
  })
}

fn verdicts(receiver: Receiver) -> List<(Status, Int?)> {
  receiver.health().map(health => (health.status, health.delay))
}

test "after each change of length, exactly the right fibers are late or early" (
  changes: Changes,
  limit: Limit,
) {
  phases = changes.map(lengths => lengths.map(length => bits(length, limit)))
  var sender = Sender(3, stream_id: 1), fibers = List.filled(3, List<u8>())
  sender.idle((phases.size + 1) * phase_rows, edit fibers)
  for i, edit fiber in fibers {
    var before = 0
    for phase, delays in phases {
      longer = delays[i] - before
      splice(edit fiber, phase * phase_rows * frame_bits + before, max(-longer, 0), max(longer, 0))
      before = delays[i]
    }
  }

  var receiver = Receiver(3, limit, max_lead: 0), working = List<Int>()
  var reported: List<Status> = [:unlocked, :unlocked, :unlocked]
  for phase, delays in phases {
    size = phase_rows * frame_bytes
    receiver.receive(fibers.map(fiber => fiber[phase * size..][..size]), event => {
      if event is :status(health) { reported[health.fiber] = health.status }
    })

    is_within_limit = delays.all(a => delays.all(b => a - b <= limit))
    expect receiver.is_aligned == is_within_limit
    if is_within_limit { working = copy delays }
    expected = model(delays, working, limit)
    expect verdicts(receiver) == expected
    expect reported == expected.map(entry => entry.0)
  }
}

test "a fiber stays early when the other slips, until it's repaired" {
  var fibers = lanes_of(random_bytes(rows(80)), 2), receiver = Receiver(2, 1000)
  splice(edit fibers[0], 50 * frame_bits, 0, 5000)
  splice(edit fibers[1], 30 * frame_bits, 0, 1)
  splice(edit fibers[0], 12 * frame_bits, 5000, 0)
  _ = play(edit receiver, fibers.map(fiber => copy fiber[..45 * frame_bytes]))
  expect verdicts(receiver) == [(:early, -5001), (:ok, 0)]

  receiver = Receiver(2, 1000)
  expect not play(edit receiver, fibers).statuses.has("1 late")
  expect receiver.is_aligned and verdicts(receiver) == [(:ok, 0), (:ok, 1)]
}

test "a fiber stays early when the sender restarts" {
  bytes = random_bytes(rows(50, 4))
  var fibers = lanes_of(bytes, 4, stream_id: 1), receiver = Receiver(4, 1000)
  for lane, signal in lanes_of(bytes, 4, stream_id: 2) { fibers[lane].extend(signal) }
  splice(edit fibers[0], 12 * frame_bits, 5000, 0)
  recording = play(edit receiver, fibers.map(fiber => copy fiber[..110 * frame_bytes]))
  expect verdicts(receiver) == [(:early, -5000), (:ok, 0), (:ok, 0), (:ok, 0)]
  expect not recording.statuses.any(line => line.ends_with("late"))
}
