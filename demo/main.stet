// A telescope's four fibers come ashore out of order and unevenly delayed. One of them is dark for
// a while, and another is later spliced with too much extra length. Then the same readings are sent
// with repair on, over a cable with a fiber that's fading.

import lanealign { Event, Health, Receiver, Sender }
import random
import lanealign/cable { Strand }

const max_delay = 2000

fn main() {
  var readings = List<u8>()
  for hit in 0..6000 {
    readings.extend("hit {hit.zero_pad(5)} on string {hit % 9}\n")
  }

  Console.print("A dark fiber and an overlong one:")
  var broken = send_ashore(readings, has_repair: false)
  broken[2][15_000..19_000].fill(0)
  broken[0].copy_items(33_000, 33_100, broken[0].size - 33_100)
  receive(broken, readings)

  Console.print("\nA fiber that flips a bit in every 4,000, with repair on:")
  var aging = send_ashore(readings, has_repair: true), rng = random.new(1)
  for at in 0..aging[1].size - 500 by 500 { aging[1][at + rng.below(500)] ^= u8(1) << rng.below(8) }
  receive(aging, readings)
}

fn send_ashore(readings: [u8], has_repair: Bool) -> List<List<u8>> {
  var sender = Sender(4, stream_id: 1, has_repair: has_repair), lanes = List.filled(4, List<u8>())
  sender.send(readings, edit lanes)
  cable.carry(lanes, [
    Strand { lane: 2, delay: 1500 },
    Strand { lane: 0, delay: 3 },
    Strand { lane: 3, delay: 777 },
    Strand { lane: 1, delay: 66 },
  ])
}

fn receive(fibers: [List<u8>], readings: [u8]) {
  // A gap is filled with question marks, so that the bytes after it keep their places.
  var receiver = Receiver(4, max_delay), received = List<u8>()
  for at in 0..fibers[0].size by 512 {
    receiver.receive(fibers.map(fiber => fiber[at..].first_items(512)), event => {
      if event is :bytes(bytes) { received.extend(bytes) }
      if event is :gap(gap) { received.grow_by(gap.size, '?') }
      if describe(event) is some(line) { Console.print(line) }
    })
  }

  intact = List.filled_by(received.size, i => received[i] == readings[i]).count(same => same)
  Console.print(
    "{intact} of {readings.size} bytes arrived, and {received.count(byte => byte == '?')} fell in a gap"
  )
  for health in receiver.health() {
    counts = health.counts
    Console.print(
      "fiber {health.fiber}: {condition(health)}, {counts.good_frames} good frames ({counts.repaired_frames} repaired), {counts.damaged_frames} damaged"
    )
  }
}

fn condition(health: Health) -> Text {
  if health.is_fading { "{health.status.name} and fading" } else { health.status.name }
}

fn describe(event: Event) -> Text? {
  match event {
    :bytes(_) => none
    :aligned => "aligned"
    :stalled(position) => "stalled at byte {position}"
    :gap(gap) => "lost {gap.size} bytes from byte {gap.position}"
    :rewound(position) => "the sender went back to byte {position}"
    :status(health) => {
      status = "fiber {health.fiber} is {condition(health)}"
      if health.lane is some(lane) and health.delay is some(delay) {
        "{status} (lane {lane}, {delay} bits behind)"
      } else {
        status
      }
    }
  }
}
