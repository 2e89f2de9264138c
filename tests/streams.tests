// Fibers that carry different senders' streams at the same time.

import ../cable { Strand }
import ../lanealign { Receiver }
import ./rig { lanes_of, play }

test "two senders' lanes are never joined" {
  (a, b) =
    (lanes_of("A".repeat(8000), 2, stream_id: 7), lanes_of("B".repeat(8000), 2, stream_id: 9))
  fibers = cable.carry([a[0], b[1]], [Strand { lane: 0 }, Strand { lane: 1, delay: 300 }])
  var receiver = Receiver(2, 1000)
  expect play(edit receiver, fibers).flow == []
  expect receiver.health().map(health => health.stream_id) == [7, 9]
}
