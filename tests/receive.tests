// How `receive` takes chunks, and when it refuses them.

import ../lanealign { InputBehind, Receiver }
import ./helpers/recording { Recording }
import ./helpers/signals { delayed, lanes_of, random_bytes }

test "chunks far larger than the queues are taken whole" {
  bytes = random_bytes(100_000)
  fibers = delayed(lanes_of(bytes, 2), [0, 12_345], order: [1, 0])
  var receiver = Receiver(2, 12_345, max_lead: 0), recording = Recording {}
  receiver.receive([fibers[0][..], fibers[1][..]], event => recording.add(event))
  expect recording.bytes == bytes
}

test "a byte at a time needs no lead, at any bit of delay" {
  bytes = random_bytes(2500)
  limit = each(0, 1, 7, 9000)
  fibers = delayed(lanes_of(bytes, 2), [each(0, 3, 66) + limit, 66], order: [1, 0])
  var receiver = Receiver(2, limit + 66, max_lead: 0), recording = Recording {}
  for at in 0..fibers[0].size {
    receiver.receive([fibers[0][at..at + 1], fibers[1][at..at + 1]], event => recording.add(event))
  }

  expect recording.bytes == bytes
}

test "input that falls too far behind is refused, and can be offered again" {
  bytes = random_bytes(9000)
  [a, b, c] =
    delayed(lanes_of(bytes, 3), [0, 50, 100], order: [2, 0, 1]) else panic("there are three")
  var receiver = Receiver(3, 100, max_lead: 500), recording = Recording {}
  receiver.receive([a[..600], b[..100], c[..300]], event => recording.add(event))
  expect receiver.receive(
    [a[600..601], b[..0], c[..0]],
    event => recording.add(event),
  ) fails InputBehind { fiber: 1, bytes: 501 }

  receiver.receive([a[600..], b[100..], c[300..]], event => recording.add(event))
  expect recording.bytes == bytes
}

expect "{InputBehind { fiber: 1, bytes: 501 }}"
  == "fiber 1 is 501 bytes behind another, which is over max_lead"

expect Receiver(2, 100).max_lead == 4096
