// Raises the limit while the fibers carry different streams.

import ../lanealign { Receiver }
import ./rig { back_to_back, delayed, frame_bytes, rows, statuses, stream_bytes }
import ./session { Session, resumes }

test "a higher limit costs no row though a fiber is two restarts behind" {
  fibers = delayed(back_to_back([2, 2, 200], empty_rows: 24), [0, 200_000])
  var link = Session { receiver: Receiver(2, 1000), fibers }
  expect link.run_to(30).flow == []

  link.receiver.set_max_delay(each(200_000, 1_000_000, 1 << 30))
  expect statuses(link.receiver) == [:ok, :ok]
  expect resumes(link.finish(), stream_bytes(3, 200), 0, rows(2))
}

test "a higher limit costs no row though a fiber has had another link's signal" {
  var lanes = back_to_back([200], empty_rows: 1)
  lanes[1][..30 * frame_bytes].copy_from(back_to_back([22], first_id: 2)[1])
  var link = Session { receiver: Receiver(2, 10_000), fibers: delayed(lanes, [0, 5000]) }
  expect link.run_to(30).flow == []

  link.receiver.set_max_delay(each(10_000, 1_000_000, 1 << 30))
  expect resumes(link.finish(), stream_bytes(1, 200), 0, 45_632)
}
