// A fiber is early, is mended and goes wrong again, while another keeps the link from aligning.

import ../lanealign { Receiver, Status }
import ./rig { back_to_back, frame_bits, frame_bytes, splice }
import ./session { Session }

test "a mended fiber is early again when its fault comes back after a restart" {
  var fibers = back_to_back([60, 200], 3)
  splice(edit fibers[0], 100 * frame_bits, 5000, 0)
  splice(edit fibers[0], 40 * frame_bits, 0, 5000)
  splice(edit fibers[0], 20 * frame_bits, 5000, 0)
  (status, delay) = each((Status.late, 3000), (Status.ok, 0))
  splice(edit fibers[2], 30 * frame_bits, 0, delay)
  if status is :ok { fibers[2][30 * frame_bytes..120 * frame_bytes].fill(0) }

  var link = Session { receiver: Receiver(3, 1000), fibers }
  expect link.run_to(270).never_blames(1)
  expect link.verdicts() == [(:early, -5000), (:ok, 0), (status, delay)]
}
