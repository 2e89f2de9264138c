// The proof that a receiver doesn't panic lets off a counter that's full. These markers pass their
// checksums and have the largest numbers, to show that none of them reaches such a counter.

import ../lanealign { Receiver }
import ../link/blocks { Words }
import ../link/frame { Marker, Row, max_counter }
import ./rig { frame_bits, play }

// Two lanes that each repeat a row four times, and then go on to their next.
fn forged(rows: [[Row; 2]]) -> List<List<u8>> {
  var lanes = List.filled(2, List<u8>()), scramblers = [u64(1), 1], words: Words = [0; 1024]
  for pair in rows {
    for lane, row in pair {
      frame.seal(edit words, Marker { lane, lane_count: 2, row })
      for _ in 0..4 {
        blocks.write_frame(words, edit scramblers[lane], edit lanes[lane])
      }
    }
  }

  lanes
}

test "no marker can crash the receiver, however far it's from the last one or the other lane's" {
  first = Row {
    stream_id: 0,
    time: each(0, max_counter),
    position: each(0, max_counter),
    size: 1984,
  }

  second = Row {
    stream_id: each(0, 0xffff_ffff),
    time: each(0, max_counter),
    position: each(0, max_counter),
    size: 1984,
  }

  fibers = forged([[first, first], [first, second], [second, second], [second, second]])
  var receiver = Receiver(2, each(0, 2 * frame_bits))
  _ = play(edit receiver, fibers)
  expect receiver.is_aligned and receiver.position() == second.position + 1984
}
