// Signals that no sender makes, though their frames pass their checksums.

import ../lanealign { Receiver }
import ../link/blocks { Words }
import ../link/frame { Marker, Row, max_counter }
import ./helpers/recording { Session, play }
import ./helpers/signals { delayed, frame_bits }

// One lane of two. Its scrambler runs on from each frame to the next, so every one of them is good.
fn forged_lane(lane: Int, rows: [Row]) -> List<u8> {
  var signal = List<u8>(), scrambler = u64(1), words: Words = [0; 1024]
  for row in rows {
    frame.seal(edit words, Marker { lane, lane_count: 2, row })
    blocks.write_frame(words, edit scrambler, edit signal)
  }

  signal
}

// Streams with these numbers of rows, whose ids count up. Each row has one byte.
fn rows_of(row_counts: [Int]) -> List<Row> {
  var rows = List<Row>()
  for i, count in row_counts {
    for n in 0..count {
      rows.push(Row { stream_id: i + 1, time: n * frame_bits, position: n, size: 1 })
    }
  }

  rows
}

// The proof that a receiver doesn't panic lets off a counter that's full. These markers have the
// largest numbers, to show that none of them reaches such a counter.
test "no marker can crash the receiver, however far it's from the last one or the other lane's" {
  first = Row {
    stream_id: 0,
    time: each(0, max_counter),
    position: each(0, max_counter),
    size: 1984,
  }

  second = Row {
    stream_id: each(0, 0xffff_ffff),
    time: each(0, max_counter),
    position: each(0, max_counter),
    size: 1984,
  }

  fibers = [
    forged_lane(0, [first].repeat(8) + [second].repeat(8)),
    forged_lane(1, [first].repeat(4) + [second].repeat(12)),
  ]
  var receiver = Receiver(2, each(0, 2 * frame_bits))
  _ = play(edit receiver, fibers)
  expect receiver.is_aligned and receiver.position() == second.position + 1984
}

// Stream 2 begins without bringing the link down, so no delay is measured on it.
test "streams that change with no damaged frame lose nothing of the last, under a raised limit" {
  lanes = [forged_lane(0, rows_of([7, 4, 9])), forged_lane(1, rows_of([7, 5, 8]))]
  var link = Session {
    receiver: Receiver(2, 1000),
    fibers: delayed(lanes, [0, 1000], ends_lit: true),
  }

  _ = link.run_to(5)
  link.receiver.set_max_delay(100_000)
  expect link.finish().flow.last_items(3) == ["aligned", "rewound to 0", "7 bytes"]
}
