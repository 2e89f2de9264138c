// When a fiber is `wrong_stream`, as the fibers carry different senders' streams at the same time.

import ../../lanealign { Receiver, Status }
import ../helpers/recording { play, statuses }
import ../helpers/signals { back_to_back, delayed, frame_bits, frame_bytes, lanes_of, rows, splice }

test "two senders' lanes are never joined" {
  (a, b) =
    (lanes_of("A".repeat(8000), 2, stream_id: 7), lanes_of("B".repeat(8000), 2, stream_id: 9))
  fibers = delayed([a[0], b[1]], [0, 300])
  var receiver = Receiver(2, 1000)
  expect play(edit receiver, fibers).flow == []
  expect receiver.health().map(health => health.stream_id) == [7, 9]
  expect statuses(receiver) == [:wrong_stream, :wrong_stream]
}

test "the fiber that's outvoted is named, and isn't taken for a duplicate" {
  var fibers = back_to_back([20], 4, first_id: 0), receiver = Receiver(4, 1000)
  fibers[3] = back_to_back([20], 4, first_id: 4_294_967_295)[0]
  expect play(edit receiver, fibers).flow == []
  expect statuses(receiver) == [:ok, :ok, :ok, :wrong_stream]
  expect receiver.health().map(health => health.stream_id) == [0, 0, 0, 4_294_967_295]
}

type Plug = first | second | third | dark | wider

test "a fiber is wrong unless its stream is on more fibers than any other" (
  plugs: [Plug; 5],
  limit: u16,
) {
  fibers = List.filled_by(5, i => match plugs[i] {
    :dark => List.filled(20 * frame_bytes, u8(0))
    :wider => back_to_back([12], 6, first_id: Int(Plug.first))[i]
    :first | :second | :third => back_to_back([12], 5, first_id: Int(plugs[i]))[i]
  })

  var receiver = Receiver(5, limit)
  recording = play(edit receiver, fibers)
  counted = plugs.filter(plug => plug is not :dark | :wider)
  expect recording.bytes.is_empty() == (counted.count(plug => plug == plugs[0]) < 5)
  for i, status in statuses(receiver) {
    votes = counted.count(plug => plug == plugs[i])
    wins = counted.all(other => other == plugs[i] or counted.count(plug => plug == other) < votes)
    expect status == match plugs[i] {
      :dark => Status.unlocked
      :wider => :wrong_lane_count
      :first | :second | :third => if wins { :ok } else { :wrong_stream }
    }
  }
}

test "streams are only wrong once their good frames have run side by side for over the limit" {
  (limit, status) = each((19 * frame_bits, Status.ok), (19 * frame_bits - 1, Status.wrong_stream))
  var receiver = Receiver(2, limit)

  // The first frame only serves to lock on.
  _ = play(edit receiver, [back_to_back([12])[0], back_to_back([12], first_id: 2)[1]])
  expect statuses(receiver) == [status, status]
}

test "a wrong fiber is still wrong after a slip, and the link comes back when it's put right" {
  (ours, theirs) = (back_to_back([52], 3), back_to_back([52], 3, first_id: 2))
  var fibers = copy ours, receiver = Receiver(3, each(1000, 10 * frame_bits))
  (start, end) = (10 * frame_bytes, 40 * frame_bytes)
  fibers[2][start..end].copy_from(theirs[2][start..end])
  splice(edit fibers[2], 35 * frame_bits + 700, 0, 1)
  recording = play(edit receiver, fibers)
  expect recording.statuses[3..] == ["2 wrong_stream", "2 unlocked", "2 wrong_stream", "2 ok"]
  expect recording.flow[3..]
    == ["aligned", "lost {rows(2, 3)}..{rows(33, 3)}", "{rows(19, 3)} bytes"]
}

test "a restart beside a wrong fiber changes no status" {
  var lanes = back_to_back([22, 22], 4), receiver = Receiver(4, 5 * frame_bits)
  lanes[3] = back_to_back([52], 4, first_id: 3)[3]
  delays = [0, 2 * frame_bits, 5 * frame_bits, 0]
  recording = play(edit receiver, delayed(lanes, delays, ends_lit: true))
  expect recording.statuses[4..] == ["3 wrong_stream"]
}

test "a fiber whose partners stay dark loses their votes after the limit and two frames" {
  limit_frames = each(0, 10)
  var fibers = back_to_back([72], 4), receiver = Receiver(4, limit_frames * frame_bits)
  fibers[3] = back_to_back([72], 4, first_id: 9)[3]
  for i in 0..2 { fibers[i][30 * frame_bytes..].fill(0) }
  var good_frames = List<Int>()
  receiver.receive(fibers.map(fiber => fiber[..]), event => {
    if event is :status(health) and health.fiber == 2 and health.status is :wrong_stream {
      good_frames.push(health.counts.good_frames)
    }
  })

  expect good_frames == [33 + limit_frames]
  expect statuses(receiver) == [:unlocked, :unlocked, :wrong_stream, :wrong_stream]
}
