// Changes the fibers' lengths and the limit again and again, and compares `late` and `early` with a
// model from the rules in NOTES.md and README.md.

import ../../lanealign { Receiver, Sender, Status }
import ../helpers/recording { verdicts }
import ../helpers/signals { frame_bits, frame_bytes, splice }

type LimitWithinFrame = Int where 0 <= it <= frame_bits
type Length = short | one_bit | at_limit | over_limit | twice_over | frames_over
type Change = lengths([Length; 3]) | restart | limit(Length)
type Changes = List<Change> where it.size <= 12

// Each change has settled within this many rows.
const phase_rows = 16

fn bits(length: Length, limit: LimitWithinFrame) -> Int {
  match length {
    :short => 0
    :one_bit => 1
    :at_limit => limit
    :over_limit => limit + 1
    :twice_over => 2 * limit + 2
    :frames_over => limit + 2 * frame_bits
  }
}

data Model {
  limit: Int,
  delays: List<Int> = [0, 0, 0],
  working: List<Int> = [],  // The delays when the link last worked, if that was in this stream.
  is_in_place: [Bool; 3] = [false; 3],  // As far as was seen in the stream that last worked.
  places: List<Int> = [],  // The delays when the link last worked, in any stream.
  was_early: [Bool; 3] = [false; 3],
}

// The verdicts if just these fibers are early.
fn Model.verdicts_if(self, is_early: [Bool]) -> List<(Status, Int?)> {
  var earliest = Int.max_value()
  for i, delay in @delays {
    if not is_early[i] { earliest = min(earliest, delay) }
  }

  List.filled_by(3, i => {
    behind = @delays[i] - earliest
    (if is_early[i] { Status.early } else if behind > @limit { :late } else { :ok }, some(behind))
  })
}

fn Model.is_far_ahead(self, i: Size, of_which: [Bool]) -> Bool {
  [0, 1, 2].any(j => of_which[j] and @delays[j] - @delays[i] > @limit)
}

fn Model.verdicts(self) -> List<(Status, Int?)> {
  is_unmoved = List.filled_by(
    3,
    i => @working.get(i) == @delays[i] and @working.all(other => @delays[i] - other <= @limit),
  )
  has_jumped = List.filled_by(3, i => @is_far_ahead(i, is_unmoved))
  sticks =
    List.filled_by(3, i => @was_early[i] and not (@is_in_place[i] and @places.get(i) == @delays[i]))
  left_out = List.filled_by(3, i => has_jumped[i] or sticks[i])
  would_be_ok = @verdicts_if(left_out).map(verdict => verdict.0 is :ok)
  @verdicts_if(
    List.filled_by(3, i => has_jumped[i] or (sticks[i] and @is_far_ahead(i, would_be_ok)))
  )
}

test "after each new length, limit or stream, exactly the right fibers are late or early" (
  changes: Changes,
  limit: LimitWithinFrame,
) {
  set_time_limit(120s)
  var sender = Sender(3, stream_id: 0)
  var fibers = List.filled(3, List<u8>())
  var phases = List<List<Int>>()
  for change in changes {
    if change is :restart { sender = Sender(3, sender.stream_id + 1) }
    sender.idle(phase_rows, edit fibers)
    phases.push(match change {
      :lengths(lengths) => lengths.map(length => bits(length, limit))
      :restart | :limit(_) => phases.last() else [0, 0, 0]
    })
  }

  sender.idle(phase_rows, edit fibers)
  for i, edit fiber in fibers {
    var before = 0
    for phase, delays in phases {
      longer = delays[i] - before
      splice(edit fiber, phase * phase_rows * frame_bits + before, max(-longer, 0), max(longer, 0))
      before = delays[i]
    }
  }

  var receiver = Receiver(3, limit, max_lead: 0), model = Model { limit }
  var reported: List<Status> = [:unlocked, :unlocked, :unlocked]
  for phase, delays in phases {
    if changes[phase] is :limit(length) {
      model.limit = bits(length, limit)
      receiver.set_max_delay(model.limit)
      if phase > 0 { expect verdicts(receiver) == model.verdicts() }
    }

    size = phase_rows * frame_bytes
    receiver.receive(fibers.map(fiber => fiber[phase * size..][..size]), event => {
      :status(health) = event else return
      reported[health.fiber] = health.status
      if health.status is :early { model.was_early[health.fiber] = true }
    })

    is_within_limit = delays.all(a => delays.all(b => a - b <= model.limit))
    expect receiver.is_aligned == is_within_limit
    if changes[phase] is :restart { model.working = [] }
    if is_within_limit {
      model = Model { limit: model.limit, working: delays, places: delays }
    }

    model.delays = delays
    for i, delay in model.working { model.is_in_place[i] = delays[i] == delay }

    expected = model.verdicts()
    expect verdicts(receiver) == expected
    expect reported == expected.map(entry => entry.0)
  }
}
