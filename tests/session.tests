// Feeds a receiver a stretch at a time, so that a test can look at it or set its limit in between.

import ../lanealign { Receiver, Status }
import ./rig { Recording, frame_bytes }

// A receiver that's partway through its signals.
pub data Session { receiver: Receiver, fibers: List<List<u8>>, given: Size = 0 }

// Gives it every fiber up to the start of a frame, in one call, and returns that call's events.
pub fn Session.run_to(edit self, frame: Size) -> Recording {
  var recording = Recording {}
  chunks = @fibers.map(fiber => fiber[@given..].first_items(frame * frame_bytes - @given))
  @receiver.receive(chunks, event => recording.add(event))
  @given = frame * frame_bytes
  recording
}

pub fn Session.finish(edit self) -> Recording { @run_to(1_000_000) }

pub fn Session.verdicts(self) -> List<(Status, Int?)> {
  @receiver.health().map(health => (health.status, health.delay))
}

// The link aligns, one gap is reported, and all the rest of the stream comes.
pub fn resumes(recording: Recording, sent: [u8], gap_start: Size, gap_size: Size) -> Bool {
  end = gap_start + gap_size
  recording.flow == ["aligned", "lost {gap_start}..{end}", "{sent.size - end} bytes"]
    and recording.bytes == sent[end..]
}
