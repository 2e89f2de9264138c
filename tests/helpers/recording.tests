// Feeds signals to a receiver, and records what it does with them.

import ../../lanealign { Event, Receiver, Status }
import ./signals { frame_bytes }

pub fn statuses(receiver: Receiver) -> List<Status> {
  receiver.health().map(health => health.status)
}

// Each fiber's status and delay.
pub fn verdicts(receiver: Receiver) -> List<(Status, Int?)> {
  receiver.health().map(health => (health.status, health.delay))
}

pub data Recording {
  bytes: List<u8> = [],
  statuses: List<Text> = [],  // A line for each `status` event.
  fading: List<Text> = [],    // Another for each of those that starts or stops a fiber's fading.
  flow: List<Text> = [],      // A line for each other event, with runs of bytes joined into one.
  run_size: Int = 0,
  is_fading: [Bool; 32] = [false; 32],
}

pub fn Recording.add(edit self, event: Event) {
  if event is :status(health) {
    @statuses.push("{health.fiber} {health.status.name}")
    if replace(edit @is_fading[health.fiber], health.is_fading) != health.is_fading {
      change = if health.is_fading { "starts" } else { "stops" }
      @fading.push("{health.fiber} {change} after {@bytes.size} bytes")
    }

    return
  }

  if event is :bytes(bytes) {
    if @run_size > 0 { _ = @flow.pop() }
    @run_size += bytes.size
    @bytes.extend(bytes)
  } else {
    @run_size = 0
  }

  @flow.push(match event {
    :bytes(_) => "{@run_size} bytes"
    :aligned => "aligned"
    :stalled(position) => "stalled at {position}"
    :gap(gap) => "lost {gap.position}..{gap.position + gap.size}"
    :rewound(position) => "rewound to {position}"
    :status(_) => return
  })
}

pub fn Recording.gaps(self) -> List<Text> { @flow.filter(line => line.starts_with("lost")) }

pub fn Recording.blames_nobody(self) -> Bool {
  @statuses.all(line => line.ends_with(" ok") or line.ends_with(" unlocked"))
}

pub fn Recording.never_blames(self, fiber: Size) -> Bool {
  @statuses.all(line => line.strip_prefix("{fiber} ") is none | some("ok") | some("unlocked"))
}

// Gives the receiver whichever fiber it asks for, in chunks of up to `chunk_size`, until one ends.
pub fn play(edit receiver: Receiver, fibers: [List<u8>], chunk_size: Size = 1 << 20) -> Recording {
  var recording = Recording {}, offsets = List.filled(fibers.size, 0)
  loop {
    receiver.poll(event => recording.add(event))
    fiber = receiver.waiting_for() else panic("it has no event, and wants no input")
    if offsets[fiber] == fibers[fiber].size { return recording }
    taken = receiver.push(fiber, fibers[fiber][offsets[fiber]..].first_items(chunk_size))
    if taken == 0 { panic("it wants input that it has no room for") }
    offsets[fiber] += taken
  }
}

// A receiver that's fed a stretch at a time, so that a test can look at it or set its limit in
// between.
pub data Session { receiver: Receiver, fibers: List<List<u8>>, given: Size = 0 }

// Gives it every fiber up to the start of a frame, in one call, and returns that call's events.
pub fn Session.run_to(edit self, frame: Size) -> Recording {
  var recording = Recording {}
  chunks = @fibers.map(fiber => fiber[@given..].first_items(frame * frame_bytes - @given))
  @receiver.receive(chunks, event => recording.add(event))
  @given = frame * frame_bytes
  recording
}

pub fn Session.finish(edit self) -> Recording { @run_to(1_000_000) }

// The link aligns, one gap is reported, and all the rest of the stream comes.
pub fn resumes(recording: Recording, sent: [u8], gap_start: Size, gap_size: Size) -> Bool {
  end = gap_start + gap_size
  recording.flow == ["aligned", "lost {gap_start}..{end}", "{sent.size - end} bytes"]
    and recording.bytes == sent[end..]
}
