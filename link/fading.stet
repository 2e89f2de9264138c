// Decides when a fiber has had enough trouble to warn of. A frame is flawed if it was repaired or
// damaged.

must not panic

const flaws_to_start = 16
const clean_frames_to_stop = 256

type Countdown = Int where 0 <= it <= clean_frames_to_stop

pub type Fading {
  flaws: u64 = 0,  // A bit for each of the last 64 frames, with the latest lowest.
  clean_frames_needed: Countdown = 0,
}

pub fn Fading.new() -> Fading { Fading {} }

pub fn Fading.is_on(self) -> Bool { @clean_frames_needed > 0 }

pub fn Fading.add_frame(edit self, is_flawed: Bool) {
  @flaws = (@flaws <<% 1) | if is_flawed { 1 } else { 0 }
  if is_flawed {
    if @is_on() or @flaws.count_ones() >= flaws_to_start {
      @clean_frames_needed = clean_frames_to_stop
    }
  } else if @is_on() {
    @clean_frames_needed -= 1
  }
}
