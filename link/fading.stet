// Decides when a fiber has had enough trouble to warn of. A frame is flawed if it was repaired or
// damaged, or if it has repair on and a wrong header.

must not panic

import ./bits { is_set }

const flaws_to_start = 16
const clean_frames_to_stop = 256

type Countdown = Int where 0 <= it <= clean_frames_to_stop

pub type Fading {
  flaws: u64 = 0,  // A bit for each of the last 64 frames, with the latest lowest.
  clean_frames_needed: Countdown = 0,
  history: ProofOnly<List<Bool>> = proof_only([]),  // Whether each frame so far was flawed.
}
  claim is_summary(@history, @flaws, @clean_frames_needed)

spec fn was_flawed(history: [Bool], age: Int) -> Bool {
  0 <= age < history.size and history[history.size - 1 - age]
}

spec fn recent_flaws(history: [Bool]) -> Int { history.last_items(64).count(flawed => flawed) }

spec fn is_summary(history: [Bool], flaws: u64, clean_frames_needed: Countdown) -> Bool {
  opaque

  (every age in 0..64 { is_set(flaws, age) == was_flawed(history, age) })
    and flaws.count_ones() == recent_flaws(history)
    and if clean_frames_needed == 0 {
      flaws.count_ones() < 16
    } else {
      was_flawed(history, 256 - clean_frames_needed)
        and every age in 0..256 - clean_frames_needed { not was_flawed(history, age) }
    }
}

pub fn Fading.new() -> Fading { Fading {} }

pub spec fn Fading.frames(self) -> [Bool] { @history }

pub fn Fading.is_on(self) -> Bool { @clean_frames_needed > 0 }

pub fn Fading.add_frame(edit self, is_flawed: Bool) {
  claim @history == old @history + [is_flawed]

  // It starts at 16 of the last 64 frames, and stops after 256 clean ones in a row.
  claim @is_on()
    == if (old self).is_on() {
      any age in 0..256 { was_flawed(@history, age) }
    } else {
      recent_flaws(@history) >= 16
    }

  // A clean frame never raises the warning, and a flawed one never clears it.
  claim @is_on() == (old self).is_on() or @is_on() == is_flawed

  was_on = @is_on()
  proof window_slides(@history, is_flawed)
  @history = proof_only(@history + [is_flawed])
  @flaws = shift_in(@flaws, is_flawed)
  if is_flawed {
    if was_on or @flaws.count_ones() >= flaws_to_start {
      @clean_frames_needed = clean_frames_to_stop
    }
  } else if was_on {
    @clean_frames_needed -= 1
  }
}

fn shift_in(flaws: u64, is_flawed: Bool) -> u64 {
  claim every age in 0..64 {
    is_set(result, age) == if age == 0 { is_flawed } else { is_set(flaws, age - 1) }
  } by bits

  claim result.count_ones() == flaws.count_ones() - Int(is_set(flaws, 63)) + Int(is_flawed) by bits

  (flaws <<% 1) | if is_flawed { 1 } else { 0 }
}

proof fn window_slides(history: [Bool], is_flawed: Bool) {
  claim every age in 0..=256 {
    was_flawed(history + [is_flawed], age)
      == if age == 0 { is_flawed } else { was_flawed(history, age - 1) }
  }

  claim recent_flaws(history + [is_flawed])
    == recent_flaws(history) - Int(was_flawed(history, 63)) + Int(is_flawed)
}
