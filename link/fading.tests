import random

test "it follows the rule, worked out from the whole history" (seed: u32) {
  var rng = random.new(seed), frames = List<Bool>()
  for _ in 0..6 {
    for _ in 0..rng.below(150) { frames.push(rng.chance(0.25)) }
    frames.grow_by([0, 48, 250, 255, 256][rng.below(5)], false)
  }

  var fading = Fading(), expected = false
  for at, is_flawed in frames {
    fading.add_frame(is_flawed)
    if frames[..at + 1].last_items(64).count(flawed => flawed) >= 16 { expected = true }
    if not frames[..at + 1].last_items(256).has(true) { expected = false }
    expect fading.is_on() == expected
  }
}
