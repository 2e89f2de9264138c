import random

// The first six bits don't count.
type Place = Int where 6 <= it < 8256

fn protected(seed: Int) -> Scrambled {
  var rng = random.new(seed), scrambled: Scrambled = [0; 1032]
  scrambled.copy_from(rng.bytes(1032))
  protect(edit scrambled)
  scrambled
}

fn flipped(sent: Scrambled, places: [Int]) -> Scrambled {
  var damaged = copy sent
  for at in places { damaged[at / 8] ^= u8(1) << (at % 8) }
  damaged
}

fn undoes(sent: Scrambled, places: [Int]) -> Bool {
  var damaged = flipped(sent, places)
  expected: Outcome = if damaged == sent { :intact } else { :repaired }
  mend(edit damaged) == expected and damaged == sent
}

test "an undamaged frame is intact, whatever came over 58 bits before it" (seed: u32) {
  var scrambled = flipped(protected(seed), [Int(seed) % 6])
  expect mend(edit scrambled) == :intact
  expect scrambled == protected(seed)
}

test "up to four flips are undone" (places: [Place; 4], seed: u32) {
  for count in 1..=4 {
    expect undoes(protected(seed), places[..count].map(at => Int(at)))
  }
}

test "flips that cancel in the XOR are undone" {
  sent = protected(1)
  for words in 1..=126 {
    expect undoes(sent, [9, 9 + 64 * words])
    expect undoes(sent, [9, 9 + 64 * words, 8255, 8255 - 64 * words])
    expect undoes(sent, [9, 9 + 64 * words, 9 + 64 * 127, 9 + 64 * 128])
  }
}

test "a burst is undone wherever it starts, even if it runs off either end" {
  sent = protected(1)
  var rng = random.new(1)
  for start in -25..8256 {
    for pattern in [0xffff_ffff, 0x8001_c001, rng.below(1 << 32)] {
      places = List.filled_by(32, bit => start + bit)
      expect undoes(
        sent,
        places.filter(at => 6 <= at < 8256 and (pattern >> (at - start)) & 1 == 1),
      )
    }
  }
}

test "worse damage is undone exactly or refused" (seed: u32) {
  sent = protected(seed)
  var rng = random.new(seed)
  for count in 5..40 {
    spread = [40, 64, 130, 8250][rng.below(4)]
    start = 6 + rng.below(8250 - spread + 1)
    var damaged = flipped(sent, List.filled_by(count, _ => start + rng.below(spread)))
    expect mend(edit damaged) == :beyond_repair or damaged == sent
  }
}
