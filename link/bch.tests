import random

const size = 8256

// Each flip is given by how many bits follow it.
fn finds(flips: [Int]) -> Bool {
  var bytes = [u8(0); size / 8], found = List<Int>()
  for after in flips { bytes[(size - 1 - after) / 8] ^= u8(0x80) >> (after % 8) }
  find_flips(remainder_of(bytes), after => found.push(after))
  found.sorted() == flips.sorted()
}

test "the generator has x to x^8 as roots" {
  exponent = each(1..=8)
  expect value_at(generator, u8(exponent)) == field.power_of_x(64 * exponent)
}

test "one flip is found anywhere, and two at any distance" {
  for after in 0..size { expect finds([after]) }
  for after in 1..size { expect finds([0, after]) }
}

test "three or four flips are found, near or far" (seed: u32) {
  var rng = random.new(seed)
  for _ in 0..50 {
    spread = [8, 100, size][rng.below(3)]
    start = rng.below(size - spread + 1)
    flips = List.filled_by(3 + rng.below(2), _ => start + rng.below(spread))
    expect finds(Set.of(flips).keys())
  }
}

// Random flips only do this once in 65,536 times.
test "flips are found when a sum of their locators' powers is 0" {
  (count, exponent) = (each(3, 4), each(1, 3, 5, 7))
  places = Map.of_pairs(List.filled_by(size, at => (field.power_of_x((at + 64) * exponent), at)))
  var rng = random.new(1), tried = 0
  while tried < 200 {
    var flips = List.filled_by(count - 1, _ => rng.below(size)), sum = u16(0)
    for after in flips { sum ^= field.power_of_x((after + 64) * exponent) }
    flips.push(places.get(sum) else continue)
    if Set.of(flips).size < count { continue }
    expect finds(flips)
    tried += 1
  }
}
