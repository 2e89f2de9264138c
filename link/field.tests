// Long multiplication, a bit at a time.
fn plain_times(a: u16, b: u16) -> u16 {
  var product = u32(0)
  for bit in reverse 0..16 {
    product <<= 1
    if product >> 16 == 1 { product ^= 0x1_002d }
    if (b >> bit) & 1 == 1 { product ^= a }
  }

  u16(product)
}

test "products match long multiplication" (a: u16, b: u16) {
  expect times(a, b) == plain_times(a, b)
}

test "every number but 0 has a logarithm, an inverse and a square root" {
  for number in 1..=65_535 {
    a = u16(number)
    expect logarithm(a) is some(exponent) and power_of_x(exponent) == a
    expect plain_times(a, inverse(a)) == 1
    expect plain_times(square_root(a), square_root(a)) == a
  }
}

test "solving finds each solution once" (a: u16, b: u16, c: u16, d: u16) {
  var found = List<u16>()
  solve(a, b, c, d, y => found.push(y))
  if a == 0 and b == 0 and c == 0 { return }
  all = List.filled_by(65_536, y => u16(y))
  expect found.sorted()
    == all.filter(y => times(a, power(y, 4)) ^ times(b, power(y, 2)) ^ times(c, y) == d)
}
