// The finite field of 2^16 numbers. Each is a polynomial in x modulo x^16 + x^5 + x^3 + x^2 + 1, so
// adding is XOR, and every number but 0 is a power of x.

must not panic

const period = 65_535

const powers: List<u16> = list_powers()
const logarithms: List<u16> = list_logarithms()

pub fn power_of_x(exponent: Size) -> u16 { powers[exponent % period] }

pub fn logarithm(a: u16) -> u16? {
  if a == 0 { none } else { logarithms[a] }
}

pub fn times(a: u16, b: u16) -> u16 {
  if a == 0 or b == 0 { 0 } else { power_of_x(Int(logarithms[a]) + logarithms[b]) }
}

// Every power of 0 is 0.
pub fn power(a: u16, exponent: u16) -> u16 {
  if a == 0 { 0 } else { power_of_x(Int(logarithms[a]) * exponent) }
}

pub fn inverse(a: u16) -> u16 { power(a, period - 1) }

pub fn square_root(a: u16) -> u16 { power(a, (period + 1) / 2) }

// Calls `visit` with each y for which a y^4 + b y^2 + c y = d. If a, b and c aren't all 0, there
// are at most four.
//
// Squaring is linear in a number's bits, so this is 16 linear equations, solved by elimination.
pub fn solve(a: u16, b: u16, c: u16, d: u16, visit: fn(u16)) {
  var pivots = [Point { y: 0, value: 0 }; 16], zero = u16(0), other_zero = u16(0)
  for bit in 0..16 {
    y = u16(1) << bit
    value = times(a, power(y, 4)) ^ times(b, power(y, 2)) ^ times(c, y)
    pivots[bit] = eliminate(Point { y, value }, pivots[..bit])
    if pivots[bit].value == 0 { (zero, other_zero) = (pivots[bit].y, zero) }
  }

  // The solutions differ by the values of y that make the left side 0.
  found = eliminate(Point { y: 0, value: d }, pivots)
  if found.value != 0 { return }
  visit(found.y)
  if zero != 0 { visit(found.y ^ zero) }
  if other_zero != 0 {
    visit(found.y ^ other_zero)
    visit(found.y ^ other_zero ^ zero)
  }
}

// An argument of a linear function, and its value there.
data Point { y: u16, value: u16 }

// Each pivot is added if that clears its value's lowest bit, which no later pivot has.
fn eliminate(point: Point, pivots: [Point]) -> Point {
  var y = point.y, value = point.value
  for pivot in pivots {
    lowest_bit = pivot.value & (0 -% pivot.value)
    mask = if value & lowest_bit == 0 { 0 } else { u16.max_value() }
    y ^= pivot.y & mask
    value ^= pivot.value & mask
  }

  Point { y, value }
}

fn list_powers() -> List<u16> {
  var all = List<u16>(), next = u16(1)
  for _ in 0..period {
    all.push(next)
    next = (next <<% 1) ^ if next >> 15 == 1 { 0b10_1101 } else { 0 }
  }

  all
}

fn list_logarithms() -> List<u16> {
  var all = List.filled(period + 1, u16(0))
  for exponent in 0..period { all[powers[exponent]] = u16(exponent) }
  all
}
