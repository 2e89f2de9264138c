// A BCH code with 64 check bits, which finds up to four flipped bits.
//
// Bits are read as a polynomial, with the first that's sent highest, and good ones are a multiple
// of the generator. Dividing by it is just a CRC, which the processor does quickly.

must not panic

import crc
import ./field { inverse, power, times }

// The smallest polynomial that has the field's x, x^2, ... x^8 as roots. As in a CRC, it and each
// remainder have their bits reversed, and its highest is left out.
const generator: u64 = 0xf21f_11c1_2838_61ea
const divider = crc.Crc64.of(generator)

const one = u64(1) << 63

// The remainder of a word that comes twice is that word times a constant. This is its inverse.
const undo_twice = inverse_modulo(remainder_of(one.le_bytes(), remainder_of(one.le_bytes())))

// This is 0 for good bits. It can carry on from the remainder of the bytes before these.
pub fn remainder_of(bytes: [u8], earlier: u64 = 0) -> u64 { divider.update_raw(earlier, bytes) }

// Returns the word that makes a remainder 0, if it's XORed into each of the last two words.
pub fn canceling_word(remainder: u64) -> u64 { times_modulo(remainder, undo_twice) }

// Multiplies two polynomials, modulo the generator.
fn times_modulo(a: u64, b: u64) -> u64 {
  var product = u64(0)
  for bit in 0..64 {
    product = (product >> 1) ^ (generator * (product & 1)) ^ (a * ((b >> bit) & 1))
  }

  product
}

// The generator's roots are all in the field, so as there, an inverse is the power 2^16 - 2.
fn inverse_modulo(a: u64) -> u64 {
  var product = one, square = a
  for _ in 1..16 {
    square = times_modulo(square, square)
    product = times_modulo(product, square)
  }

  product
}

// Calls `visit` with how many bits follow each flipped one. If more than four were flipped, it's
// called with nonsense or not at all.
pub fn find_flips(remainder: u64, visit: fn(Int)) {
  find_locators(remainder, locator => {
    // A CRC divides as if 64 zeros followed its input.
    if field.logarithm(locator) is some(degree) { visit(Int(degree) - 64) }
  })
}

// A flipped bit's locator is x to the power of its degree. This is Peterson's method: s1, s3, s5
// and s7 are the sums of those powers of the locators, and Newton's identities turn them into an
// equation that has the locators as roots. With an odd number of flips, 0 is a root too.
fn find_locators(remainder: u64, visit: fn(u16)) {
  (s1, s3) = (value_at(remainder, 1), value_at(remainder, 3))
  (s5, s7) = (value_at(remainder, 5), value_at(remainder, 7))
  (t3, t5) = (s3 ^ power(s1, 3), s5 ^ power(s1, 5))
  determinant = times(t3, s3) ^ times(t5, s1)
  if determinant == 0 {
    // There are at most two.
    field.solve(0, s1, power(s1, 2), t3, visit)
    return
  }

  // These solve b t3 + d s1 = p and b t5 + d s3 = q.
  p = s5 ^ times(power(s1, 2), s3)
  q = s7 ^ times(s1, power(s3, 2)) ^ times(power(s1, 4), t3)
  b = times(times(p, s3) ^ times(q, s1), inverse(determinant))
  d = times(times(p, t5) ^ times(q, t3), inverse(determinant))
  solve_quartic(s1, b, t3 ^ times(s1, b), d, visit)
}

// Calls `visit` with each root of z^4 + a z^3 + b z^2 + c z + d, if all four differ.
fn solve_quartic(a: u16, b: u16, c: u16, d: u16, visit: fn(u16)) {
  if a == 0 {
    field.solve(1, b, c, d, visit)
    return
  }

  // With z = offset + 1 / y, the cube drops out.
  offset = field.square_root(times(c, inverse(a)))
  at_offset = power(offset, 4) ^ times(b, power(offset, 2)) ^ d
  field.solve(at_offset, times(a, offset) ^ b, a, 1, y => visit(offset ^ inverse(y)))
}

// The value of a remainder at a power of x.
fn value_at(remainder: u64, exponent: u8) -> u16 {
  var sum = u16(0)
  for bit in 0..64 {
    sum ^= field.power_of_x((63 - bit) * exponent) * u16((remainder >> bit) & 1)
  }

  sum
}
