// The greatest common divisor, which keeps fractions in their lowest terms. The library has one
// too, but it isn't proved.

import big { Integer, Nat }

part divisor_lemmas

pub spec data Weights { first: Int, second: Int }

// Says that `number` is a multiple of `a` plus a multiple of `b`. Whatever divides both of those
// divides it too, so 1 is a combination only of numbers that have no common factor.
pub spec fn is_combination(number: Int, a: Int, b: Int) -> Bool {
  opaque

  any weights: Weights { number == weights.first * a + weights.second * b }
}

pub spec fn divides(factor: Int, number: Int) -> Bool { is_combination(number, factor, 0) }

// Says that each pair can be made from the other, so that they have the same common divisors.
pub spec fn share_divisors(a: Int, b: Int, x: Int, y: Int) -> Bool {
  is_combination(a, x, y)
    and is_combination(b, x, y)
    and is_combination(x, a, b)
    and is_combination(y, a, b)
}

pub fn greatest_common(a: Integer, b: Integer) -> Integer {
  claim result.value() >= 0 and share_divisors(a.value(), b.value(), result.value(), 0)

  of_small(a, b) else of_large(a, b)
}

// Uses Euclid's method, or returns none unless both numbers fit in a word.
fn of_small(a: Integer, b: Integer) -> Integer? {
  claim if result is some(common) {
    common.value() >= 0 and share_divisors(a.value(), b.value(), common.value(), 0)
  }

  var x = try a.magnitude.to_u64(), y = try b.magnitude.to_u64()
  proof signs_are_ignored(a.value(), b.value(), x, y)
  while y != 0 {
    // No step gains or loses a common divisor.
    invariant share_divisors(a.value(), b.value(), x, y)

    remainder = x % y
    proof dividing_keeps_divisors(x, y, x / y, remainder)
    proof sharing_carries_on(a.value(), b.value(), x, y, y, remainder)
    x = replace(edit y, remainder)
  }

  Nat.from_u64(x).to_integer()
}

fn of_large(a: Integer, b: Integer) -> Integer {
  claim result.value() >= 0 and share_divisors(a.value(), b.value(), result.value(), 0)

  var x = a.abs(), y = b.abs()
  proof signs_are_ignored(a.value(), b.value(), x.value(), y.value())
  while not y.is_zero() {
    // Neither number is negative.
    invariant x.value() >= 0 and y.value() >= 0

    // They have the same common divisors as the two that were given.
    invariant share_divisors(a.value(), b.value(), x.value(), y.value())

    if of_small(x, y) is some(common) {
      proof sharing_carries_on(a.value(), b.value(), x.value(), y.value(), common.value(), 0)
      return common
    }

    (next_x, next_y) = smaller_pair(x, y)
    x = next_x
    y = next_y
  }

  x
}

// A leap that went too far is dropped, so the second number always gets smaller.
fn smaller_pair(x: Integer, y: Integer) -> (Integer, Integer) {
  proved require y.value() > 0
  claim result.0.value() >= 0 and result.1.value() >= 0
  claim share_divisors(x.value(), y.value(), result.0.value(), result.1.value())

  if leap_for(x, y) is some(leap) {
    first = x.mul_int(leap.a).add(y.mul_int(leap.b))
    second = x.mul_int(leap.c).add(y.mul_int(leap.d))
    proof leaping_keeps_divisors(x.value(), y.value(), leap, first.value(), second.value())
    if first.sign() >= 0 and second.sign() >= 0 and second.compare(y) < 0 { return (first, second) }
  }

  division = x.div_rem_floor(y) else panic("y isn't zero")
  proof dividing_keeps_divisors(
    x.value(),
    y.value(),
    division.quotient.value(),
    division.remainder.value(),
  )
  (y, division.remainder)
}

// Several of Euclid's steps in one, which take x and y to ax + by and cx + dy.
data Leap { a: Int, b: Int, c: Int, d: Int }

spec fn Leap.determinant(self) -> Int { @a * @d - @b * @c }

// Guesses the next steps from the leading bits alone, as Lehmer's method does.
fn leap_for(x: Integer, y: Integer) -> Leap? {
  claim if result is some(leap) { leap.determinant() is 1 | -1 }

  dropped = max(x.magnitude.bit_length() - 124, 0)
  var high = try x.shr(dropped).to_i128(), low = try y.shr(dropped).to_i128()
  var leap = Leap { a: 1, b: 0, c: 0, d: 1 }

  // The bits that were dropped start to matter once about half of the others are used up.
  limit = max(high >> 58, 0)
  while high > low and low > limit {
    // So the leap can be undone, however poor a guess it is.
    invariant leap.determinant() is 1 | -1

    quotient = try Int.of(high / low)
    leap = Leap {
      a: leap.c,
      b: leap.d,
      c: try leap.a.checked_sub(try quotient.checked_mul(leap.c)),
      d: try leap.b.checked_sub(try quotient.checked_mul(leap.d)),
    }

    high = replace(edit low, high % low)
  }

  if leap.b == 0 { none } else { leap }
}
