type Small = Int where -1000 <= it <= 1000
type Positive = Int where 1 <= it <= 1000

expect "{Fraction(6, 16)}" == "3/8"
expect "{Fraction(-6, 2)}" == "-3"
expect Fraction(0, 7) == Fraction(0)
expect Fraction(1, 10).add(Fraction(2, 10)) == Fraction(3, 10)
expect Fraction(1, 2).div(Fraction(-3, 4)) == Fraction(-2, 3)
expect Fraction(1, 2).div(Fraction(0)) is none
expect Fraction(1, 8).to_float() == 0.125

test "a fraction is in its lowest terms" (top: Small, bottom: Positive, factor: Positive) {
  fraction = Fraction(top * factor, bottom * factor)
  expect fraction.numerator.to_int() == top / top.gcd(bottom)
  expect fraction.denominator.to_int() == bottom / top.gcd(bottom)
}

test "arithmetic can be undone, beyond the range of an Int" (
  a: Int,
  b: Positive,
  c: Int,
  d: Positive,
) {
  left = Fraction(a, b)
  right = Fraction(c, d)
  expect left.add(right).sub(right) == left
  expect left.compare(right) == left.sub(right).sign()
  if c != 0 { expect left.mul(right).div(right) == left }
}

test "a decimal is written only if it's exact" {
  expect Fraction(3, 8).to_decimal() == "0.375"
  expect Fraction(-1, 250).to_decimal() == "-0.004"
  expect Fraction(1, 1024).to_decimal() == "0.0009765625"
  expect Fraction(100).to_decimal() == "100"
  expect Fraction(0).to_decimal() == "0"
  expect Fraction(1, 3).to_decimal() is none
}

test "plain text falls back on a mixed number" {
  expect Fraction(25, 2).to_plain() == "12.5"
  expect Fraction(100, 3).to_plain() == "33 1/3"
  expect Fraction(-100, 3).to_plain() == "-33 1/3"
  expect Fraction(-1, 3).to_plain() == "-1/3"
}

test "a caller can ask for rounding" {
  expect Fraction(2, 3).to_fixed(2) == "0.67"
  expect Fraction(2, 3).to_fixed(2, :down) == "0.66"
  expect Fraction(-5, 2).to_fixed(0) == "-3"
  expect Fraction(-1, 1000).to_fixed(2) == "0.00"
}
