type Small = Int where -1000 <= it <= 1000
type Positive = Int where 1 <= it <= 1000

expect "{Fraction(6, 16)}" == "3/8"
expect "{Fraction(-6, 2)}" == "-3"
expect Fraction(0, 7) == Fraction(0)
expect Fraction(1, 10).add(Fraction(2, 10)) == Fraction(3, 10)
expect Fraction(1, 2).div(Fraction(-3, 4)) == Fraction(-2, 3)
expect Fraction(1, 2).div(Fraction(0)) is none
expect Fraction(1, 8).to_float() == 0.125

test "a fraction is in its lowest terms" (top: Small, bottom: Positive, factor: Positive) {
  fraction = Fraction(top * factor, bottom * factor)
  expect fraction.numerator.to_int() == top / top.gcd(bottom)
  expect fraction.denominator.to_int() == bottom / top.gcd(bottom)
}

test "arithmetic can be undone, beyond the range of an Int" (
  a: Int,
  b: Positive,
  c: Int,
  d: Positive,
) {
  left = Fraction(a, b)
  right = Fraction(c, d)
  expect left.add(right).sub(right) == left
  expect left.compare(right) == left.sub(right).sign()
  if c != 0 { expect left.mul(right).div(right) == left }
}
