// Exact fractions of any size, which every kind of proportion is made of.

import big { Integer }
import ./divisors {
  Weights, combinations_nest, combine, divides, greatest_common, is_combination, share_divisors,
}

part fraction_lemmas

// A fraction is kept in its lowest terms, so `==` compares values.
pub type Fraction { pub readonly numerator: Integer, pub readonly denominator: Integer }
  claim @denominator.value() > 0
  claim is_combination(1, @numerator.value(), @denominator.value())

pub Fraction is Equal

// The numerator and the denominator, as the unbounded numbers that claims use.
pub spec fn Fraction.top(self) -> Int { @numerator.value() }
pub spec fn Fraction.bottom(self) -> Int { @denominator.value() }

// Says that the fraction has the value top / bottom, for a bottom that isn't zero.
pub spec fn Fraction.equals(self, top: Int, bottom: Int) -> Bool {
  @top() * bottom == top * @bottom()
}

// Makes a fraction from numbers in your code, as in `Fraction(1, 5)` or `Fraction(3)`.
pub fn Fraction.new(numerator: Int, denominator: Int = 1) -> Fraction {
  require denominator > 0
  claim result.equals(numerator, denominator)

  reduced(Integer.from_int(numerator), Integer.from_int(denominator))
}

pub fn Fraction.from_integer(take whole: Integer) -> Fraction {
  claim result.top() == (old whole).value() and result.bottom() == 1

  proof combine(1, whole.value(), 1, 0, 1)
  Fraction { numerator: whole, denominator: Integer.from_int(1) }
}

pub fn reduced(numerator: Integer, denominator: Integer) -> Fraction {
  proved require denominator.value() > 0
  claim result.equals(numerator.value(), denominator.value())

  reduced_by(numerator, denominator, greatest_common(numerator, denominator))
}

fn reduced_by(numerator: Integer, denominator: Integer, common: Integer) -> Fraction {
  proved require denominator.value() > 0 and common.value() >= 0
  proved require share_divisors(numerator.value(), denominator.value(), common.value(), 0)
  claim result.equals(numerator.value(), denominator.value())

  top = divide_exactly(numerator, common)
  bottom = divide_exactly(denominator, common)
  proof nothing_is_left_in_common(top.value(), bottom.value(), common.value())
  Fraction { numerator: top, denominator: bottom }
}

pub fn divide_exactly(number: Integer, factor: Integer) -> Integer {
  proved require factor.value() > 0 and divides(factor.value(), number.value())
  claim result.value() * factor.value() == number.value()

  if factor.to_int() == 1 { return number }
  division = number.div_rem_floor(factor) else panic("a common factor is never zero")
  division.quotient
}

pub fn Fraction.add(self, other: Fraction) -> Fraction {
  claim result.equals(@top() * other.bottom() + other.top() * @bottom(), @bottom() * other.bottom())

  numerator = @numerator.mul(other.denominator).add(other.numerator.mul(@denominator))
  denominator = @denominator.mul(other.denominator)

  // Whatever cancels also divides the square of either denominator. Looking there first is much
  // quicker when a short fraction is added to a long sum.
  bound = greatest_common(numerator, other.denominator.mul(other.denominator))
  common = greatest_common(bound, denominator)
  proof only_the_square_cancels(self, other, bound.value(), common.value())
  reduced_by(numerator, denominator, common)
}

pub fn Fraction.sub(self, other: Fraction) -> Fraction {
  claim result.equals(@top() * other.bottom() - other.top() * @bottom(), @bottom() * other.bottom())

  @add(other.neg())
}

pub fn Fraction.mul(self, other: Fraction) -> Fraction {
  claim result.equals(@top() * other.top(), @bottom() * other.bottom())

  reduced(@numerator.mul(other.numerator), @denominator.mul(other.denominator))
}

// Returns none if `other` is zero.
pub fn Fraction.div(self, other: Fraction) -> Fraction? {
  claim (result is none) == (other.top() == 0)
  claim if result is some(quotient) {
    quotient.equals(@top() * other.bottom(), @bottom() * other.top())
  }

  if other.sign() == 0 { return none }
  top = @numerator.mul(other.denominator)
  bottom = @denominator.mul(other.numerator)
  if other.sign() > 0 { reduced(top, bottom) } else { reduced(top.neg(), bottom.neg()) }
}

pub fn Fraction.neg(self) -> Fraction {
  claim result.top() == -@top() and result.bottom() == @bottom()

  proof subtracting_keeps_lowest_terms(0, self)
  Fraction { numerator: @numerator.neg(), denominator: copy @denominator }
}

// Returns one minus the fraction.
pub fn Fraction.complement(self) -> Fraction {
  claim result.top() == @bottom() - @top() and result.bottom() == @bottom()

  proof subtracting_keeps_lowest_terms(1, self)
  Fraction { numerator: @denominator.sub(@numerator), denominator: @denominator }
}

// Returns -1, 0 or 1, as the fraction is negative, zero or positive.
pub fn Fraction.sign(self) -> Int {
  claim result == if @top() < 0 { -1 } else if @top() == 0 { 0 } else { 1 }

  @numerator.compare(Integer.from_int(0))
}

// Returns -1, 0 or 1, as this fraction is less than, equal to or greater than `other`.
pub fn Fraction.compare(self, other: Fraction) -> Int {
  spec gap = @top() * other.bottom() - other.top() * @bottom()

  claim result == if gap < 0 { -1 } else if gap == 0 { 0 } else { 1 }

  @numerator.mul(other.denominator).compare(other.numerator.mul(@denominator))
}

pub fn Fraction.is_whole(self) -> Bool { @denominator.to_int() == 1 }

// Returns the nearest float, or none if the fraction is too large for one.
pub fn Fraction.to_float(self) -> F64? { @numerator.divide_to_float(@denominator) }

// Writes the fraction with this many decimal places. It's the only text here that's rounded.
pub fn Fraction.to_fixed(self, places: Size, rounding: Round = :half_up) -> Text {
  scaled = @numerator.mul(power_of_ten(places))
  rounded = scaled.div_rounded(@denominator, rounding) else panic("a denominator is never zero")
  if places == 0 { return "{rounded}" }

  digits = "{rounded.magnitude}".pad_start(places + 1, '0')
  sign = if rounded.negative { "-" } else { "" }
  "{sign}{digits.first_bytes(digits.size - places)}.{digits.last_bytes(places)}"
}

// Writes "0.375", or returns none if the decimal would never end.
pub fn Fraction.to_decimal(self) -> Text? {
  // A denominator has fewer factors of 2 or 5 than it has bits, so this many places are enough.
  places = @denominator.magnitude.bit_length()
  if not @mul(Fraction.from_integer(power_of_ten(places))).is_whole() { return none }
  @to_fixed(places).without_trailing_zeros()
}

// Writes "12.5" where a decimal is exact, and otherwise "33 1/3" or "1/3".
pub fn Fraction.to_plain(self) -> Text {
  if @to_decimal() is some(decimal) { return decimal }
  division = @numerator.div_rem_truncated(@denominator) else panic("a denominator is never zero")
  part = "{division.remainder.magnitude}/{@denominator}"
  if not division.quotient.is_zero() { return "{division.quotient} {part}" }

  // "33/67%" would look like a split, so it's written "0 33/67%".
  sign = if @sign() < 0 { "-" } else { "" }
  is_like_split = @numerator.magnitude.to_integer().add(@denominator).to_int() == 100
  if is_like_split { "{sign}0 {part}" } else { "{sign}{part}" }
}

pub fn power_of_ten(exponent: Size) -> Integer { Integer.from_int(10).pow(exponent) }

// Writes "3/8", or "3" for a whole number.
pub Fraction is Shown {
  fn text(self) -> Text {
    if @is_whole() { "{@numerator}" } else { "{@numerator}/{@denominator}" }
  }
}
