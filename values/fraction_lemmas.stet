part of fraction

// Two fractions are `==` exactly when they have the same value.
pub proof fn equal_by_value(left: Fraction, right: Fraction) {
  claim (left == right) == left.equals(right.top(), right.bottom())

  if left.equals(right.top(), right.bottom()) {
    // Neither denominator is smaller than the other.
    no_bottom_is_smaller(left, right.top(), right.bottom())
    no_bottom_is_smaller(right, left.top(), left.bottom())
    left.numerator.equals_by_value(right.numerator)
    left.denominator.equals_by_value(right.denominator)
  }
}

// A fraction can't be written with a smaller denominator.
pub proof fn no_bottom_is_smaller(fraction: Fraction, top: Int, bottom: Int) {
  require bottom > 0, fraction.equals(top, bottom)
  claim fraction.bottom() <= bottom

  prove every weights: Weights {
    if 1 == weights.first * fraction.top() + weights.second * fraction.bottom() {
      fraction.bottom() <= bottom
    }
  }
}

proof fn nothing_is_left_in_common(top: Int, bottom: Int, common: Int) {
  require common > 0, is_combination(common, top * common, bottom * common)
  claim is_combination(1, top, bottom)
}

// Taking a fraction from a whole number leaves it in its lowest terms.
proof fn subtracting_keeps_lowest_terms(whole: Int, fraction: Fraction) {
  spec top = whole * fraction.bottom() - fraction.top()
  claim is_combination(1, top, fraction.bottom())

  combine(fraction.top(), top, fraction.bottom(), -1, whole)
  combine(fraction.bottom(), top, fraction.bottom(), 0, 1)
  combinations_nest(1, fraction.top(), fraction.bottom(), top, fraction.bottom())
}

proof fn only_the_square_cancels(left: Fraction, right: Fraction, bound: Int, common: Int) {
  spec top = left.top() * right.bottom() + right.top() * left.bottom()
  spec bottom = left.bottom() * right.bottom()
  spec square = right.bottom() * right.bottom()

  require share_divisors(top, square, bound, 0), share_divisors(bound, bottom, common, 0)

  claim share_divisors(top, bottom, common, 0)

  prove every weights: Weights {
    if 1 == weights.first * left.top() + weights.second * left.bottom() {
      is_combination(square, top, bottom)
    }
  } by {
    combine(
      square,
      top,
      bottom,
      weights.first * right.bottom(),
      weights.second * right.bottom() - weights.first * right.top(),
    )
  }

  combine(top, top, bottom, 1, 0)
  combine(bottom, top, bottom, 0, 1)
  combinations_nest(bound, top, square, top, bottom)
  combinations_nest(common, bound, bottom, top, bottom)
  combinations_nest(top, bound, 0, common, 0)
}

pub proof fn multiplying_undoes_dividing(number: Fraction, divisor: Fraction) {
  claim if number.div(divisor) is some(quotient) { divisor.mul(quotient) == number }

  if number.div(divisor) is some(quotient) {
    product = divisor.mul(quotient)
    prove product.top() * number.bottom() * (divisor.bottom() * quotient.bottom())
      == number.top() * product.bottom() * (divisor.bottom() * quotient.bottom())
    equal_by_value(product, number)
  }
}
