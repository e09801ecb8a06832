// Reads a number with its sign and its unit, such as -12.5% or 40 basis points.

import ../refusal { Refusal }
import ../values/fraction { Fraction, reduced }
import ./numbers { Number, Slash, read_number }
import ./tokens { Tokens }

// `wholes` is the unit of a fraction that stands alone, such as "two thirds".
pub table Unit      | per_whole: Int {
  wholes            | 1
  percent           | 100
  percentage_points | 100
  per_mille         | 1_000
  basis_points      | 10_000
  per_million       | 1_000_000
  per_billion       | 1_000_000_000
}

pub data Quantity {
  number: Fraction,
  unit: Unit?,                     // A bare number, such as 0.2, has none.
  has_two_numerals: Bool = false,  // As 13/20 has, and "thirteen twentieths" hasn't.
}

// Says that `number` of this unit is exactly `value`. It doesn't use the table, which it checks.
pub spec fn Unit.makes(self, number: Fraction, value: Fraction) -> Bool {
  match self {
    :wholes => value.equals(number.top(), number.bottom())
    :percent | :percentage_points => value.equals(number.top(), 100 * number.bottom())
    :per_mille => value.equals(number.top(), 1_000 * number.bottom())
    :basis_points => value.equals(number.top(), 10_000 * number.bottom())
    :per_million => value.equals(number.top(), 1_000_000 * number.bottom())
    :per_billion => value.equals(number.top(), 1_000_000_000 * number.bottom())
  }
}

pub spec fn Quantity.is_worth(self, value: Fraction) -> Bool {
  @unit is some(unit) and unit.makes(@number, value)
}

// Returns that many of this unit, as a fraction of one.
pub fn Unit.times(self, number: Fraction) -> Fraction {
  claim @makes(number, result)

  reduced(number.numerator, number.denominator.mul_int(@per_whole))
}

// Returns the quantity as a fraction of one. Points are refused, since they only measure a change.
pub fn Quantity.fraction(self) -> Fraction fails Refusal {
  claim succeeds == (@unit is not none and @unit != :percentage_points)
  claim if succeeds { @is_worth(result) }

  unit = @unit else fail :missing_unit
  if unit == :percentage_points { fail :wrong_kind }
  unit.times(@number)
}

pub fn read_quantity(edit tokens: Tokens, slash: Slash = :divides) -> Quantity fails Refusal {
  is_negative = tokens.peek() == "-"
  _ = tokens.accept_any(["-", "+"])
  start = tokens.position
  number = read_number(edit tokens, slash)
  if number.is_fraction { tokens.note_fraction(start) }
  unit = unit_of(edit tokens, number)
  Quantity {
    number: if is_negative { number.value.neg() } else { number.value },
    unit,
    has_two_numerals: number.has_two_numerals,
  }
}

fn unit_of(edit tokens: Tokens, number: Number) -> Unit? fails Refusal {
  if accept_unit(edit tokens) is some(unit) {
    // The unit may serve for two numbers, so "60/40%" isn't 1.5%.
    if number.doubtful_fraction is some(written) { fail :unclear_number(written) }
    return unit
  }

  if not number.is_fraction { return none }

  // As in "half a percent" and "a tenth of 1%".
  unit = tokens.attempt((edit ahead) => {
    _ = ahead.accept_any(["a", "of a", "of one", "of 1"])
    accept_unit(edit ahead)
  })

  unit else Unit.wholes
}

fn accept_unit(edit tokens: Tokens) -> Unit? {
  points = ["point", "points", "pt", "pts"]
  if tokens.accept_any(["%", "percent", "per cent", "pct", "percentage"]) {
    return if tokens.accept_any(points) { :percentage_points } else { :percent }
  }

  if tokens.accept_any(points) or tokens.accept_any(["pp", "p . p .", "p . p"]) {
    return :percentage_points
  }

  if tokens.accept_any(["‰", "per mille", "permille", "per mil"]) { return :per_mille }
  if tokens.accept_any(["‱", "basis point", "basis points", "bp", "bps"]) { return :basis_points }
  if tokens.accept("ppm") { return :per_million }
  if tokens.accept("ppb") { return :per_billion }
  none
}
