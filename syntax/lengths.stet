// Reads a scale that's given as two lengths, such as "4 cm to 1 km".

import ../refusal { Refusal }
import ../values/fraction { Fraction }
import ./numbers { read_number }
import ./tokens { Tokens }

// `size` and `unit` are both in micrometers. `is_one_unit` is true of "the inch" and "a mile".
data Length { size: Fraction, unit: Int, is_one_unit: Bool }

const foot = 304_800
const kilometer = 1_000_000_000

// Returns the model's length and then the real one, in one unit.
pub fn accept_pair(edit tokens: Tokens) -> (Fraction, Fraction)? fails Refusal {
  (first, is_ordered, second) = try tokens.attempt((edit ahead) => {
    length = try accept_length(edit ahead)
    says_which = ahead.accept("represents")
    if not says_which and not ahead.accept_any(["to", "=", ":", "equals"]) { return none }
    (length, says_which, try accept_length(edit ahead))
  })

  if is_ordered or first.unit < foot or first.size.compare(second.size) <= 0 {
    return (first.size, second.size)
  }

  // The ground comes first in "8 feet to the inch" and "1 km = 4 cm". But "1 m = 1 cm" may be the
  // plan of a house or a model of an insect.
  if not second.is_one_unit and first.unit < kilometer { fail :ambiguous([]) }
  (second.size, first.size)
}

fn accept_length(edit tokens: Tokens) -> Length? {
  // As in "an inch to the mile". An article that starts the text has been skipped already.
  if is_article(tokens.peek()) and micrometers(tokens.peek(1)) is not none { tokens.skip() }
  has_article = is_article(tokens.previous()) and micrometers(tokens.peek()) is not none
  count = if has_article {
    Fraction(1)
  } else {
    (read_number(edit tokens) catch _ { return none }).value
  }

  unit = try micrometers(tokens.peek())
  tokens.skip()
  Length { size: count.mul(Fraction(unit)), unit, is_one_unit: has_article }
}

fn is_article(word: Str) -> Bool { word is "a" | "an" | "the" }

table micrometers(unit: Str) -> Int? {
  "mm" or "millimeter" or "millimeters" or "millimetre" or "millimetres" => 1_000
  "cm" or "centimeter" or "centimeters" or "centimetre" or "centimetres" => 10_000
  "m" or "meter" or "meters" or "metre" or "metres" => 1_000_000
  "km" or "kilometer" or "kilometers" or "kilometre" or "kilometres" => kilometer
  "in" or "inch" or "inches" or "\"" or "\u{2033}" => 25_400
  "ft" or "foot" or "feet" or "'" or "′" => foot
  "yd" or "yard" or "yards"              => 914_400
  "mi" or "mile" or "miles"              => 1_609_344_000
  else                                   => none
}
