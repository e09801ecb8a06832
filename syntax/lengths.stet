// Reads a scale that's given as two lengths, such as "4 cm to 1 km".

import ../values/fraction { Fraction }
import ./numbers { read_number }
import ./tokens { Tokens }

// Returns both lengths in one unit.
pub fn accept_pair(edit tokens: Tokens) -> (Fraction, Fraction)? {
  tokens.attempt((edit ahead) => {
    model = try accept_length(edit ahead)
    if not ahead.accept_any(["to", "=", ":", "equals", "represents"]) { return none }
    (model, try accept_length(edit ahead))
  })
}

fn accept_length(edit tokens: Tokens) -> Fraction? {
  // As in "an inch to the mile".
  has_article = tokens.peek() is "a" | "an" | "the" and micrometers(tokens.peek(1)) is not none
  count = if has_article {
    tokens.skip()
    Fraction(1)
  } else {
    (read_number(edit tokens) catch _ { return none }).value
  }

  unit = try micrometers(tokens.peek())
  tokens.skip()
  count.mul(Fraction(unit))
}

table micrometers(unit: Str) -> Int? {
  "mm" or "millimeter" or "millimeters" or "millimetre" or "millimetres" => 1_000
  "cm" or "centimeter" or "centimeters" or "centimetre" or "centimetres" => 10_000
  "m" or "meter" or "meters" or "metre" or "metres" => 1_000_000
  "km" or "kilometer" or "kilometers" or "kilometre" or "kilometres" => 1_000_000_000
  "in" or "inch" or "inches" or "\"" or "\u{2033}" => 25_400
  "ft" or "foot" or "feet" or "'" or "′" => 304_800
  "yd" or "yard" or "yards"              => 914_400
  "mi" or "mile" or "miles"              => 1_609_344_000
  else                                   => none
}
