// The rules for numbers that may not mean what they seem to, such as 25.000 and 60/40.

import ../refusal { Refusal }
import ./numbers { is_numeral }
import ./tokens { Tokens }

// Much of Europe writes 1:25,000 as 1:25.000, which would be read as 1:25. Nobody needs the last
// zero in a decimal, unless it lines up with another, as in 1.000:1.618.
//
// That's refused where one number is measured against another, as terms and weights are, or in a
// fraction. The point of a plain "5.000%" is a decimal point. The text has to be read to its end.
pub fn refuse_dotted_thousands(tokens: Tokens, in_ratio: Bool = false) fails Refusal {
  if not in_ratio and not tokens.has_point_in_fraction { return }
  decimals = tokens.all.filter(token => is_numeral(token.text) and token.text.has('.'))
  if decimals.first() is some(first) and decimals.all(token => looks_grouped(token.text)) {
    fail :unclear_number(first.text)
  }
}

fn looks_grouped(numeral: Str) -> Bool {
  (whole, after_point) = numeral.cut('.')
  decimals = after_point else return false
  1 <= whole.size <= 3
    and not whole.starts_with("0")
    and decimals.size == 3
    and decimals.ends_with("0")
}
