// The rules for numbers that may not mean what they seem to, such as 25.000 and 60/40.

import ../refusal { Refusal }
import ../values/fraction { Fraction }
import ./numbers { is_numeral, plain_count }
import ./tokens { Tokens }

// Much of Europe writes 1:25,000 as 1:25.000, which would be read as 1:25. Nobody needs the last
// zero in a decimal, unless it lines up with another, as in 1.000:1.618.
//
// That's refused where one number is measured against another, as terms and weights are, or in a
// fraction. The point of a plain "5.000%" is a decimal point. The text has to be read to its end.
pub fn refuse_dotted_thousands(tokens: Tokens, in_ratio: Bool = false) fails Refusal {
  if not in_ratio and not tokens.has_point_in_fraction { return }
  decimals = tokens.all.filter(token => is_numeral(token.text) and token.text.has('.'))
  if decimals.first() is some(first) and decimals.all(token => looks_grouped(token.text)) {
    fail :unclear_number(first.text)
  }
}

fn looks_grouped(numeral: Str) -> Bool {
  (whole, after_point) = numeral.cut('.')
  decimals = after_point else return false
  1 <= whole.size <= 3
    and not whole.starts_with("0")
    and decimals.size == 3
    and decimals.ends_with("0")
}

// Fractions are usually written below one, and in their lowest terms.
pub fn is_usual_fraction(top: Fraction, bottom: Fraction) -> Bool {
  value = top.div(bottom) else return false
  0 < top.sign() and top.compare(bottom) < 0 and Fraction.from_integer(value.denominator) == bottom
}

// In "30/60 and the rest", the slash probably separates two percentages. So a split's only fraction
// has to be written as fractions usually are, and in plain digits.
pub fn refuse_unusual_lone_fraction(tokens: Tokens) fails Refusal {
  (top, bottom) = only_fraction(tokens) else return
  is_usual = plain_count(top) is some(above)
    and plain_count(bottom) is some(below)
    and is_usual_fraction(above, below)
  if not is_usual { fail :unclear_number("{top}/{bottom}") }
}

// Returns the two numerals of a fraction such as 1/3, if the text has just one.
fn only_fraction(tokens: Tokens) -> (Str, Str)? {
  var pairs = List<(Str, Str)>()
  for at in 2..tokens.all.size {
    [top, bar, bottom] = tokens.all[at - 2..=at] else panic("that's three tokens")
    is_bar = bar.text == "/" and not bar.follows_space and not bottom.follows_space
    if is_bar and is_numeral(top.text) and is_numeral(bottom.text) {
      pairs.push((top.text, bottom.text))
    }
  }

  if pairs is [pair] { pair } else { none }
}

// True of 60/40 and fifty-fifty, which may be two percentages and not a fraction or a range.
pub fn looks_like_split(numbers: [Fraction]) -> Bool {
  numbers.size == 2 and total_a_hundred(numbers)
}

pub fn total_a_hundred(numbers: [Fraction]) -> Bool {
  claim if result and numbers is [a, b] {
    a.top() * b.bottom() + b.top() * a.bottom() == 100 * a.bottom() * b.bottom()
  }

  [first, second, ..] = numbers else return numbers == [Fraction(100)]
  var total = first.add(second)
  for number in numbers[2..] {
    invariant if numbers.size == 2 { total == first.add(second) }

    total = total.add(number)
  }

  total == Fraction(100)
}
