// Reads a number that has no sign, such as 1,250.5, 33 1/3, two thirds or 1.5 million.

import big
import system
import unicode
import ../refusal { Refusal }
import ../values/fraction { Fraction, power_of_ten, reduced }
import ./number_words as words
import ./tokens { Tokens }
import ./unclear_numbers { is_usual_fraction, looks_like_split }

pub data Number {
  value: Fraction,

  // True of 1/2, which needs no unit to be a proportion, and false of 0.5 and 12 1/2.
  is_fraction: Bool = false,

  // True of 13/20, and false of "thirteen twentieths".
  has_two_numerals: Bool = false,

  // How it's written, if it may be two numbers and not a fraction, as 60/40 and 5/10 may.
  doubtful_fraction: Text? = none,
}

// What a slash between two numbers does: it divides in "1/2 : 1", and separates in "60/40".
pub type Slash = divides | separates

pub fn read_number(edit tokens: Tokens, slash: Slash = :divides) -> Number fails Refusal {
  if (accept_fraction_sign(edit tokens) else words.accept_fraction_words(edit tokens))
      is some(value) {
    // As in "half a million".
    is_count = tokens.accept_if((edit ahead) => {
      _ = ahead.accept_any(["of a", "a"])
      words.Multiplier.from_name(ahead.peek()) is not none
    })

    return Number { value: with_multiplier(edit tokens, value), is_fraction: not is_count }
  }

  may_be_denominator = tokens.previous() == "/"
    and not tokens.follows_space()
    and proper_fraction(tokens.previous(1), tokens.peek()) is not none
  first = words.accept_whole_words(edit tokens) else read_numeral(edit tokens)
  if slash == :divides
      and tokens.peek() == "/"
      and tokens.is_tight()
      and is_numeral(tokens.peek(1)) {
    return read_denominator(edit tokens, first)
  }

  if words.accept_denominator(edit tokens, first) is some(value) {
    return Number { value, is_fraction: true }
  }

  if first.is_whole() { refuse_hyphen_in_number(edit tokens) }

  // "A million and a half" isn't 1,000,000.5, so its last words are left over, and refused.
  if words.Multiplier.from_name(tokens.previous()) is not none {
    return Number { value: with_multiplier(edit tokens, first) }
  }

  // The 3 of "1/3 and 2/3" doesn't start a mixed number.
  if may_be_denominator and tokens.peek() == "and" { return Number { value: first } }

  var value = first
  if first.is_whole() and accept_mixed_part(edit tokens) is some(part) { value = value.add(part) }
  Number { value: with_multiplier(edit tokens, value) }
}

// Reads the "/20" of "13/20", and returns the whole fraction.
fn read_denominator(edit tokens: Tokens, top: Fraction) -> Number fails Refusal {
  tokens.skip()
  bottom = read_numeral(edit tokens)
  value = top.div(bottom) else fail :divides_by_zero
  is_clear = is_usual_fraction(top, bottom) and not looks_like_split([top, bottom])
  Number {
    value,
    is_fraction: true,
    has_two_numerals: is_numeral(tokens.previous(2)),
    doubtful_fraction: if is_clear { none } else { "{tokens.previous(2)}/{tokens.previous()}" },
  }
}

// The hyphen of "2-½" or "one-hundred" may join one number, so it mustn't be left to separate two.
fn refuse_hyphen_in_number(edit tokens: Tokens) fails Refusal {
  if tokens.peek() != "-" or not tokens.is_tight() { return }
  hyphen = tokens.unexpected()
  if words.is_multiplier(tokens.peek(1)) or accept_fraction_after(edit tokens) is not none {
    fail hyphen
  }
}

// Reads the end of "1.5 million".
fn with_multiplier(edit tokens: Tokens, count: Fraction) -> Fraction {
  multiplier = words.Multiplier.from_name(tokens.peek()) else return count
  factor = Fraction(multiplier.factor)

  // "One million two million" is two numbers.
  if count.compare(factor) >= 0 { return count }
  tokens.skip()
  count.mul(factor)
}

pub fn is_numeral(token: Str) -> Bool { token.bytes.last() is some('0'..='9') }

// True of a numeral, and of a character such as ½.
pub fn ends_in_figure(token: Str) -> Bool { is_numeral(token) or fraction_sign(token) is not none }

fn read_numeral(edit tokens: Tokens) -> Fraction fails Refusal {
  if not is_numeral(tokens.peek()) { fail tokens.unexpected() }
  value = numeral_value(tokens.peek()) else fail :unclear_number(tokens.peek())
  tokens.skip()
  value
}

fn numeral_value(numeral: Str) -> Fraction? {
  (whole, after_point) = numeral.cut('.')
  decimals = after_point else ""
  decimal_value("{try without_grouping(whole)}{decimals}", decimals.size)
}

// Returns the number that has these digits, with the last `places` of them after the point.
fn decimal_value(digits: Str, places: Size) -> Fraction? {
  // There's no limit on the digits, and none is dropped.
  claim (result is not none) == (digits.size > 0 and every c in digits.bytes { '0' <= c <= '9' })
  claim if result is some(value) {
    value.equals(value_of_digits(digits, 10), big.power(10, places))
  }

  number = try big.Nat.parse_decimal(digits, system.no_limit)
  reduced(number.to_integer(), power_of_ten(places))
}

// Returns none unless the groups are thousands. A decimal comma isn't read, since whoever wrote
// 12,5 and saw it accepted would next write 1,250 and get a thousand times what they meant.
fn without_grouping(digits: Str) -> Text? {
  groups = if digits.has(',') { digits.split(',').list() } else { digits.split(' ').list() }
  if groups.size <= 1 { return digits }
  if groups[0].size > 3 or groups[0].starts_with("0") { return none }
  if groups[1..].any(group => group.size != 3) { return none }
  groups.join("")
}

// Reads a character such as ½.
fn accept_fraction_sign(edit tokens: Tokens) -> Fraction? {
  value = try fraction_sign(tokens.peek())
  tokens.skip()
  value
}

fn fraction_sign(token: Str) -> Fraction? {
  spelled_out = unicode.nfkd(token)
  (top, bottom) = spelled_out.cut_text("\u{2044}")
  proper_fraction(top, try bottom)
}

// Reads the end of "33⅓", "33 1/3", "two and a half" or "two point five".
fn accept_mixed_part(edit tokens: Tokens) -> Fraction? {
  if words.accept_decimal_words(edit tokens) is some(digits) { return numeral_value(".{digits}") }
  if tokens.peek() == "and" {
    accept_fraction_after(edit tokens)
  } else {
    accept_figures(edit tokens)
  }
}

// Reads the next token, which is "and" or a hyphen, if a fraction follows it, and returns that.
fn accept_fraction_after(edit tokens: Tokens) -> Fraction? {
  tokens.attempt((edit ahead) => {
    ahead.skip()
    accept_figures(edit ahead) else words.accept_fraction_words(edit ahead)
  })
}

// Reads "½" or "1/2".
fn accept_figures(edit tokens: Tokens) -> Fraction? {
  if accept_fraction_sign(edit tokens) is some(value) { return value }
  if tokens.peek(1) != "/" or not tokens.is_tight(1) { return none }
  value = try proper_fraction(tokens.peek(), tokens.peek(2))
  tokens.skip(3)
  value
}

// Returns none unless these are plain digits that make a fraction between zero and one.
fn proper_fraction(top: Str, bottom: Str) -> Fraction? {
  // In "1 050/3000", the zero shows that the space was meant to group thousands.
  value = try (try plain_count(top)).div(try decimal_value(bottom, 0))
  if value.compare(Fraction(1)) < 0 { value } else { none }
}

// Returns none unless the numeral is only digits, and doesn't start with a zero.
pub fn plain_count(numeral: Str) -> Fraction? {
  if numeral.starts_with("0") { none } else { decimal_value(numeral, 0) }
}
