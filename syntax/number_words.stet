// Reads numbers that are spelled out in English. A function that returns none skips no tokens.

import ../values/fraction { Fraction }
import ./tokens { Tokens }

const units: List<Text> = [
  "zero", "one", "two", "three", "four", "five", "six", "seven", "eight", "nine", "ten", "eleven",
  "twelve", "thirteen", "fourteen", "fifteen", "sixteen", "seventeen", "eighteen", "nineteen",
]

const tens: Map<Text, Int> = Map.of_pairs([
  ("twenty", 20),
  ("thirty", 30),
  ("forty", 40),
  ("fifty", 50),
  ("sixty", 60),
  ("seventy", 70),
  ("eighty", 80),
  ("ninety", 90),
])

// From the largest down, which is the order they're spoken in.
pub table Multiplier | factor: Int {
  trillion           | 1_000_000_000_000
  billion            | 1_000_000_000
  million            | 1_000_000
  thousand           | 1_000
}

const denominators: Map<Text, Int> = Map.of_pairs([
  ("half", 2),
  ("third", 3),
  ("quarter", 4),
  ("fourth", 4),
  ("fifth", 5),
  ("sixth", 6),
  ("seventh", 7),
  ("eighth", 8),
  ("ninth", 9),
  ("tenth", 10),
  ("eleventh", 11),
  ("twelfth", 12),
  ("thirteenth", 13),
  ("fourteenth", 14),
  ("fifteenth", 15),
  ("sixteenth", 16),
  ("seventeenth", 17),
  ("eighteenth", 18),
  ("nineteenth", 19),
  ("twentieth", 20),
  ("thirtieth", 30),
  ("fortieth", 40),
  ("fiftieth", 50),
  ("sixtieth", 60),
  ("seventieth", 70),
  ("eightieth", 80),
  ("ninetieth", 90),
  ("hundredth", 100),
  ("thousandth", 1_000),
  ("millionth", 1_000_000),
  ("billionth", 1_000_000_000),
])

pub fn is_number_word(word: Str) -> Bool {
  units.has(word) or tens.has(word) or denominators.has(word)
}

pub fn is_multiplier(word: Str) -> Bool {
  word == "hundred" or Multiplier.from_name(word) is not none
}

// Says whether a number may end with this word, as with "three", "thousand" and "thirds".
pub fn ends_number(word: Str) -> Bool {
  is_multiplier(word) or word == "halves" or is_number_word(word.trim_suffix("s"))
}

// Says whether a number in words comes next.
pub fn is_next(edit tokens: Tokens) -> Bool {
  tokens.sees(
    (edit ahead) => (accept_fraction_words(edit ahead) else accept_whole_words(edit ahead))
      is not none
  )
}

// Reads "five", "a million" or "two thousand and twenty-five".
pub fn accept_whole_words(edit tokens: Tokens) -> Fraction? {
  var group = try (accept_implied_one(edit tokens) else accept_below_hundred(edit tokens))
  group = with_hundreds(edit tokens, group)

  var total = Fraction(0)
  for multiplier in Multiplier.all {
    if not tokens.accept(multiplier.name) { continue }
    total = total.add(group.mul(Fraction(multiplier.factor)))
    next = accept_continuation(edit tokens) else return total
    group = with_hundreds(edit tokens, next)
  }

  total.add(group)
}

// Reads the one that's understood in "a hundred" and "per million".
fn accept_implied_one(edit tokens: Tokens) -> Fraction? {
  article = if tokens.peek() == "a" { 1 } else { 0 }
  if not is_multiplier(tokens.peek(article)) { return none }
  tokens.skip(article)
  Fraction(1)
}

fn with_hundreds(edit tokens: Tokens, count: Fraction) -> Fraction {
  if not tokens.accept("hundred") { return count }
  hundreds = count.mul(Fraction(100))
  if accept_continuation(edit tokens) is some(more) { hundreds.add(more) } else { hundreds }
}

// Reads the end of "a hundred and two", but leaves that of "a hundred and two thirds".
fn accept_continuation(edit tokens: Tokens) -> Fraction? {
  tokens.attempt((edit ahead) => {
    has_and = ahead.accept("and")
    number = try accept_below_hundred(edit ahead)
    if has_and and accept_denominator(edit ahead, number) is not none { none } else { number }
  })
}

fn accept_below_hundred(edit tokens: Tokens) -> Fraction? {
  if units.find(tokens.peek()) is some(unit) {
    tokens.skip()
    return Fraction(unit)
  }

  ten = Fraction(try tens.get(tokens.peek()))
  tokens.skip()
  hyphen = hyphen_count(tokens)
  if units.find(tokens.peek(hyphen)) is some(unit) and 1 <= unit <= 9 {
    tokens.skip(hyphen + 1)
    return ten.add(Fraction(unit))
  }

  ten
}

fn hyphen_count(tokens: Tokens) -> Size {
  if tokens.peek() == "-" and tokens.is_tight() { 1 } else { 0 }
}

// Reads the end of "twelve point seven five", and returns its digits.
pub fn accept_decimal_words(edit tokens: Tokens) -> Text? {
  if tokens.peek() != "point" or digit_word(tokens.peek(1)) is none { return none }
  tokens.skip()

  var digits = ""
  for _ in 0..tokens.all.size {
    digit = digit_word(tokens.peek()) else break
    tokens.skip()
    digits.add_int(digit)
  }

  digits
}

fn digit_word(word: Str) -> Int? { units[..10].find(word) }

// Reads "half", "a third" or "three-quarters".
pub fn accept_fraction_words(edit tokens: Tokens) -> Fraction? {
  if tokens.peek() is "half" | "quarter" { return accept_denominator(edit tokens, Fraction(1)) }
  tokens.attempt((edit ahead) => {
    count = if ahead.accept_any(["a", "an"]) {
      Fraction(1)
    } else {
      try accept_whole_words(edit ahead)
    }

    accept_denominator(edit ahead, count)
  })
}

// Reads the "thirds" of "two thirds", and returns the whole fraction. The word has to be a plural
// unless the count is one, or "twenty-fifth" would be read as twenty fifths. "Three-quarter", as in
// "three-quarter scale", is the one exception.
pub fn accept_denominator(edit tokens: Tokens, count: Fraction) -> Fraction? {
  hyphen = hyphen_count(tokens)
  if hyphen == 1 and hyphen_takes_from_count(tokens) { return none }

  word = tokens.peek(hyphen)
  singular = if count == Fraction(1) or count == Fraction(3) and word == "quarter" {
    word
  } else if word == "halves" {
    "half"
  } else {
    try word.strip_suffix("s")
  }

  denominator = try denominators.get(singular)
  tokens.skip(hyphen + 1)
  count.div(Fraction(denominator))
}

// In "fifty one-hundredths" and "two hundred-thousandths", the word that was just read belongs to
// the denominator, so the count isn't 51 or 200.
fn hyphen_takes_from_count(tokens: Tokens) -> Bool {
  earlier = tokens.previous(1)
  is_multiplier(tokens.previous()) or is_multiplier(earlier) or tens.has(earlier)
}
