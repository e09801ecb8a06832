// Numbers that are written in several pieces, which mustn't be taken apart or put together wrongly.

import proportions { read_percentage, read_ratio, read_scale, read_split }
import ./helpers { Field, readings, summary }

test "one number isn't taken for two" {
  expect summary(read_scale("three-quarter scale")) == "3:4"
  expect summary(read_split("33 and 1/3%, rest")) == "33 1/3%, 66 2/3%"
  expect summary(read_ratio("1 part rice to 2 and 1/2 parts water", :part_to_part)) == "2:5"
  expect read_split("33-1/3%-66-2/3%") fails :unexpected("-", 2)
  expect read_ratio(each("2-½", "one-hundred"), :part_to_part) fails :unexpected("-", _)
}

const fields: List<Field> = [
  :percentage(:part_to_part),
  :ratio(:part_to_part),
  :odds(:against),
  :scale,
  :split,
]

// Wherever a spelling stands, it's refused or means what its plain form does.
fn check_spelling(spelling: Str, plain: Str) {
  for place in [
    "#",
    "#%",
    "# scale",
    "# against",
    "mix #",
    "#:7",
    "7 to #",
    "#%, rest",
    "#%-rest",
    "1 part oil to # parts water",
  ] {
    expected = readings(place.replace("#", plain), fields)
    for field, found in readings(place.replace("#", spelling), fields) {
      expect found is none or found == expected[field]
    }
  }
}

const counts: List<(Text, Int)> = [
  ("1", 1),
  ("33", 33),
  ("three", 3),
  ("twenty", 20),
  ("twenty-five", 25),
  ("a hundred", 100),
]

test "a mixed number keeps its value wherever it stands" {
  (count, whole) = each(counts)
  (part, plain) = each(("1/2", "1/2"), ("½", "1/2"), ("a half", "1/2"), ("2/3", "2/3"))
  check_spelling("{count}{each(" ", "-", " and ")}{part}", "{whole} {plain}")
}

test "a number with a hyphen between its words keeps its value wherever it stands" {
  (count, whole) = each(counts)
  check_spelling("{count}-quarter", whole.with_noun("quarter", "quarters"))
  check_spelling("{count}-hundred", "{whole}00")
  check_spelling("{count}-million", "{whole},000,000")
}

test "a word that belongs to the denominator isn't counted in the numerator" {
  text = each("fifty one-hundredths of one percent", "two hundred-thousandths")
  expect read_percentage(text) fails :unexpected(_, _)
}

test "a hyphen binds a word to the denominator, and not to the count before it" {
  (count, whole) = each(counts)
  (denominator, bottom) = each(
    ("one-hundredths", 100),
    ("one-thousandths", 1_000),
    ("ten-thousandths", 10_000),
    ("hundred-thousandths", 100_000),
    ("thousand-millionths", 1_000_000_000),
  )
  check_spelling("{count} {denominator} of a percent", "{whole}/{bottom} of a percent")
  check_spelling("{count} two-thirds percent", "{whole} 2/3%")
}

test "a count in several words is read, where no hyphen takes one of them away" {
  expect summary(read_percentage(each("fifty-one hundredths", "fifty one hundredths"))) == "51%"
  expect summary(read_percentage("two hundred thousandths")) == "20%"
  expect summary(read_percentage("a hundred and two-thirds percent")) == "100 2/3%"
}

test "a number that may be meant another way has one reading" {
  expect read_percentage("1 in 1.234").value == read_percentage("1000 in 1234").value
  expect summary(read_percentage("1 250/5000")) == "1.05%"
  expect summary(read_percentage("a hundred and twenty-five thousandths")) == "100.025%"
}
