// Numbers that may not mean what they seem to: 25.000, whose point may group thousands, and 60/40,
// which may be two numbers.

import proportions {
  Comparison, Fraction, read_change, read_odds, read_percentage, read_ratio, read_scale, read_share,
  read_split,
}
import ./helpers { Field, readings, summary }

test "a point that may group thousands is refused between terms" {
  expect read_share("1 in 10.000") fails :unclear_number("10.000")
  expect read_scale(each("1:25.000", "1 cm to 2.500 m")) fails :unclear_number(_)
  expect summary(read_share("1 in 2.5")) == "2 in 5"
  expect summary(read_share("1.000 in 3.125")) == "8 in 25"
}

test "a point that may group thousands is refused in a split's weights" {
  expect read_split(each("1:25.000", "1:25.000 Ann/Bob")) fails :unclear_number("25.000")
  expect read_split("1 to 2.500") fails :unclear_number("2.500")
  expect read_split("1:25,000").value.parts == [Fraction(1, 25_001), Fraction(25_000, 25_001)]
}

test "a point that may group thousands is refused in a fraction" {
  expect read_scale("1/25.000") fails :unclear_number("25.000")
  expect read_share("a 1/10.000 risk") fails :unclear_number("10.000")
  expect read_percentage("1/10.000") fails :unclear_number("10.000")
  expect read_ratio("1/1.000 dilution", each(Comparison.all)) fails :unclear_number("1.000")
  expect read_odds("1/10.000", :against) fails :unclear_number("10.000")
  expect read_change("up 1/10.000") fails :unclear_number("10.000")
  expect read_split("1/10.000, 1/2, rest") fails :unclear_number("10.000")
}

test "a point that may group thousands is refused in the count of a fraction in words" {
  expect read_share("2.500 millionths") fails :unclear_number("2.500")
  expect read_share("2.5 millionths").value.fraction == Fraction(1, 400_000)
}

test "a fraction is read if its numbers are clear" {
  expect summary(read_scale("1/25,000")) == "1:25000"
  expect read_share("1/1.234").value.fraction == Fraction(500, 617)
  expect "{read_ratio("1.000/1.618", :part_to_part).value}" == "500:809"
}

test "a number that starts with \"0.\" is a clear decimal" {
  expect summary(read_scale(each("1:0.250", "1/0.250"))) == "4:1"
  expect summary(read_share("0.250/2")) == "1 in 8"
}

test "a point that may group thousands is a decimal in an amount that's no fraction" {
  expect summary(read_share("5.000%")) == "1 in 20"
  expect summary(read_change("from 1/2% to 5.000%", :points)).starts_with("+4.5 percentage points")
  expect summary(read_split("1/2, 5.000%, rest")) == "50%, 5%, 45%"
  expect summary(read_split(each("62.500/37.500", "mix 62.500/37.500 Ann/Bob"))) == "62.5%, 37.5%"
}

const fields: List<Field> = [
  :share(:part_to_whole),
  :percentage(none),
  :ratio(:part_to_part),
  :odds(:against),
  :scale,
  :split,
  :change(:relative),
]

const places_for_a_fraction: List<Text> = [
  "#",
  "+#",
  "a # risk",
  "# dilution",
  "# of the total",
  "# scale",
  "odds of #",
  "# in favor",
  "# of a percent",
  "#:1/2",
  "1/2 to #",
  "# cm to 1 km",
  "1 part oil to # parts water",
  "#:1/2 oil to water",
  "up #",
  "from # to 1/2",
  "from 1/2 to #",
  "#, 1/2, rest",
  "Ann 1/2, Bob #, rest to Cy",
  "1/2, #, rest Ann/Bob/Cy",
]

fn is_unclear_scale(text: Str) -> Bool {
  _ = read_scale(text) catch refusal { return refusal is :unclear_number(_) }
  false
}

test "a fraction's numbers are unclear just where they are beside a colon, in every field" {
  top = each("1", "2.500", "1.5", "1.618", "1,5")
  bottom = each("7", "25.000", "100.250", "7.125", "1000.000", "25,000", "12,5", "1.000.000")
  is_unclear = is_unclear_scale("{top}:{bottom}")
  for place in places_for_a_fraction {
    usual = readings(place.replace("#", "1/7"), fields)
    for field, reading in readings(place.replace("#", "{top}/{bottom}"), fields) {
      if is_unclear {
        expect reading is none
      } else if usual[field] is not none {
        expect reading is not none
      }
    }
  }
}

test "60/40% isn't one and a half percent" {
  expect read_share(each("60/40%", "a 50/50% split", "33/67 percent")) fails :unclear_number(_)
  expect read_percentage(each("5/10%", "25/50 bps")) fails :unclear_number(_)
}

test "two rates with a slash between them are never divided, in any field" {
  unit = each("%", " bp")
  second = each(1..=100)
  for first in 0..=100 {
    // Only a fraction as people write one, such as 3/8, can be a part of the unit.
    text = "{first}/{second}{unit}"
    if 0 < first < second and first.gcd(second) == 1 and first + second != 100 {
      expect read_percentage(text) == read_percentage("{first}/{second} of a{unit}")
      continue
    }

    expect read_percentage(text) fails :unclear_number(_)
    expect read_ratio(text, :part_to_part) fails :unclear_number(_)
    expect read_change("up {text}") fails :unclear_number(_)
    expect read_split("{text}, 1/3, rest") fails :unclear_number(_)
  }
}

test "a split's only fraction has to be in plain digits" {
  fraction = each("1/03", "01/3", "1.0/2", "1/1,000")
  expect read_split("{fraction} and the rest") fails :unclear_number(found) and found == fraction
}
