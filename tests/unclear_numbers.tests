// Numbers such as 25.000, whose point may group thousands.

import proportions {
  Comparison, Fraction, read_change, read_odds, read_percentage, read_ratio, read_scale, read_share,
  read_split,
}
import ./helpers { summary }

test "a point that may group thousands is refused in a fraction" {
  expect read_scale("1/25.000") fails :unclear_number("25.000")
  expect read_share("a 1/10.000 risk") fails :unclear_number("10.000")
  expect read_percentage("1/10.000") fails :unclear_number("10.000")
  expect read_ratio("1/1.000 dilution", each(Comparison.all)) fails :unclear_number("1.000")
  expect read_odds("1/10.000", :against) fails :unclear_number("10.000")
  expect read_change("up 1/10.000") fails :unclear_number("10.000")
  expect read_split("1/10.000, 1/2, rest") fails :unclear_number("10.000")
}

test "a fraction is read if its numbers are clear" {
  expect summary(read_scale("1/25,000")) == "1:25000"
  expect read_share("1/1.234").value.fraction == Fraction(500, 617)
  expect "{read_ratio("1.000/1.618", :part_to_part).value}" == "500:809"
}

test "such a point is a decimal in an amount that's no fraction" {
  expect summary(read_change("from 1/2% to 5.000%", :points)).starts_with("+4.5 percentage points")
  expect summary(read_split("1/2, 5.000%, rest")) == "50%, 5%, 45%"
  expect summary(read_split(each("62.500/37.500", "mix 62.500/37.500 Ann/Bob"))) == "62.5%, 37.5%"
}
