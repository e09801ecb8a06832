// The misreadings that README.md warns of. Whoever mends one should take out its warning.

import proportions { Comparison, read_odds, read_ratio, read_share }
import ./helpers { summary }

test "a closing \"the whole\" is an ingredient" {
  expect summary(read_ratio("1:5 syrup to the whole", each(Comparison.all))) == "1:5"
}

test "12/12 in favor is even odds" { expect summary(read_odds("12/12 in favor")) == "evens" }

test "a remark that can't be told from a name is one" {
  reading = read_ratio("1:10 bleach, freshly made", :part_to_whole)
  expect summary(reading) == "1:10" and reading.names == ["bleach", "freshly made"]
}

test "a 50/50 blend of the total and a 50/50 mix in favor are the whole" {
  expect summary(read_share(each("a 50/50 blend of the total", "a 50/50 mix in favor"))) == "1 in 1"
}

test "m/v, v/w and wt/vol are taken for two names" {
  basis = each("m/v", "v/w", "wt/vol")
  reading = read_ratio("1:10 {basis}", :part_to_whole)
  expect summary(reading) == "1:10" and reading.names.join("/") == basis
}
