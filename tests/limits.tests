// The misreadings that README.md warns of. Whoever mends one should take out its warning.

import proportions { Comparison, read_odds, read_ratio }
import ./helpers { summary }

test "a closing \"the whole\" is an ingredient" {
  expect summary(read_ratio("1:5 syrup to the whole", each(Comparison.all))) == "1:5"
}

test "12/12 in favor is even odds" { expect summary(read_odds("12/12 in favor")) == "evens" }

test "a remark that can't be told from a name is one" {
  reading = read_ratio("1:10 bleach, freshly made", :part_to_whole)
  expect summary(reading) == "1:10" and reading.names == ["bleach", "freshly made"]
}
