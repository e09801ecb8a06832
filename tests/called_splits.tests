// Terms that are called a split, which are parts whatever else is said of them.

import proportions {
  Comparison, Fraction, read_odds, read_percentage, read_ratio, read_share, read_split,
}
import ./helpers { summary }

test "a split of the total is still part to part" {
  compares = each(none, some(Comparison.part_to_part), some(Comparison.part_to_whole))
  expect summary(read_share("a 50/50 split of the total", compares)) == "1 in 2"
  expect summary(read_share("a 40:60 split of the whole", compares)) == "2 in 5"
  expect summary(read_share("a 1:4 split of the total", compares)) == "1 in 5"
  expect summary(read_ratio("a 50/50 split of the total", each(Comparison.all))) == "1:1"
}

test "a split has no direction" {
  expect read_percentage("a 60/40 split in favor") fails :contradictory
  expect read_share("a 50/50 split in favor") fails :contradictory
}

test "those words keep their meaning with a fraction, or without \"split\"" {
  expect summary(read_share("a 1/3 split of the total")) == "1 in 3"
  expect summary(read_share("60/40 in favor")) == "3 in 5"
  expect summary(read_share("a 1:4 mix of the total")) == "1 in 4"
  expect summary(read_share("a 1:4 split, part to whole")) == "1 in 4"
  text = each("a 1 to 4 split of the total", "a 1/3 split of the total", "1:4 of the total")
  expect read_split(text) fails :wrong_kind
}
