// Numbers that are written in several pieces, which mustn't be taken apart or put together wrongly.

import proportions { read_ratio, read_scale, read_split }
import ./helpers { summary }

test "one number isn't taken for two" {
  expect summary(read_scale("three-quarter scale")) == "3:4"
  expect summary(read_split("33 and 1/3%, rest")) == "33 1/3%, 66 2/3%"
  expect summary(read_ratio("1 part rice to 2 and 1/2 parts water", :part_to_part)) == "2:5"
  expect read_split("33-1/3%-66-2/3%") fails :unexpected("-", 2)
  expect read_ratio(each("2-½", "one-hundred"), :part_to_part) fails :unexpected("-", _)
}
