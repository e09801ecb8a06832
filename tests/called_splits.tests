// Terms that are called a split, which are parts whatever else is said of them.

import proportions { Comparison, read_percentage, read_ratio, read_share, read_split }
import ./helpers { Field, answers, readings, summary }

test "a split of the total is part to part" {
  compares = each(none, some(Comparison.part_to_part), some(Comparison.part_to_whole))
  expect summary(read_share("a 50/50 split of the total", compares)) == "1 in 2"
  expect summary(read_share("a 40:60 split of the whole", compares)) == "2 in 5"
  expect summary(read_share("a 1:4 split of the total", compares)) == "1 in 5"
  expect summary(read_ratio("a 50/50 split of the total", each(Comparison.all))) == "1:1"
}

test "a split has no direction" {
  expect read_percentage("a 60/40 split in favor") fails :contradictory
  expect read_share("a 50/50 split in favor") fails :contradictory
}

test "\"of the total\" and \"in favor\" keep their meaning with a fraction, or without \"split\"" {
  expect summary(read_share("a 1/3 split of the total")) == "1 in 3"
  expect summary(read_share("60/40 in favor")) == "3 in 5"
  expect summary(read_share("a 1:4 mix of the total")) == "1 in 4"
  expect summary(read_share("a 1:4 split, part to whole")) == "1 in 4"
  text = each("a 1 to 4 split of the total", "a 1/3 split of the total", "1:4 of the total")
  expect read_split(text) fails :wrong_kind
}

// Every field reads the two texts alike, or refuses them for the same reason. A split's reason may
// differ, since it may be about the fraction that a slash could make.
fn expect_alike(text: Str, other: Str, compares: Comparison) {
  fields: List<Field> = [
    :share(none),
    :share(compares),
    :percentage(compares),
    :ratio(compares),
    :odds(:against),
  ]
  expect answers(text, fields) == answers(other, fields)
  expect readings(text, [:split]) == readings(other, [:split])
}

type Percent = Int where 0 <= it <= 100

test "\"of the total\" changes nothing in a split, in any field" (
  first: Percent,
  second: Percent,
  compares: Comparison,
) {
  rest = 100 - first
  for terms in [
    "{first}:{second}",
    "{first}:{second}:7",
    "{first}/{rest}",
    "{first} / {rest} / 0",
  ] {
    for place in ["a {terms} split#", "split {terms}#", "{terms} split by weight#"] {
      for words in [" of the total", " (of the whole)"] {
        expect_alike(place.replace("#", words), place.replace("#", ""), compares)
      }
    }
  }
}

test "\"of the total\" changes nothing in a split that has names or units" {
  text = each("split 2:1 resin to hardener", "split 60/40 Ann/Bob")
  expect summary(read_ratio("{text}, of the total", :part_to_whole))
    == summary(read_ratio(text, :part_to_whole))
  expect summary(read_split("{text}, of the total")) == summary(read_split(text))
  expect summary(read_split("a 60%/40% split of the total")) == "60%, 40%"
}

test "a split with a slash is read or refused as it is with a colon" (first: Percent) {
  words = ["", "in favor", "for", "against", "on", "of the total", "part to whole", "odds"]
  for place in ["a # split", "split # by weight"] {
    for one in words {
      for another in words {
        text = "{place} {one} {another}"
        slashed = text.replace("#", "{first}/{100 - first}")
        expect_alike(slashed, text.replace("#", "{first}:{100 - first}"), :part_to_part)
      }
    }
  }
}
