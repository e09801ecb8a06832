// Remarks after a ratio or a split, such as "v/v", which mustn't be taken for a list of names.

import proportions { Comparison, read_ratio, read_split }
import ./helpers { summary }

fn ratio(text: Str, compares: Comparison = :part_to_part) -> Text {
  reading = read_ratio(text, compares)
  "{summary(reading)} for {reading.names.join("|")}"
}

fn split(text: Str) -> Text {
  reading = read_split(text)
  "{summary(reading)} for {reading.names.join("|")}"
}

test "v/v and w/w don't say what a colon compares" {
  text = each("1:10 v/v", "1:10 w/w", "1:10 dilution v/v")
  expect ratio(text, :part_to_whole) == "1:9, or 1:10 (part to part) for "
  expect ratio(text, :part_to_part) == "1:10, or 1:9 (part to whole) for "
}

test "v/v may close a split, or a list of names" {
  expect split("70:30 v/v") == "70%, 30% for "
  expect ratio("70:30 methanol/water v/v") == "7:3 for methanol|water"
}

test "other remarks that can be told from names are refused" {
  text = each("1:10 w/v", "1:10 vol/vol", "1:10 dilution, freshly made", "1:4 risk, lifetime")
  expect ratio(text, each(Comparison.all)) fails _
  expect split(text) fails _
}

test "names may look like those remarks" {
  expect ratio("1:3 risk/reward") == "1:3 for risk|reward"
  expect ratio("1:2 cement, sand") == "1:2 for cement|sand"
  expect ratio("1:2 risk capital, scale") == "1:2 for risk capital|scale"
  expect ratio("1:2 u/v") == "1:2 for u|v"
  expect split("60% risk, 40% reward") == "60%, 40% for risk|reward"
}

test "no other field reads v/v" {
  expect proportions.read_share("1:10 v/v", :part_to_whole) fails :unexpected("v", 5)
  expect proportions.read_percentage("5% w/w") fails :unexpected("w", 3)
}
