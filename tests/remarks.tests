// Remarks after a ratio or a split, such as "v/v", which mustn't be taken for a list of names.

import proportions { Comparison }
import ./helpers { Field, named_ratio, named_split, readings }

test "v/v and w/w don't say what a colon compares" {
  text = each("1:10 v/v", "1:10 w/w", "1:10 dilution v/v")
  expect named_ratio(text, :part_to_whole) == "1:9, or 1:10 (part to part) for "
  expect named_ratio(text, :part_to_part) == "1:10, or 1:9 (part to whole) for "
}

test "v/v may close a split, or a list of names" {
  expect named_split("70:30 v/v") == "70%, 30% for "
  expect named_ratio("70:30 methanol/water v/v") == "7:3 for methanol|water"
}

test "remarks that can be told from names are refused" {
  text = each("1:10 w/v", "1:10 vol/vol", "1:10 dilution, freshly made", "1:4 risk, lifetime")
  expect named_ratio(text, each(Comparison.all)) fails _
  expect named_split(text) fails _
}

test "names may look like remarks" {
  expect named_ratio("1:3 risk/reward") == "1:3 for risk|reward"
  expect named_ratio("1:2 cement, sand") == "1:2 for cement|sand"
  expect named_ratio("1:2 risk capital, scale") == "1:2 for risk capital|scale"
  expect named_ratio("1:2 u/v") == "1:2 for u|v"
  expect named_split("60% risk, 40% reward") == "60%, 40% for risk|reward"
}

test "a share or a percentage doesn't read v/v or w/w" {
  expect proportions.read_share("1:10 v/v", :part_to_whole) fails :unexpected("v", 5)
  expect proportions.read_percentage("5% w/w") fails :unexpected("w", 3)
}

const fields: List<Field> = [:ratio(:part_to_part), :ratio(:part_to_whole), :split]

const starts: List<Text> = [
  "1:10",
  "70/30",
  "1 to 10",
  "1 in 10",
  "5%",
  "1:2:7",
  "60/30/rest",
  "mix 1:10",
  "1:10 dilution",
  "1:10 ethanol",
  "70:30 methanol/water",
  "1:2:7 oil, salt and water",
  "1:5 syrup to total",
  "1 part ethanol to 9 parts water",
  "ethanol 70%, water 30%",
  "70% ethanol, rest water",
]

test "a closing v/v is \"by volume\" and w/w is \"by weight\", and w/v is refused" {
  text = "{each(starts)}{each(" #", " (#)", ", #", " #.", " # dilution", " # (part to whole)")}"
  for (short, long) in [("v/v", "by volume"), ("V / V", "by volume"), ("w/w", "by weight")] {
    expect readings(text.replace("#", short), fields) == readings(text.replace("#", long), fields)
  }

  expect readings(text.replace("#", "w/v"), fields) == [none, none, none]
}

test "the letters of v/v, w/w and w/v are never names, wherever they stand" {
  place = each("# 1:10", "1:10 # ethanol", "1:2:7 # oil/water", "1:2:7 #/v", "70:30 # mix of a/b")
  expect readings(place.replace("#", each("v/v", "w/w", "w/v")), fields) == [none, none, none]
}

test "no closing list repeats a name" {
  (name, link) = (each("vol", "Wt", "dry sand"), each("/", " to ", "-to-", ":", ", ", " and "))
  for text in ["1:10 {name}{link}{name.lower_ascii()}", "1:2:7 {name}{link}oil{link}{name}"] {
    expect readings(text, fields) == [none, none, none]
  }
}

test "a word for a kind of proportion, and a comma, never open a list" {
  word = each("dilution", "Risk", "chance", "scale")
  for numbers in ["1:10", "40/60", "1 to 10", "a 1:10"] {
    for remark in [", freshly made", ", and printed", ", lifetime, by weight"] {
      expect readings("{numbers} {word}{remark}", fields) == [none, none, none]
    }
  }

  expect readings("1:2:7 {word}, fresh, cold", fields) == [none, none, none]
}
