// Ratios that end with a list of names.

import proportions { Comparison }
import ./helpers { named_ratio, summary }

test "a list of names says what a ratio compares" {
  compares = each(Comparison.all)
  text = each(
    "2:1 resin to hardener",
    "2/1 resin/hardener",
    "two to one resin-to-hardener",
    "1/2 : 1/4 Resin : Hardener",
    "mix 2:1 resin and hardener, by volume",
    "a 2:1 ratio of resin to hardener",
  )
  expect named_ratio(text, compares) == "2:1 for resin|hardener"
  expect named_ratio("1:2:4 cement, sand and gravel", compares) == "1:2:4 for cement|sand|gravel"
  expect named_ratio("1:5 syrup to total", compares) == "1:4 for syrup|total"
}

test "a last name that may be the whole is left to the caller" {
  expect named_ratio("1:10 stock to solution", :part_to_whole)
    == "1:9, or 1:10 (part to part) for stock|solution"
}

test "a last name that's just \"final\" is left to the caller" {
  expect named_ratio("40:60 midterm to final") == "2:3, or 2:1 (part to whole) for midterm|final"
  expect named_ratio("60:40 midterm to final") == "3:2 for midterm|final"
  expect named_ratio("1:5 syrup to final", :part_to_whole)
    == "1:4, or 1:5 (part to part) for syrup|final"
}

test "\"final\" is the whole after \"in\", or with a word for an amount" {
  compares = each(Comparison.all)
  expect named_ratio("1:5 syrup to final volume", compares) == "1:4 for syrup|final volume"
  expect named_ratio("1 part stock in 5 parts final", compares) == "1:4 for stock|final"
}

test "a list can't start with the whole, even if it's hyphenated" {
  expect named_ratio("1:4 of the whole drink{each("-to-", " to ")}syrup") fails :wrong_kind
}

test "a ratio has as many names as terms" {
  expect named_ratio(each("2:1 resin/hardener/dye", "1:2:4 cement to sand")) fails :unmatched_names
  expect named_ratio("2:1 resin") fails :unexpected("resin", 4)
}

test "a list that would be one name is divided at each \"-to-\"" {
  expect named_ratio("1:2:3 cement-to-sand-to-gravel") == "1:2:3 for cement|sand|gravel"
  expect named_ratio("2:1 oil-to-parts") fails :unexpected("oil", 4)
}

test "only terms that are joined by colons, slashes or \"to\" may have a list" {
  link = each("-", " in ", " per ", " for every ", " to every ", " ")
  expect named_ratio("1{link}4 cement to sand") fails :unexpected(_, _)
  expect named_ratio(each("Ann 60%, Bob 40%", "1/3 / 2/3 a/b/c/d")) fails :unexpected(_, _)
}

test "only a ratio or a split accepts a closing list or named parts" {
  text = each("1:4 cement to sand", "Ann 60%, rest to Bob")
  expect proportions.read_share(text, each(Comparison.all)) fails :unexpected(_, _)
  expect proportions.read_percentage(text, :part_to_part) fails :unexpected(_, _)
  expect proportions.read_odds(text, :against) fails :unexpected(_, _)
  expect proportions.read_scale(text) fails :unexpected(_, _)
  expect proportions.read_change(text) fails :unexpected(_, _)
}

const names: List<Text> = [
  "water", "mixed nuts", "ready-to-use paint", "total", "final volume", "solution", "rest",
  "finished drink", "of the whole drink", "whole milk", "water max", "risk",
]

fn answer(text: Str, compares: Comparison) -> Text {
  named_ratio(text, compares) catch refusal { "{refusal}" }
}

test "a ratio with a list is read as the same mix in parts" {
  (first, last, compares) = (each(names), each(names), each(Comparison.all))
  if first == last {
    expect named_ratio(
      each("1:5 {first} to {last}", "1/2/9 oil, {first} and {last}"),
      compares,
    ) fails _
    return
  }

  for start in ["", "dilute ", "odds ", "scale "] {
    for (a, b) in [("1", "5"), ("3", "2"), ("0", "0"), ("1", "25.000")] {
      expect answer("{start}{a}:{b} {first} to {last}", compares)
        == answer("{start}{a} parts {first} to {b} parts {last}", compares)
    }

    in_parts = answer("{start}1 part oil to 2 parts {first} to 9 parts {last}", compares)
    expect answer("{start}1:2:9 oil, {first} and {last}", compares) == in_parts

    slashed = "{start}1/2/9 oil, {first} and {last}"
    if [first, last].has("rest") and not [first, last].has("water max") {
      expect named_ratio(slashed, compares) fails :wrong_kind
    } else {
      expect answer(slashed, compares) == in_parts
    }
  }
}

test "a fraction and the rest aren't two terms" {
  text = each(
    "2/3 oil and the rest vinegar",
    "2/3 oil and the rest",
    "1/4 oil, balance water",
    "1/2 percent salt, rest water",
  )
  expect named_ratio(text, each(Comparison.all)) fails :wrong_kind
  expect summary(proportions.read_split("2/3 oil and the rest vinegar")) == "66 2/3%, 33 1/3%"
}

test "\"rest\" is a name, unless it follows both a slash and a comma or \"and\"" {
  expect named_ratio("20/10 work/rest") == "2:1 for work|rest"
  expect named_ratio("1{each(":2 work to", "/2 work to", ":2 work and")} rest")
    == "1:2 for work|rest"
  expect named_ratio("2/3 rest, work") == "2:3 for rest|work"
  expect named_ratio("2/3 shops and restaurants") == "2:3 for shops|restaurants"
}

test "what a split reads as a fraction and its remainder is never a ratio's terms" {
  link = each(", ", " and ", ", and ")
  remainder = "{each("", "the ")}{each("rest", "Remainder", "balance")}"
  for (top, bottom) in [(1, 2), (2, 3), (1, 99), (13, 20)] {
    for name in ["oil", "of the oil", "of a percent salt"] {
      for ending in [" water", " of water", " water, by volume", " to water"] {
        text = "{top}/{bottom} {name}{link}{remainder}{ending}"
        expect proportions.read_split(text) succeeds
        for compares in Comparison.all { expect named_ratio(text, compares) fails _ }
      }
    }
  }
}

test "a remainder is refused after any slash, wherever it's listed" {
  text = each(
    "1 / 4 oil, rest water",
    "1/3 to 1/2 oil, rest water",
    "1/2/3 oil, rest and water",
    "1/2/3 oil/salt and the balance water",
    "mix 1/4 oil, rest-of-mix",
  )
  expect named_ratio(text) fails :wrong_kind
}
