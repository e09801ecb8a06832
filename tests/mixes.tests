// Mixes in parts, such as "1 part cement to 4 parts sand".

import proportions { Comparison, read_ratio, read_share }
import ./helpers { Field, answers, summary }

fn ratio(text: Str, compares: Comparison = :part_to_part) -> Text {
  summary(read_ratio(text, compares))
}

test "a mixing instruction keeps the names of its parts" {
  reading = read_ratio(
    "Mix 1 part cement, two parts of sharp sand and 3 parts gravel, by volume",
    :part_to_whole,
  )
  expect summary(reading) == "1:2:3"
  expect reading.names == ["cement", "sharp sand", "gravel"]
  expect read_share("4 parts water to 1 part crème").names == ["water", "crème"]
}

test "parts say what they compare" {
  text = each(
    "1 part : 4 parts",
    "dilute one part squash with four parts water",
    "1 part coffee to 4 parts whole milk",
    "1 part stock : 5 parts final volume",
    "1 part to 5 parts in total",
    "1 part in 5",
    "200,000 parts per million",
  )
  expect summary(read_share(text)) == "1 in 5"
  expect ratio(text, each(Comparison.all)) == "1:4"
}

test "each of three amounts has its \"parts\", unless colons join them" {
  expect ratio(each("1 part : 2 : 3", "1 part to 2 parts to 3 parts")) == "1:2:3"
}

test "a range of parts isn't two ingredients" {
  text = each("1 part cement to 2 to 3 parts sand", "1 part rice to two parts and a half")
  expect ratio(text) fails :wrong_kind
}

test "a mix has no more parts than ingredients, however an amount is written" {
  amount = each(
    "2 to 3 parts",
    "2-3 parts",
    "2 and 3 parts",
    "2 parts and a half",
    "2 parts to 3",
    "2 parts",
    "2 and ½ parts",
  )
  link = each(" to ", ", ", " and ", " with ", " - ", " : ", " / ")
  name = each("", " sand")
  for text in ["1 part lime{link}{amount}{name}", "{amount}{name}{link}1 part lime"] {
    reading = read_ratio(text, :part_to_part) catch _ { continue }
    expect reading.value.terms().size == 2
  }
}

test "a name doesn't swallow words that matter" {
  expect ratio("1 part oil to 4 parts water or more") fails :unexpected("or", _)
  expect ratio("1 part oil to 4 parts water two parts salt") fails :unexpected("two", _)
  expect ratio("1 part oil") fails :incomplete
}

test "a limit isn't read as an exact mix" {
  expect ratio("1 part oil to 4 parts water max") fails :unexpected("max", 28)
  expect ratio("1 part oil max to 4 parts water") fails :unexpected("max", 11)
  expect ratio("1 part sugar to 2 parts water approximately") fails :unexpected("approximately", 30)
}

test "a name may start like a limit" {
  reading = read_ratio("1 part mint to 4 parts mineral water", :part_to_part)
  expect summary(reading) == "1:4"
  expect reading.names == ["mint", "mineral water"]
}

test "a word for a limit or an estimate is refused wherever it stands in a mix" {
  word = each("max maximum min minimum about approx approximately roughly".words().list())
  mix = each(
    "1 part oil to 4 parts water",
    "mix 1 part : 4 parts",
    "1 part lime, 2 parts of sharp sand and 3 parts gravel",
    "1 part dye in 5 parts final volume",
  )
  written = if each(false, true) { word.upper_ascii() } else { copy word }
  pieces = mix.words().list()
  for at in 0..=pieces.size {
    text = "{pieces[..at].join(" ")} {written} {pieces[at..].join(" ")}"

    // "3 max parts" leaves the 3 without its "parts", which is refused first.
    if pieces[..at].last() == "3" {
      expect ratio(text) fails :wrong_kind
      continue
    }

    expect ratio(text) fails :unexpected(found, _) and found == word
    expect read_share(text) fails :unexpected(found, _) and found == word
  }
}

test "a last part that may be the whole is left to the caller" {
  text = each("1 part bleach in 10 parts water", "1 part stock to 10 parts solution", "1 part : 10")
  expect read_share(text) fails :ambiguous([_, _])
  expect ratio(text) == "1:10, or 1:9 (part to whole)"
}

test "a whole isn't taken for an ingredient" {
  expect read_share(
    each("1 part dye : 10 parts diluted solution", "mix 1:10 dilution")
  ) fails :ambiguous(_)
  expect ratio("5 parts total : 1 part") fails :wrong_kind
}

test "finished compost may be an ingredient, and a whole batch isn't" {
  expect ratio("1 part sand to 4 parts finished compost") == "1:4, or 1:3 (part to whole)"
  expect ratio("1 part dye to 5 parts of the whole batch") == "1:4"
  expect read_share("1 part dye to 10 parts dilution") fails :ambiguous([_, _])
}

test "the whole drink isn't taken for an ingredient" {
  text = "1 part syrup to 5 parts of the whole drink"
  expect ratio(text, :part_to_whole) == "1:4, or 1:5 (part to part)"
  expect ratio(text, :part_to_part) == "1:5, or 1:4 (part to whole)"
  expect read_share(text) fails :ambiguous([_, _])
  expect read_ratio(text, :part_to_whole).names == ["syrup", "whole drink"]

  compares = each(Comparison.all)
  expect ratio("1 part syrup in 5 parts of the whole drink", compares) == "1:4"
  expect ratio("1 part syrup to 5 parts of whole milk", compares) == "1:5"
}

// The fields that read a mix.
fn fields(compares: Comparison) -> List<Field> { [:ratio(compares), :share(none), :odds(:against)] }

test "a name after \"of the whole\" is treated as a finished drink is, wherever it stands" {
  link = each("to", "in", "out of", "for every", "and", ",", ":", "/", "-")
  place = each(
    "1 part syrup {link} 5 parts #",
    "mix 1 part syrup {link} 5 parts #",
    "1 part syrup {link} 5 parts # (part to part)",
    "5 parts # {link} 1 part syrup",
    "1 part gin {link} 2 parts syrup {link} 9 parts #",
    "1 part gin {link} 9 parts # {link} 2 parts syrup",
  )
  compares = each(Comparison.all)
  expected = answers(place.replace("#", "finished drink"), fields(compares))
  for name in ["drink", "milk", "fruit punch", "sugar solution"] {
    expect answers(place.replace("#", "of the whole {name}"), fields(compares)) == expected
  }
}

test "a part that's just \"final\" is treated as finished compost is, wherever it stands" {
  link = each("to", "in", "out of", "for every", "and", ",", ":", "/")
  place = each(
    "2 parts midterm {link} 3 parts #",
    "mix 3 parts midterm {link} 2 parts #",
    "2 parts midterm {link} 3 parts # (part to part)",
    "3 parts # {link} 2 parts midterm",
    "1 part quiz {link} 2 parts midterm {link} 9 parts #",
    "40:60 midterm {link} #",
    "10/30/60 quiz {link} midterm {link} #",
  )
  for compares in Comparison.all {
    expected = answers(place.replace("#", "finished compost"), fields(compares))
    for name in ["final", "Final", "of final", "of the final"] {
      expect answers(place.replace("#", name), fields(compares)) == expected
    }
  }
}
