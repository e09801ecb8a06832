// What a part's name may be.

import proportions { read_odds, read_ratio, read_share, read_split }
import ./helpers { named_ratio, named_split }

const joined_names: List<Text> = [
  "semi-skimmed milk", "baker's flour", "mary-jane o'brien", "crème-brûlée", "vitamin-a",
  "part-time staff", "add-on", "salt-and-pepper", "mother-in-law", "ready-to-use paint",
  "left-out-of-town", "of-age",
]

test "a name may have a hyphen or an apostrophe between two letters" {
  name = each(joined_names)
  expect named_ratio("1 part {name} to 4 parts water") == "1:4 for {name}|water"
  expect named_ratio("1 part water-4 parts of {name.upper_ascii()}") == "1:4 for water|{name}"
}

test "typographic signs in a name come back plain" {
  expect named_ratio("1 part O’Brien : 4 parts Mary‑Jane") == "1:4 for o'brien|mary-jane"
}

test "names are in lower case, in any alphabet" {
  expect read_share("1 PART CRÈME TO 4 PARTS ВОДА").names == ["crème", "вода"]
}

test "a hyphen or an apostrophe anywhere else is refused" {
  name = each("'tis", "bakers'", "bakers' flour", "o' brien", "o''brien", "-ish", "a--b", "a - b")
  expect named_ratio("1 part oil to 4 parts {name}") fails _
}

test "a hyphen before a number still separates two parts" {
  link = each("-", "-to-")
  expect named_ratio("1 part oil{link}four parts water") == "1:4 for oil|water"
  expect named_ratio("1 part oil{link}{each("half", "a half", "a-half")} part water")
    == "2:1 for oil|water"
  expect named_ratio("1 part oil{link}{each("", "a ")}hundred parts water") == "1:100 for oil|water"
}

test "hyphenated wording isn't taken into a name" {
  expect named_ratio("1 part oil-in-every four parts") == "1:3 for oil|"
  expect named_ratio("1 part oil to 4 parts water part-to-part") == "1:4 for oil|water"
  expect named_ratio("1 part oil to 4 parts water part-to-whole") fails :contradictory
  expect named_ratio("1 part oil : 4 parts solution-in-favor") == "1:4 for oil|solution"
  expect named_ratio("1 part low melting-point wax to 4 parts oil")
    == "1:4 for low melting point wax|oil"
}

test "the words on each side of a hyphen count" {
  expect named_ratio("1 part dye to 5 parts total-volume") == "1:4 for dye|total-volume"
  expect named_ratio("1 part dye to 5 parts of the whole-wheat flour")
    == "1:5 for dye|whole-wheat flour"
  expect read_share(
    "1 part dye to 5 parts {each("stock-solution", "semi-finished drink")}"
  ) fails :ambiguous(_)
  expect named_ratio(
    "1 part oil to 4 parts {each("water-max", "max-water", "Max's")}"
  ) fails :unexpected("max", _)
  expect read_odds("1 part in 250 parts cancer-risk", :against) fails :ambiguous(_)
}

test "the end of a number isn't the start of a name" {
  (text, ending) =
    each(("1:10k doctors to patients", "k"), ("1:3 hundred doctors to patients", "hundred"))
  expect named_ratio(text) fails :unexpected(found, 4) and found == ending
  expect named_split(text) fails :unexpected(found, 4) and found == ending
  expect named_split("1/3rd Ann, 2/3rds Bob") fails :unexpected("rd", 3)
}

test "a unit, a heading or a name may follow a number that it can't be the end of" {
  expect named_ratio("1:3 thousand doctors to patients") == "1:3000 for doctors|patients"
  expect named_ratio("1:2 K/Na") == "1:2 for k|na"
  expect named_split("25bps fee, rest fund") == "0.25%, 99.75% for fee|fund"
  expect named_split(each("60%Ann, 40%Bob", "60/40split Ann/Bob")) == "60%, 40% for ann|bob"
  expect named_split("60% hundred club, 40% to hundred acres")
    == "60%, 40% for hundred club|hundred acres"
}

test "an \"of\" that touches a number is no part of a name" {
  expect named_ratio("2:1of resin to hardener") == "2:1 for resin|hardener"
  expect named_split("1/3of the oil, rest water") == "33 1/3%, 66 2/3% for oil|water"
}

// The names that a ratio and a split find in the text.
fn names_in(text: Str) -> List<Text> {
  (read_ratio(text, :part_to_part).names catch _ { [] }) + (read_split(text).names catch _ { [] })
}

const places_after_a_number: List<Text> = [
  "1:# cats to dogs",
  "1 to # cats-to-dogs",
  "1/2/# cats, dogs and mice",
  "1:#/dogs",
  "1/# cats, rest dogs",
  "rest to Ann, 1/4 Bob and 1/# cats",
  "#% cats, rest dogs",
  "1 part oil to # parts water",
]

type Letter = u8 where 'a' <= it <= 'z'
type Letters = List<Letter> where it.size <= 12

test "letters that touch a number's figures never come back in a name" (letters: Letters) {
  drawn = "q{letters.map(letter => "{Char(letter)}").join("")}"
  for ending in [drawn, "k", "M", "rd", "bps", "mix", "é", "k-strong", "in-law"] {
    for number in ["3", "2.5", "1,000", "1½", "2 1/3"] {
      for place in places_after_a_number {
        names = names_in(place.replace("#", number + ending))
        expect not names.any(name => name.starts_with(ending.lower_ascii()))
      }
    }
  }
}

test "a \"hundred\" straight after a number never comes back in a name" {
  number = each("3", "2.5", "1½", "three", "half", "two thirds", "3 thousand", "two hundred")
  names = names_in(each(places_after_a_number).replace("#", "{number} Hundred"))
  expect not names.any(name => name.starts_with("hundred"))
}

test "a wrong count of names is refused before a repeated name is" {
  text = each("60/40 Ann/Bob/Ann", "60/30/10 Ann/Ann")
  expect named_ratio(text) fails :unmatched_names
  expect named_split(text) fails :unmatched_names
}
