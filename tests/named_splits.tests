// Splits whose parts have names.

import proportions { read_split }
import ./helpers { named_split, summary }

fn answer(text: Str) -> Text {
  summary(read_split(text)) catch refusal { "{refusal}" }
}

test "a name may come before its amount or after it" {
  text = each(
    "Ann 60%, Bob 30%, rest to Cy",
    "60% to Ann, 30% to Bob and the rest to Cy",
    "Ann: 60, Bob: 30, Cy: the rest",
    "Ann three fifths; 30% Bob & Cy the balance.",
    "60 to Ann + Bob 30 plus Cy 10",
  )
  expect named_split(text) == "60%, 30%, 10% for ann|bob|cy"
  expect named_split("Rest cash, 1/3 Mary-Jane O'Brien")
    == "66 2/3%, 33 1/3% for cash|mary-jane o'brien"
  expect named_split(each("Ann 100%", "the rest to Ann")) == "100% for ann"
}

test "a name leaves the words of its amount alone" {
  expect named_split("Ann a third, Bob two thirds") == "33 1/3%, 66 2/3% for ann|bob"
  expect named_split("Ann a hundred and Bob zero") == "100%, 0% for ann|bob"
  expect named_split("60% of the shares, 40 per cent to-do") == "60%, 40% for shares|to-do"
}

test "a word that could be a unit or start a name is the unit" {
  expect named_split("1/2 BP shares, rest cash") == "0.005%, 99.995% for shares|cash"
  expect named_split("1/2 to BP shares, rest cash") == "50%, 50% for bp shares|cash"
}

test "a bare number straight before its name needs a unit" {
  text = each("20 kg cement, rest sand", "Ann 60, 40 Bob", "0.6 Ann, rest Bob", "100 grams")
  expect named_split(text) fails :missing_unit
}

test "named parts have to fit the whole" {
  expect answer("Ann 60%, Bob 50%, Cy rest") == "the parts are 10% more than the whole"
  expect answer("Ann 60%, Bob 30%") == "the parts leave 10% of the whole over"
}

test "a named reading keeps the rivals that have as many parts" {
  expect named_split("33/34 to Ann, rest to Bob") == "97 1/17%, 2 16/17% for ann|bob"
  expect named_split("0.6 to Ann, rest to Bob")
    == "60%, 40%, or 0.6%, 99.4% (in percent) for ann|bob"
}

const amounts: List<Text> = [
  "rest", "the balance", "0", "0.5", "30", "70", "30%", "-5%", "1/2", "2/4", "13/20", "a third",
  "half a percent", "1/2 of a percent", "33 and 1/3%", "40 bp", "5 points", "12,5%", "60/40%",
  "1/0", "33-1/3%",
]

test "amounts are read or refused as they are without their names" {
  (first, second) = (each(amounts), each(amounts))
  for (ending, more) in [("", ""), (", rest", ", rest to Cy")] {
    for text in ["Ann {first}, {second} to Bob{more}", "{first} to Ann and Bob: {second}{more}"] {
      plain = read_split("{first}, {second}{ending}") catch refusal {
        expect answer(text) == "{refusal}"
        continue
      }

      named = read_split(text)
      expect named.value == plain.value and named.meaning == plain.meaning
      expect named.names.join(" ") == if more.is_empty() { "ann bob" } else { "ann bob cy" }
      expect named.rivals
        == plain.rivals.filter(rival => rival.value.parts.size == named.names.size)
    }
  }
}

test "every part has one name, or none has" {
  expect answer(each("Ann 60%, 30%, rest to Cy", "Ann 60%, Bob 30% and the rest"))
    == "it needs one name for each part, or no names"
  expect named_split("60%, Bob 30%, rest to Cy") fails :unexpected("bob", 5)
  expect named_split("Ann 60%, Bob 30%, Cy 10% cash") fails :unexpected("cash", 25)
  expect named_split(each("Ann 60% cash, Bob 40%", "Ann and Bob 60%, Cy 40%")) fails :unexpected(
    _, _,
  )
}

test "after two named parts, a part with no amount is refused where the amount should be" {
  expect named_split(each("Ann 60%, Bob 30%,", "Ann 60%, Bob 30%, Cy")) fails :incomplete
  expect named_split("Ann 60%, Bob 30%, Cy ?") fails :unexpected("?", 21)
}

test "named parts are only separated by what counts as a comma" {
  expect named_split(
    "Ann 60%{each("/", " / ", " - ", ": ", " to ", " ")}Bob 40%"
  ) fails :unexpected(_, _)
}

test "a stray word is refused for itself, and not for a missing name" {
  expect named_split(each("around 60%, rest", "around 60/40", "around")) fails :unexpected(
    "around",
    0,
  )
  expect named_split("Ann 60%, of 40% Bob") fails :unexpected("of", 9)
  expect named_split("60/40 please") fails :unexpected("please", 6)
  expect named_split(
    each("100% risk", "100% of the whole", "a risk of 100%", "odds 60%")
  ) fails :wrong_kind
}

test "a name that would change what its amount means is refused" {
  expect named_split("Ann 60%, half of the rest to Bob, rest to Cy") fails :unexpected("rest", 21)
  expect named_split("Ann 30%, Bob 20%, total 50%") fails :unexpected("total", 18)
  expect named_split("under 60%, rest cash") fails :unexpected("under", 0)
  expect named_split("Max 60%, Bob 40%") fails :unexpected("max", 0)
  expect named_split("60% of the whole, rest to Bob") fails :wrong_kind
}

test "no name in a split has a word that's ruled out, wherever it stands" {
  word = each("rest remainder balance total each than under over max about".words().list())
  name = each("{word}", "{word} fund", "cash {word}", "sub-{word}", "{word}'s")
  text = each("# 60%, Bob 40%", "Ann 60%, #: 40%", "60% #, 40% Bob", "Ann 60%, 40% to #")
  expect named_split(text.replace("#", name)) fails _
}

test "a word that isn't ruled out is a name, even if it suggests a total or a sum" {
  expect named_split("Ann 30%, Bob 20%, overall 50%") == "30%, 20%, 50% for ann|bob|overall"
  expect named_split("1:5 syrup to whole") == "16 2/3%, 83 1/3% for syrup|whole"
  expect named_split("Ann minus 5%, rest to Bob") == "5%, 95% for ann minus|bob"
}

test "the same name twice is contradictory" {
  text = each("Ann 60%, ann 40%", "A 60%, a 40%", "Zoë 1/3, Bob 1/3, rest to ZOË")
  expect named_split(text) fails :contradictory
}

test "the words around a split aren't taken into its names" {
  text = each(
    "Split Ann 60%, Bob 40%",
    "Blend: Ann 60%, Bob 40%",
    "a mix of 60% Ann and 40% Bob, by volume",
    "share 60% to Ann, 40% to Bob (by weight)",
  )
  expect named_split(text) == "60%, 40% for ann|bob"
  expect named_split("Odds: Ann 60%, Bob 40%") fails :wrong_kind
}

test "a name may look like a heading or an article" {
  name = each("a", "the smiths", "share", "mix", "risk", "mixed nuts", "share capital", "risk-free")
  colon = each("", ":")
  expect named_split("{name}{colon} 60%, Bob 40%") == "60%, 40% for {name}|bob"
  expect named_split("Bob 60%, {name}{colon} 40%") == "60%, 40% for bob|{name}"
  expect named_split("60% {name}, 40% to Bob") == "60%, 40% for {name}|bob"
}

test "an opening \"split\" is a heading, even where it could be part of the name" {
  expect named_split("Split peas 60%, rice 40%") == "60%, 40% for peas|rice"
  expect named_split("60% split peas, 40% rice") == "60%, 40% for split peas|rice"
}

test "a split may end with a name for each part" {
  expect named_split("60/30/rest stocks/bonds/cash") == "60%, 30%, 10% for stocks|bonds|cash"
  expect named_split("2:1:1 Ann, Bob and Cy") == "50%, 25%, 25% for ann|bob|cy"
  expect named_split("60, 30 and the rest Ann, Bob, and Cy") == "60%, 30%, 10% for ann|bob|cy"
  expect named_split("40/60 Ann{each(" to ", "-to-", "/", " / ", ":", ", ", " and ")}Bob")
    == "40%, 60% for ann|bob"
}

test "a closing list has as many names as there are parts" {
  text = each("60/40 stocks/bonds/cash", "60/30/10 stocks/bonds", "100% Ann and Bob")
  expect named_split(text) fails :unmatched_names
  expect named_split(each("Ann 60%, 40% Bob/Cy", "60/40 Ann & Bob", "60/30/10 Ann/Bob/")) fails _
}

test "the count of names never picks a reading" {
  expect named_split("1/4/rest Ann, Bob and Cy") == "1%, 4%, 95% for ann|bob|cy"
  expect named_split("1/4/rest Ann and Bob") fails :unmatched_names
  expect named_split("33/34 and the rest Ann and Bob") == "97 1/17%, 2 16/17% for ann|bob"
  expect named_split("33/34 and the rest Ann, Bob and Cy") fails :unmatched_names
}

test "a closing list's names follow the rules for a split's" {
  word = each("rest", "total", "each", "than", "under", "over", "max")
  expect named_split("60/40 stocks/{word}") fails :unexpected(found, 13) and found == word
  expect named_split("60/40 Ann/ANN") fails :contradictory
}

test "the words around a closing list aren't taken into its names" {
  text = each(
    "split 60/40 stocks/bonds",
    "a 60/40 split stocks/bonds",
    "a 60/40 blend of stocks and bonds",
    "60/40 stocks, bonds, by weight",
  )
  expect named_split(text) == "60%, 40% for stocks|bonds"
  expect named_split("60/40 mixed nuts, mix") == "60%, 40% for mixed nuts|mix"
  expect named_split("60/40 chance of rain/sun") fails :wrong_kind
}

test "a split is read or refused as it is without its closing list" {
  (first, link) = (each(amounts), each("/", " / ", ":", " to ", "-", ", ", " and "))
  for second in amounts {
    for ending in ["", "{link}rest", "{link}5% and the rest"] {
      text = "{first}{link}{second}{ending}"
      plain = read_split(text) catch _ {
        for names in ["Ann/Bob", "Ann/Bob/Cy", "Ann/Bob/Cy/Di"] {
          expect read_split("{text} {names}") fails _
        }

        continue
      }

      names = List.filled_by(plain.value.parts.size, at => "x".repeat(at + 1))
      named = read_split("{text} {names.join(", ")}")
      expect named.value == plain.value and named.meaning == plain.meaning and named.names == names
      expect named.rivals == plain.rivals.filter(rival => rival.value.parts.size == names.size)
    }
  }
}

test "the \"&\" of a name doesn't separate two parts" {
  expect named_split("40% bonds, rest S&P 50") fails :unexpected("&", 17)
  expect answer("60% S&P 500, 40% bonds") == "didn't expect \"&\""
}

test "where each part has a name, the refusal points to any \"&\" between two letters" {
  name = each(
    "S&P",
    "S&P 50",
    "AT&T",
    "big AT&T shares",
    "Johnson&Johnson",
    "é&ü",
    "X&half",
    "half&half",
  )
  for place in [
    "# 60%, bonds 40%",
    "#: 60, bonds: 40",
    "60% #, 40% bonds",
    "1/3 to #, rest to Bob",
    "bonds 40%, # 60%",
    "40% bonds, rest #",
    "a mix of 10% cash, 30% # and the rest bonds, by weight",
    "100% #",
  ] {
    text = place.replace("#", name)
    expect named_split(text) fails :unexpected("&", at) and text.find('&') == at
  }
}

test "an \"&\" between two letters is refused even where it could separate named parts" {
  expect named_split(
    each("Ann half&Bob half", "Ann half&half Bob", "Mix half&half Bob")
  ) fails :unexpected("&", 8)
}

test "an \"&\" that isn't inside a name separates two parts" {
  expect named_split("60% Ann{each(" & ", "& ", " &", "&")}40% Bob") == "60%, 40% for ann|bob"
  expect named_split("Ann 60%&Bob 40%") == "60%, 40% for ann|bob"
  expect named_split("half&half") == "50%, 50% for "
  expect named_split("half&half milk and cream") == "50%, 50% for milk|cream"
}

test "a text whose parts don't each have a name is refused for what's wrong with it" {
  expect named_split("half&half please") fails :unexpected("please", 10)
  expect named_split("half&half Ann/Bob/Cy") fails :unmatched_names
  expect named_split("rest&rest") fails :several_remainders
}
