import proportions { Comparison, Fraction, read_percentage, read_ratio, read_share }
import ./helpers { summary }

fn share(text: Str, compares: Comparison? = none) -> Text { summary(read_share(text, compares)) }

fn complaint(text: Str) -> Text {
  share(text) catch refusal { "{refusal}" }
}

test "one in five and one to four give the same share, whatever the field says of colons" {
  compares = each(none, some(Comparison.part_to_part), some(Comparison.part_to_whole))
  text = each(
    "one in five",
    "one to four",
    "1-in-5",
    "2 out of every 10",
    "1 for every 4",
    "1/5",
    "a fifth",
    "20%",
    "200 per thousand",
    "½ to 2",
    "1/2 in 2 1/2",
    "2,000 bps",
  )
  expect read_share(text, compares).value.fraction == Fraction(1, 5)
}

test "a to b and a in a + b give the same share, for any numbers" (part: u32, others: u32) {
  whole = Int(part) + others
  if whole == 0 {
    expect read_share(each("0 to 0", "0 in 0")) fails :out_of_range
    return
  }

  expect read_share("{part} to {others}").value.fraction == Fraction(part, whole)
  expect read_share("{part} in {whole}").value.fraction == Fraction(part, whole)
}

test "a share can come with the usual words around it" {
  expect share(each("a one in five chance", "a 20% share", "the risk is 1/5")) == "1 in 5"
  expect share("one in a million") == "1 in 1000000"
  expect share(each("1 in half a million", "2 chances in a million.")) == "1 in 500000"
  expect share("one chance in a quarter of a million") == "1 in 250000"
  expect share("1 in 5 dilution") == "1 in 5"
  expect share(each("1:4 (mix", "1:4,", "1:4 ()")) fails :unexpected(_, _)
}

test "a bare number is a fraction of one" {
  expect share("0.2") == "1 in 5, or 1 in 500 (in percent)"
  expect share("0") == "0 in 1"
  expect share("20") fails :missing_unit
}

test "with no other words, \"to\" isn't a range" {
  expect share("0.1 to 0.2") == "1 in 3, or 2 in 3 (odds against)"
}

test "5 for every 100 may be 5 in 100" {
  expect share("5 for every 100")
    == "1 in 21, or 20 in 21 (odds against), or 1 in 20 (part to whole)"
  expect summary(read_ratio("5 for every 100", :part_to_part)) == "1:20, or 1:19 (part to whole)"
}

test "\"for every\" has no part-to-whole rival if a word rules that out, or it's no share" {
  expect share("Mix 5 for every 100") == "1 in 21"
  expect share("5 parts salt for every 100 parts water") == "1 in 21"
  expect share("200 for every 100") == "2 in 3, or 1 in 3 (odds against)"
  expect share("5 to 100") == "1 in 21, or 20 in 21 (odds against)"
}

// The rivals that are part to whole, as a share, as a percentage and as a ratio.
fn rivals_of_the_whole(text: Str, compares: Comparison) -> List<List<Fraction>> {
  [
    read_share(text, compares).map(share => share.fraction),
    read_percentage(text, compares).map(rate => rate.fraction),
    read_ratio(text, compares).map(ratio => ratio.split.parts[0]),
  ].map(reading => {
    reading.rivals.filter(rival => rival.meaning == :part_to_whole).map(rival => rival.value)
  })
}

test "so many for every so many has the part of the whole as a rival, if that's another share" {
  link = each("for every", "for each", "to every", "parts for every")
  place = each("#", "a ratio of #", "# by weight")
  compares = each(Comparison.all)
  for second in 1..=6 {
    for first in 0..=7 {
      text = place.replace("#", "{first} {link} {second}")
      expected: List<Fraction> = if 0 < first <= second { [Fraction(first, second)] } else { [] }
      expect rivals_of_the_whole(text, compares) == [expected, expected, expected]
      expect read_share(text, compares).value.fraction == Fraction(first, first + second)
    }
  }
}

test "a colon form is refused if nobody says what it compares" (first: u32, second: u32) {
  text = "{first}{each(":", " : ", "∶", "：")}{Int(second) + 1}"
  expect read_share(text) fails :ambiguous(_)
  expect read_percentage(text) fails :ambiguous(_)
}

test "the refusal of a colon form offers its readings" {
  start = "it doesn't say what it compares, and could mean"
  expect complaint("1:4") == "{start} 1 in 5 (part to part) or 1 in 4 (part to whole)"
  expect complaint("3:2") == "{start} 3 in 5 (part to part)"
}

test "the caller can say what a colon compares, and gets the other reading as a rival" {
  expect share("1:4", :part_to_part) == "1 in 5, or 1 in 4 (part to whole)"
  expect share("1:4", :part_to_whole) == "1 in 4, or 1 in 5 (part to part)"
  expect share("3:2", :part_to_part) == "3 in 5"
  expect share("0:4", :part_to_part) == "0 in 1"
  expect share("3:2", :part_to_whole) fails :out_of_range
  expect summary(read_percentage("1:4", :part_to_part)) == "20%, or 25% (part to whole)"
}

test "the wording can say what a colon compares, and that overrides the field" {
  compares = each(none, some(Comparison.part_to_part), some(Comparison.part_to_whole))
  for text in ["mix 1:4", "a 1:4 mixture (by volume)", "Mixing ratio: 1:4", "1:4, part-to-part"] {
    expect share(text, compares) == "1 in 5"
  }

  for text in ["1:4 (part to whole)", "1:4 of the total", "part:whole = 1:4", "mixed 1 in 4"] {
    expect share(text, compares) == "1 in 4"
  }
}

test "wording that's used both ways settles nothing" {
  text = each("a 1:4 risk", "ratio of 1:4", "1:4 dilution", "dilute 1 to 4", "1:4 by weight")
  expect share(text) fails :ambiguous([_, _])
  expect share(text, :part_to_whole) == "1 in 4, or 1 in 5 (part to part)"
}

test "no numbers settle a colon, even if they're equal or total 100" {
  numbers = each("50:50", "fifty:fifty", "1:1", "40:60")
  word = each("risk", "chance", "probability", "ratio", "dilution", "share", "by weight")
  text = each("{numbers} {word}", "{word} {numbers}", "{numbers} ({word})")
  expect read_share(text) fails :ambiguous([_, _])
  expect read_percentage(text) fails :ambiguous([_, _])
}

test "a 50:50 risk is left to the caller" {
  expect share("50:50 risk", :part_to_part) == "1 in 2, or 1 in 1 (part to whole)"
  expect share("50:50 risk", :part_to_whole) == "1 in 1, or 1 in 2 (part to part)"
}

test "a preposition doesn't make a colon into a bet" {
  expect share(each("risk for 1:4", "on 1:10 dilution")) fails :unexpected(_, _)
  expect share("1:10 for dilution") fails :contradictory
}

test "no preposition settles a colon, or overrides the caller" {
  word = each("risk", "chance", "ratio", "dilution", "share", "proportion")
  link = each("for", "on")
  text = each(
    "{link} 1:4",
    "{word} {link} 1:4",
    "{link} {word} 1:4",
    "{link} 1:4 {word}",
    "{word} {link}: 1:4",
    "1:4 {link} dilution",
    "dilute 1:4 {link}",
  )
  expect read_share(text, each(none, some(Comparison.part_to_whole))) fails _
}

test "wording that says two things is refused" {
  expect share(each("part to part 1:4 part to whole", "1 in 5, part to part")) fails :contradictory
}

test "a slash is a fraction, unless it looks like a split" {
  expect share(each("1/4", "1 / 4"), :part_to_part) == "1 in 4"
  expect share(each("50/50", "40/60")) fails :ambiguous([_, _])
  expect share("40/60", :part_to_part) == "2 in 5, or 2 in 3 (part to whole)"
}

test "2/3 in favor isn't two fifths" {
  start = "it doesn't say what it compares, and could mean"
  expect complaint("2/3 in favor") == "{start} 2 in 5 (odds in favor) or 2 in 3 (part to whole)"
  expect share(each("a 1/2 split", "1/3 against")) fails :ambiguous([_, _])
}

test "no everyday word silently changes what a fraction is worth" {
  word = each("in favor", "for", "against", "split", "mix", "blend", "share", "chance", "dilution")
  compares = each(none, some(Comparison.part_to_part), some(Comparison.part_to_whole))
  for bottom in 2..=12 {
    for top in 1..bottom {
      text = "{top}/{bottom} {word}"
      reading = read_share(text, compares) catch :ambiguous(_) { continue }
      if reading.value.fraction == Fraction(top, bottom) { continue }

      // Only the caller can make it part to part, and the fraction is then a rival.
      expect compares == :part_to_part
      expect reading.rivals.any(rival => rival.value.fraction == Fraction(top, bottom))
    }
  }
}

test "words that only go with terms settle a slash" {
  text = each("odds of 1/4 in favor", "mixing ratio 1/4", "1/4 (part to part)", "a 20/80 split")
  expect share(text) == "1 in 5"
  expect share("1/4 on") == "4 in 5"
}

test "a dash is part to part if it looks like a split, or the caller says so" {
  expect share(each("fifty-fifty", "50-50", "a 50/50 split"), :part_to_whole) == "1 in 2"
  expect share("10-20") fails :ambiguous(_)
  expect read_share("10-20", :part_to_part).value.fraction == Fraction(1, 3)
}

test "a range of the total isn't a half" {
  expect share(each("0.1 to 0.2 of the total", "1/4 to 1/2 of the whole")) fails :wrong_kind
  expect share("10-20 of the total") fails :unexpected("-", 2)
}

test "what isn't a share is refused" {
  expect share(each("6 in 5", "101%", "-1%", "-0.1", "1/0", "0:0", "5/4")) fails :out_of_range
  expect share(each("1:2:3", "2 points"), :part_to_part) fails :wrong_kind
  expect share(each("1 in 5 in 9", "1:2 to 3", "-1:4", "1:-4", "10% to 20%")) fails :unexpected(
    _, _,
  )
  expect share("one in") fails :incomplete
}
