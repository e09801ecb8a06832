import proportions { Direction, Fraction, read_odds, read_ratio, read_share }
import ./helpers { summary }

fn odds(text: Str, direction: Direction? = none) -> Text { summary(read_odds(text, direction)) }

test "3 to 1 against is a chance of one in four, whichever way the field's odds run" {
  direction = each(none, some(Direction.against), some(Direction.in_favor))
  text = each(
    "3 to 1 against",
    "three-to-one against",
    "odds of 3:1 against",
    "6/2 against",
    "1 to 3 in favour",
    "odds against: 3-1",
  )
  expect odds(text, direction) == "3 to 1 against"
  expect read_odds(text, direction).value.chance.fraction == Fraction(1, 4)
  expect summary(read_share(text)) == "1 in 4"
}

test "a chance is converted to odds" {
  text = each("one in four", "odds of 1 in 4", "25%", "25% in favor", "a 1/4 chance", "a quarter")
  expect odds(text, :against) == "3 to 1 against"
}

test "odds on are a favorite's, whichever number comes first" {
  expect odds(each("2 to 1 on", "1/2 on", "1-2 odds-on")) == "2 to 1 in favor"
}

test "\"on\" and \"for\" may come first, after \"odds\" or as a label" {
  expect odds(each("odds on 2:1", "odds for 2:1", "for: 2:1", "a 2-1 on chance"))
    == "2 to 1 in favor"
}

test "even odds need no direction" {
  expect odds(each("evens", "even money", "an even chance", "fifty-fifty", "1 to 1")) == "evens"
  expect odds("1:1") == "evens, or 1 to 0 in favor (part to whole)"
  expect summary(read_share(each("evens", "a 50/50 chance", "odds of 1:1"))) == "1 in 2"
}

test "uneven odds are refused if nobody says which way they run" {
  expect odds(each("3 to 1", "3:1", "3/1", "3-1")) fails :ambiguous([_, _])
  expect read_share(each("odds of 3:1", "a million to one chance"), :part_to_part) fails :ambiguous(
    [_, _]
  )
}

test "the caller can say which way odds run, and gets the other readings as rivals" {
  expect odds("3/1", :against) == "3 to 1 against, or 3 to 1 in favor (odds in favor)"
  expect odds("1:4", :in_favor)
    == "4 to 1 against, or 4 to 1 in favor (odds against), or 3 to 1 against (part to whole)"
}

test "in a share, a bare 3 to 1 has the bookmaker's reading as its rival" {
  expect summary(read_share("3 to 1")) == "3 in 4, or 1 in 4 (odds against)"
}

test "odds may be certain, but not empty" {
  expect read_odds("1 to 0 against").value.chance.fraction == Fraction(0)
  expect read_odds("1 to 0 on").value.chance.fraction == Fraction(1)
  expect odds("0 to 0 against") fails :out_of_range
}

test "where odds or a ratio are expected, a slash that may divide has the fraction as a rival" {
  expect odds("2/3 in favor") == "3 to 2 against, or 2 to 1 in favor (part to whole)"
  expect summary(read_ratio("mix 1/4", :part_to_whole)) == "1:4, or 1:3 (part to whole)"
}

test "what may not be odds is refused" {
  expect odds(each("0.25", "4", "+300")) fails :missing_unit
  expect read_share("odds of 0.25") fails :missing_unit
  expect odds(each("1 in 4 against", "20% against", "3 to 1 on against")) fails :contradictory
  expect odds(each("odds ratio 3:1", "1:2:3"), :against) fails :wrong_kind
}

test "a risk is never read as a bet" {
  expect odds(each("a 1:4 risk", "1/99 chance", "1:10 dilution"), :against) fails :ambiguous([_, _])
  expect read_odds("99/1", :against).value.chance.fraction == Fraction(1, 100)
}

test "a ratio of two risks is no share" {
  expect read_share(each("risk ratio 1/2", "risk ratio 50%")) fails :wrong_kind
}

test "a 1 to 250 risk isn't a near certainty where odds run against" {
  expect odds(each("a 1 to 250 risk", "Probability 1-4"), :against) fails :ambiguous([_, _])
  complaint = odds("a 1 to 250 risk", :against) catch refusal { "{refusal}" }
  expect complaint.ends_with("250 in 251 (odds against) or 1 in 251 (odds in favor)")
}

test "a risk is read if it's even or has a direction, and so is a bookmaker's chance" {
  expect read_odds("a 250 to 1 risk against", :against).value.chance.fraction == Fraction(1, 251)
  expect odds("a 1 to 1 risk", :against) == "evens"
  expect read_odds("a 4-7 chance", :against).value.chance.fraction == Fraction(7, 11)
  expect read_odds("a 1 to 250 risk", :in_favor).value.chance.fraction == Fraction(1, 251)
}

// Every way to write a risk of two numbers, with no word that makes it a bet.
fn risks(first: Int, second: Int) -> List<Text> {
  links = [" to ", "-to-", "-", " – ", " for every ", " to every ", " part to ", ":", "/", " in "]
  places = ["a # ?", "? #", "the ? is #", "# (?)", "? of # by volume", "# chance, ?"]
  links.flat_map(link => places.flat_map(place => {
    text = place.replace("#", "{first}{link}{second}")
    [text.replace("?", "risk"), text.replace("?", "probability")]
  }))
}

test "a risk's first number counts the times that it happens, in any field" {
  (first, second) = each((1, 250), (4, 7), (40, 60), (250, 1), (0, 3))
  direction = each(none, some(Direction.against), some(Direction.in_favor))
  for text in risks(first, second) {
    reading = read_odds(text, direction) catch _ { continue }
    chance = reading.value.chance.fraction
    expect chance == Fraction(first, first + second) or chance == Fraction(first, second)
  }
}

test "a risk that's worded as a bet is read as one" {
  terms = "1{each(" to ", "-")}250 {each("risk", "probability")}"
  text = each("odds of {terms}", "{terms} odds", "{terms} against", "{terms} on")
  expect read_odds(text, :against).value.chance.fraction == Fraction(250, 251)
}

test "a risk isn't turned around when a part's name takes the word" {
  word = each("risk", "probability", "lifetime risk")
  link = each("to", "in", "per", "for every", ":", "/", "-")
  for text in ["a 1 part {link} 250 parts {word}", "1 part {word} {link} 250"] {
    reading = read_odds(text, :against) catch :ambiguous(_) { continue }
    expect reading.value.chance.fraction.compare(Fraction(1, 250)) <= 0
  }
}
