import proportions { Fraction, read_split }
import ./helpers { summary }

type Percent = Int where 0 <= it <= 60
type Denominator = Int where 2 <= it <= 12

fn split(text: Str) -> Text { summary(read_split(text)) }

fn complaint(text: Str) -> Text {
  split(text) catch refusal { "{refusal}" }
}

test "the ways to write 60/30/rest" {
  text = each(
    "60/30/rest",
    "60 / 30 / the rest",
    "60-30-balance",
    "60:30:remainder",
    "60/30/10",
    "60/30/10%",
    "60%, 30% and the rest",
    "60%/30% and the rest",
    "3/5, 3/10, rest",
    "3/5 / 3/10 / rest",
    "3/5 + 30% + 1,000 bps",
    "a sixty-thirty-ten split",
    "split 6:3:1",
    "6 to 3 to 1",
  )
  expect split(text) == "60%, 30%, 10%"
}

test "the remainder is exact, and may stand anywhere" {
  expect read_split("half, a third and the rest").value.parts[2] == Fraction(1, 6)
  expect split("33.33/rest/33.33") == "33.33%, 33.34%, 33.33%"
  expect split("the rest/33⅓/33 1/3") == "33 1/3%, 33 1/3%, 33 1/3%"
  expect split("60/40/rest") == "60%, 40%, 0%"
  expect split("rest") == "100%"
}

test "an overfull split is refused, however slight the excess" {
  expect complaint(each("60/50/rest", "110/rest", "60/30/20"))
    == "the parts are 10% more than the whole"
  expect split("60/40.000000000000000000000000000001/rest") fails :overfull(_)
  expect split("1/2, 2/3, rest") fails :overfull(_)
}

test "a split with no remainder has to reach the whole" {
  expect complaint("33/33/33") == "the parts leave 1% of the whole over"
  expect split("60%:30%") fails :underfull(_)
}

test "percentages and a remainder total 100, or are overfull" (
  before: List<Percent>,
  after: List<Percent>,
) {
  text = (before.map(part => "{part}") + ["rest"] + after.map(part => "{part}")).join("/")
  left = 100 - before.sum() - after.sum()
  if left < 0 {
    expect complaint(text) == "the parts are {-left}% more than the whole"
  } else {
    expected = before.map(part => Fraction(part, 100))
      + [Fraction(left, 100)]
      + after.map(part => Fraction(part, 100))
    expect read_split(text).value.parts == expected
  }
}

test "fractions and a remainder total one, or are overfull" (denominators: List<Denominator>) {
  text = "{denominators.map(each => "1/{each}, ").join("")}rest"
  common = 27_720
  left = common - denominators.sum(each => common / each)
  if left < 0 {
    expect read_split(text) fails :overfull(_)
  } else {
    expect read_split(text).value.parts.last() == Fraction(left, common)
  }
}

test "parts in different units keep their worth and their order around the rest" {
  at = each(0..=4)
  var written: List<Text> = ["12.5%", "a third", "40 bp", "5‰"]
  var expected: List<Fraction> = [
    Fraction(1, 8),
    Fraction(1, 3),
    Fraction(1, 250),
    Fraction(1, 200),
  ]
  written.insert(at, each("rest", "the remainder", "the balance"))
  expected.insert(at, Fraction(799, 1500))
  expect read_split(written.join(each(", ", "; ", " & ", " plus "))).value.parts == expected
}

test "a long split of unlike fractions leaves the exact rest" {
  // 1/2 + 1/6 + 1/12 and so on, up to 1/(n(n + 1)), leaves 1/(n + 1).
  text = List.filled_by(300, at => "1/{(at + 1) * (at + 2)}").sorted().join(", ")
  expect read_split("{text}, rest").value.parts.last() == Fraction(1, 301)
  expect read_split("{text}, 1/300, rest") fails :overfull(_)
}

test "bare numbers that are all below one are fractions of the whole" {
  expect split("0.6/0.3/0.1") == "60%, 30%, 10%"
  expect split("0.6/0.3/rest") == "60%, 30%, 10%, or 0.6%, 0.3%, 99.1% (in percent)"
  expect split("99/0.5/rest") == "99%, 0.5%, 0.5%"
  expect split("0.6/0.5/rest") fails :overfull(_)
}

test "a bare one may be the whole" {
  expect split("1.0/rest") == "1%, 99%, or 100%, 0% (as a fraction of one)"
}

test "bare numbers that fit the whole as fractions have that reading, as the value or a rival" {
  (first, second) = (each(0..=10), each(0..=10))
  if first + second > 10 { return }
  parts = [first, second, 10 - first - second].map(tenths => Fraction(tenths, 10))
  reading = read_split([parts[0].to_fixed(1), parts[1].to_fixed(1), "rest"].join(each("/", ", ")))
  expect reading.value.parts == parts or reading.rivals.any(rival => rival.value.parts == parts)
}

test "weights can't have a remainder, so numbers beside one are in percent" {
  expect split("2:1:1") == "50%, 25%, 25%"
  expect split("2:1:rest") == "2%, 1%, 97%"
}

test "dashes don't make weights" {
  expect complaint("60-30") == "the parts leave 10% of the whole over"
  expect complaint("2-1-1") == "the parts leave 96% of the whole over"
  expect split("60-40") == "60%, 40%"
}

test "colons and \"to\" may join the same weights" {
  expect split(each("2:1 to 1", "2 to 1:1")) == "50%, 25%, 25%"
  expect split("a 2:1:1 split of the total") == "50%, 25%, 25%"
  expect split(
    each("a 2:1 to 1 split of the total", "a 2 to 1:1 split of the total")
  ) fails :wrong_kind
}

test "a slash that could divide or separate" {
  expect split("1/4 and the rest") == "25%, 75%"
  expect split("1/4/rest") == "1%, 4%, 95%, or 25%, 75% (as a fraction of one)"
  expect read_split("10/20/5/30 and the rest").value == read_split("10/20/5/30/35").value
  expect split("30/60 and the rest") fails :unclear_number("30/60")
}

test "33/34 and the rest may be three parts" {
  expect split("33/34 and the rest") == "97 1/17%, 2 16/17%, or 33%, 34%, 33% (in percent)"
  expect split("Rest, 13/20") == "35%, 65%, or 67%, 13%, 20% (in percent)"
}

test "a fraction that can't be two percentages has no rival" {
  text = each(
    "49/60 and the rest",
    "1/3 and the rest",
    "13/20% and the rest",
    "13/20 of a percent, rest",
    "thirteen twentieths and the rest",
    "thirteen/20 and the rest",
    "13/20, a tenth and the rest",
    "11/25, 13/25, rest",
  )
  expect read_split(text).rivals.is_empty()
}

test "a lone fraction's numbers are a rival exactly when they're two-digit percentages that fit" {
  (place, at) = each(("# and the rest", 1), ("# / rest", 1), ("rest, #", 0))
  top = each(1, 9, 10, 11, 33, 47, 49, 50, 98)
  for bottom in top + 1..=101 {
    if top.gcd(bottom) != 1 { continue }
    reading = read_split(place.replace("#", "{top}/{bottom}"))
    expect reading.value.parts[1 - at] == Fraction(top, bottom)

    var percentages: List<Text> = ["{top}%", "{bottom}%"]
    percentages.insert(2 * at, "{100 - top - bottom}%")
    expected: List<Text> = if top >= 10 and top + bottom <= 100 {
      [percentages.join(", ")]
    } else {
      []
    }

    expect reading.rivals.map(rival => "{rival.value}") == expected
  }
}

test "a ratio or a range before the rest isn't taken for two parts" {
  expect split(each("1:4, rest", "10-20% and the rest", "10 to 20, rest")) fails :unexpected(_, _)
}

test "two fractions that are joined by \"and\" are two parts" {
  expect split("1/3 and {each("2/3", "⅔", "two thirds")}") == "33 1/3%, 66 2/3%"
}

test "any fraction and its complement are a split, whichever word or sign joins them" {
  link = each(" and ", ", ", ", and ", " & ", "; ", " + ", " plus ", " / ", " : ", " to ")
  for bottom in 2..=12 {
    for top in 1..bottom {
      parts = [Fraction(top, bottom), Fraction(bottom - top, bottom)]
      expect read_split("{parts[0]}{link}{parts[1]}").value.parts == parts
    }
  }
}

test "a number after a slash may be mixed, where it can't be a denominator" {
  expect split("60/20 and a half/rest") == "60%, 20.5%, 19.5%"
  expect split("33 and a third/66 and two thirds") == "33 1/3%, 66 2/3%"
}

test "what isn't a split is refused" {
  expect split(each("60/rest/rest", "rest, 60 and the rest")) fails :several_remainders
  expect split(each("60/-10/rest", "0:0")) fails :out_of_range
  expect split(each("1/2, 30, rest", "60/30bp/rest")) fails :missing_unit
  expect split(each("3 to 1 against", "1:4 part to whole", "5 points, rest")) fails :wrong_kind
  expect split(each("60%, half of the rest, rest", "10-20%, 30%, rest")) fails :unexpected(_, _)
  expect split("12,5%, rest") fails :unclear_number("12,5")
  expect split("60/30/") fails :incomplete
  expect split("60/30/others") fails :unexpected("others", 6)
}
