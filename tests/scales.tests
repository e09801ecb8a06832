import proportions {
  Comparison, Fraction, read_odds, read_ratio, read_scale, read_share, read_split,
}
import ./helpers { summary }

fn scale(text: Str) -> Text { summary(read_scale(text)) }

test "a mix, a map and a risk read 1:4 in three ways" {
  expect read_ratio("1:4", :part_to_part).value.shares()[0].fraction == Fraction(1, 5)
  expect read_scale("1:4").value.to_real(Fraction(3)) == Fraction(12)
  expect read_share("1:4", :part_to_whole).value.fraction == Fraction(1, 4)
}

test "the ways to write a scale" {
  expect scale(each("1:25,000", "Scale 1:25 000", "1/25000", "scale of 1 in 25,000", "1 to 25000"))
    == "1:25000"
  expect scale(each("half scale", "50%", "1/2 scale")) == "1:2"
  expect scale(each("200%", "2:1")) == "2:1"
  expect scale("aspect ratio 1920:1080") == "16:9"
  expect scale("1/99") == "1:99"
  expect read_scale("1:50").value.to_model(Fraction(125)) == Fraction(5, 2)
}

test "a share with no word for a risk or a mix is a scale" {
  expect scale(each("1 in 50", "1 part in 50", "a ratio of 1 in 50")) == "1:50"
  expect scale(each("50%", "half scale")) == "1:2"
}

test "two lengths are brought to one unit" {
  expect scale(each("4 cm to 1 km", "1cm:250m", "1 mm represents 25 metres")) == "1:25000"
  expect scale(each("one inch to the mile", "1 in = 1760 yd")) == "1:63360"
  expect scale("1/4\" = 1'") == "1:48"
  expect scale("1 inch to 254 cm") == "1:100"
}

test "a scale may start with an article that stands for one" {
  expect scale(each("an inch to the mile", "scale of an inch to a mile", "a mile to the inch"))
    == "1:63360"
}

test "miles to the inch is a map, and not an enlargement" {
  expect scale("4 miles to the inch") == "1:253440"
  expect scale("8 feet to the inch") == "1:96"
  expect scale("1 km = 4 cm") == "1:25000"
}

test "no map is larger than its ground, whichever length comes first" (count: u8) {
  paper = each("1 inch", "an inch", "the cm", "1 mm", "1/4\"", "2 cm")
  ground = "{Int(count) + 1} {each("feet", "yards", "m", "km", "miles")}"
  link = each("to", "=", ":", "equals")
  map = read_scale("{paper} {link} {ground}").value
  expect map.factor.compare(Fraction(1)) < 0

  reversed = read_scale("{ground} {link} {paper}") catch :ambiguous(_) {
    expect ground.words().last() is some("feet" | "yards" | "m")
    return
  }

  expect reversed.value == map
}

test "an enlargement is in small units, or says which length represents which" {
  expect scale(each("1 cm = 1 mm", "1 m represents 10 cm")) == "10:1"
  expect scale("1 m = 1 cm") fails :ambiguous([])
}

test "a scale never becomes a share, whatever the field says of colons" {
  text = each("scale 1:4", "1 cm : 4 m", "scale of 1 in 4", "25% scale", "aspect ratio 3:4")
  expect read_share(text, each(Comparison.all)) fails :wrong_kind
  expect read_ratio(text, :part_to_part) fails :wrong_kind
  expect read_odds(text, :against) fails :wrong_kind
  expect read_split("scale 1:4") fails :wrong_kind
}

test "what isn't a scale is refused" {
  expect scale(
    each("mix 1:4", "3 to 1 against", "odds 3:1", "1:4 dilution", "1:2:3")
  ) fails :wrong_kind
  expect scale(each("0:4", "1:0", "-50%")) fails :out_of_range
  expect scale("50") fails :missing_unit
  expect scale("1 cm to 4") fails :unexpected(_, _)
}

test "a risk or a mix isn't a scale, however its numbers are written" {
  text = each(
    "a one in four chance",
    "one chance in four",
    "20% mix",
    "1 in 10 dilution",
    "a quarter of the total",
    "25% in favor",
    "1 part bleach in 10 parts water",
  )
  expect scale(text) fails :wrong_kind
}

test "a risk or a mix that has another fault is refused for that" {
  expect scale("0.25 chance") fails :missing_unit
  expect scale(each("0% chance", "0 in 4 mix")) fails :out_of_range
  expect scale(each("25% against", "1 in 4 against")) fails :contradictory
}

fn is_scale(text: Str) -> Bool {
  _ = read_scale(text) catch _ { return false }
  true
}

const cues =
  "part to part,part to whole,of the whole,of the total,mix,blend,split,dilution,diluted,odds,"
    + "against,in favor,for,on,chance,risk,probability,scale,aspect,ratio,share,by volume,"

test "the words around a scale decide whether it's one, and not how its numbers are written" {
  word = each(cues.split(',').list())
  for other in cues.split(',') {
    for place in ["{word} # {other}", "{word}: # ({other})", "# {word} {other}"] {
      expected = is_scale(place.replace("#", "1:4"))
      for numbers in ["1 in 4", "1 out of 4", "25%", "2,500 bps", "a quarter"] {
        expect is_scale(place.replace("#", numbers)) == expected
      }
    }
  }
}

test "the words between a scale's numbers decide whether it's one, and not their joiner" {
  for last in [
    "",
    "parts",
    "parts water",
    "parts total",
    "parts finished drink",
    "parts solution",
  ] {
    expect is_scale("1 part dye in 4 {last}") == is_scale("1 part dye : 4 {last}")
  }

  word = each("chance", "chances")
  expect scale("2 {word} in 8") fails :wrong_kind
}
