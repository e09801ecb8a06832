// The proofs start from what the parser found, so these try each word that it knows.

import proportions {
  Fraction, Measure, read_change, read_odds, read_percentage, read_scale, read_share,
}
import ./helpers { summary }

fn percentage(text: Str) -> Fraction { read_percentage(text).value.fraction }

test "each word for a rise or a fall gives its sign" {
  rises = "up rise rises rose increase increases increased gain grew growth hike higher more"
  falls = "down fall falls fell drop drops dropped decrease decreases decreased decline declined"
    + " cut reduction reduced lower less fewer off"

  for (words, sign) in [(rises, "+"), (falls, "-")] {
    for word in words.words() {
      for text in ["{word} 5 points", "5 points {word}", "{word} by {sign}5 points"] {
        expect summary(read_change(text)) == "{sign}5 percentage points"
      }
    }
  }
}

test "each way to name a measure overrides the field" {
  usual = each(Measure.all)
  for words in "relative,(relative),in relative terms".split(',') {
    expect summary(read_change("up 5% {words}", usual)) == "+5% relative"
  }

  for words in "absolute,(absolute),in absolute terms,point,points,pt,pts".split(',') {
    expect summary(read_change("up 5% {words}", usual)) == "+5 percentage points"
  }

  for words in "point,points,pt,pts,pp,p.p,percent points,pct pts".split(',') {
    expect summary(read_change("up 5 {words}", usual)) == "+5 percentage points"
    expect read_percentage("5 {words}") fails :wrong_kind
  }
}

test "each unit has its worth" {
  for (spellings, per_whole) in [
    ("%,％,percent,per cent,pct,percentage", 100),
    ("‰,per mille,permille,per mil,per thousand", 1_000),
    ("‱,basis point,basis points,bp,bps", 10_000),
    ("ppm,per million", 1_000_000),
    ("ppb,per billion", 1_000_000_000),
    ("per trillion", 1_000_000_000_000),
  ] {
    for unit in spellings.split(',') { expect percentage("7 {unit}") == Fraction(7, per_whole) }
  }
}

test "each word for a fraction has its denominator" {
  small = "half third fourth fifth sixth seventh eighth ninth tenth eleventh twelfth thirteenth"
    + " fourteenth fifteenth sixteenth seventeenth eighteenth nineteenth"
  for at, word in small.words().list() { expect percentage("one {word}") == Fraction(1, at + 2) }

  tens = "twentieth thirtieth fortieth fiftieth sixtieth seventieth eightieth ninetieth"
  for at, word in tens.words().list() {
    expect percentage("seven {word}s") == Fraction(7, 10 * (at + 2))
  }

  for (word, zeros) in [("hundredth", 2), ("thousandth", 3), ("millionth", 6), ("billionth", 9)] {
    expect "{percentage("a {word}")}" == "1/1{"0".repeat(zeros)}"
  }
}

test "each unit of length has its size" {
  for (spellings, length) in [
    ("mm millimeter millimeters millimetre millimetres", "0.1 cm"),
    ("cm centimeter centimeters centimetre centimetres", "10 mm"),
    ("m meter meters metre metres", "100 cm"),
    ("km kilometer kilometers kilometre kilometres", "1000 m"),
    ("in inch inches \" \u{2033}", "2.54 cm"),
    ("ft foot feet ' ′", "12 inches"),
    ("yd yard yards", "3 feet"),
    ("mi mile miles", "5280 feet"),
  ] {
    for unit in spellings.words() {
      expect summary(read_scale("1 {unit} equals {length}")) == "1:1"
    }
  }
}

test "each word between two numbers is part to part or part to whole" {
  for link in "to,to every,for every,for each".split(',') {
    expect percentage("1 {link} 4") == Fraction(1, 5)
  }

  for link in "in,in every,out of,out of every,of every,per,chance in,chances in".split(',') {
    expect percentage("1 {link} 4") == Fraction(1, 4)
  }
}

test "each word that settles a colon gives its own reading" {
  for (spellings, share) in [
    ("part to part,part:part,mix,mixed,mixing,mixture,blend,split", "1 in 5"),
    ("part to whole,part:whole,part to total,of the whole,of the total", "1 in 4"),
    ("in favor,in favour,for", "1 in 5"),
    ("against,on", "4 in 5"),
  ] {
    for words in spellings.split(',') {
      expect summary(read_share("1:4 {words}")) == share
      expect summary(read_share("{words}: 1:4")) == share
      expect "{read_odds("1:4 {words}", :against).value.chance}" == share
    }
  }

  for words in ["scale", "map scale", "aspect"] {
    expect read_share("{words} 1:4", :part_to_whole) fails :wrong_kind
  }
}

test "each name for the whole of a mix is known" {
  for name in "whole total overall altogether finished".words() {
    expect percentage("1 part dye : 4 parts {name}") == Fraction(1, 4)
  }

  for name in "final solution mixture mix product".words() {
    expect percentage("1 part dye : 4 parts {name}") fails :ambiguous([_, _])
  }
}

test "a last name is the whole only if it names no substance, and is never guessed at" {
  start = "{each("", "mix ")}1 part dye {each("to", ":", "and")} 4 parts"
  word = each("total", "overall", "final", "finished")
  bulk = "volume weight mass amount quantity batch blend dilution solution mixture mix product"
  for noun in bulk.words() {
    expect percentage("{start} {word} {noun}") == Fraction(1, 4)
    expect percentage("{start} of the whole {noun}") == Fraction(1, 4)
    expect percentage("1 part dye to 4 parts {noun}") fails :ambiguous([_, _])
  }

  for noun in "compost drink yogurt rinse".words() {
    expect percentage("{start} {word} {noun}") fails :ambiguous([_, _])
    expect percentage("{start} whole {noun}") == Fraction(1, 5)
    expect percentage("1 part dye in 4 parts {word} {noun}") == Fraction(1, 4)
  }
}
