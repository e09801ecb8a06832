// Texts that are strung together from pieces of the grammar, and so reach far into the parsers.

import proportions { Comparison, Direction, Fraction, Measure }
import ./helpers { answers }

const numbers: List<Text> = ["0", "1", "4", "50", "0.5", "1/3", "½", "two", "a third", "1,000"]

const links: List<Text> = [
  ":", " to ", " in ", "/", " / ", "-", ", ", " and ", "% ", " parts ", " cm = ", " ",
]

const edges: List<Text> = [
  "", "", "%", " bp", "a ", "-", "mix ", "up from ", " against", " m", " risk", "/rest",
  " and the rest",
]

data Jumble { start: u8, first: u8, steps: List<(u8, u8)>, end: u8 } where steps.size <= 4

fn pick(pieces: [Text], choice: u8) -> Text { pieces[Int(choice) % pieces.size] }

fn Jumble.written(self) -> Text {
  middle = @steps.map(((link, number)) => pick(links, link) + pick(numbers, number)).join("")
  "{pick(edges, @start)}{pick(numbers, @first)}{middle}{pick(edges, @end)}"
}

// Reads the text in every kind of field, and writes out each answer and the forms of a share.
fn expect_no_panic(text: Str, compares: Comparison, direction: Direction?, measure: Measure) {
  _ = answers(text, [
    :share(compares),
    :percentage(none),
    :ratio(compares),
    :odds(direction),
    :scale,
    :split,
    :change(measure),
  ])
  share = proportions.read_share(text, compares).value catch _ { return }
  _ = "{share.forms()}"
}

test "no text causes a panic" (
  jumble: Jumble,
  noise: Text,
  compares: Comparison,
  direction: Direction?,
  measure: Measure,
) {
  for text in [jumble.written(), noise, jumble.written() + noise] {
    expect_no_panic(text, compares, direction, measure)
  }
}

const name_pieces: List<Text> = [
  "Ann", "a", "of", "the", "mix", "rest", "60%", "1/3", "2:1", "half", " ", " ", " ", ", ", " to ",
  "-", "-in-", "-to-", "'", "/", ":", "1 part ",
]

test "no text with names causes a panic, or has a part without one" (choices: List<u8>) {
  text = choices.map(choice => pick(name_pieces, choice)).join("")
  for start in ["", "Ann 60%, ", "2:1 ", "1 part oil to 4 parts "] {
    expect_no_panic("{start}{text}", :part_to_whole, none, :relative)
    reading = proportions.read_split("{start}{text}") catch _ { continue }
    expect reading.names.is_empty() or reading.names.size == reading.value.parts.size
    expect not reading.names.has("")
  }
}

test "no text with a colon is a share without words that say what it compares" {
  text = "{each(edges)}{each("1", "1/3", "two")}:{each("0", "4", "a third")}{each(edges)}"
  _ = proportions.read_share(text) catch _ { return }
  expect text.contains("mix") or text.contains("against")
}

test "every reading of a split totals one" (jumble: Jumble) {
  reading = proportions.read_split(jumble.written()) catch _ { return }
  expect reading.rivals.all(rival => rival.value != reading.value)
  for split in reading.rivals.map(rival => rival.value) + [reading.value] {
    var total = Fraction(0)
    for share in split.shares() { total = total.add(share.fraction) }
    expect total == Fraction(1)
  }
}

test "no range of a whole is read as one proportion, in any field" {
  range = "{each(numbers)}{each("-", " - ", "–", " to ")}{each(numbers)}"
  text = "{range}{each("", "%")} {each("of the total", "(of the whole)")}"
  compares = each(Comparison.all)
  expect proportions.read_share(text, compares) fails _
  expect proportions.read_percentage(text, compares) fails _
  expect proportions.read_ratio(text, compares) fails _
  expect proportions.read_odds(text, :against) fails _
}

test "a ratio and a split that read the same fractions agree on them" {
  parts = each(["1/2", "1/2"], ["1/3", "2/3"], ["1/2", "1/4", "1/4"], ["½", "1/4", "a quarter"])
  text = parts.join(each(":", " : ", " to ", " / ", "/ ", " /", " - "))
  ratio = proportions.read_ratio(text, :part_to_part) catch _ { return }
  expect ratio.value.split == proportions.read_split(text).value
}
