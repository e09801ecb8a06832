import proportions {
  Comparison, Direction, Measure, Reading, Refusal, read_change, read_odds, read_percentage,
  read_ratio, read_scale, read_share, read_split,
}

// Writes the value and then its rivals, as in "1 in 5, or 1 in 4 (part to whole)".
pub fn summary<T: Owned + Shown>(reading: Reading<T>) -> Text {
  rivals = reading.rivals.map(rival => ", or {rival.value} ({rival.meaning.description})")
  "{reading.value}{rivals.join("")}"
}

// Writes the names too, as in "2:1 for resin|hardener".
fn with_names<T: Owned + Shown>(reading: Reading<T>) -> Text {
  "{summary(reading)} for {reading.names.join("|")}"
}

pub fn named_ratio(text: Str, compares: Comparison = :part_to_part) -> Text {
  with_names(read_ratio(text, compares))
}

pub fn named_split(text: Str) -> Text { with_names(read_split(text)) }

// A reader, with its second argument.
pub type Field =
  | share(Comparison?)
  | percentage(Comparison?)
  | ratio(Comparison)
  | odds(Direction?)
  | scale
  | split
  | change(Measure)

// The values are written out, so that every field gives the same type.
fn Field.read(self, text: Str) -> Reading<Text> fails Refusal {
  match self {
    :share(compares) => read_share(text, compares).map(value => "{value}")
    :percentage(compares) => read_percentage(text, compares).map(value => "{value}")
    :ratio(compares) => read_ratio(text, compares).map(value => "{value}")
    :odds(direction) => read_odds(text, direction).map(value => "{value}")
    :scale => read_scale(text).map(value => "{value}")
    :split => read_split(text).map(value => "{value}")
    :change(measure) => read_change(text, measure).map(value => "{value}")
  }
}

// What each field makes of the text, without its names, or why it's refused.
pub fn answers(text: Str, fields: [Field]) -> List<Text> {
  fields.map(field => summary(field.read(text)) catch refusal { "{refusal}" })
}

// What each field makes of the text, with its names, or none where it's refused.
pub fn readings(text: Str, fields: [Field]) -> List<Text?> {
  fields.map(field => some(with_names(field.read(text))) catch _ { none })
}
