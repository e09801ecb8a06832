import proportions { Comparison, Reading, read_ratio, read_split }

// Writes the value and then its rivals, as in "1 in 5, or 1 in 4 (part to whole)".
pub fn summary<T: Owned + Shown>(reading: Reading<T>) -> Text {
  rivals = reading.rivals.map(rival => ", or {rival.value} ({rival.meaning.description})")
  "{reading.value}{rivals.join("")}"
}

// Writes the names too, as in "2:1 for resin|hardener".
fn with_names<T: Owned + Shown>(reading: Reading<T>) -> Text {
  "{summary(reading)} for {reading.names.join("|")}"
}

pub fn named_ratio(text: Str, compares: Comparison = :part_to_part) -> Text {
  with_names(read_ratio(text, compares))
}

pub fn named_split(text: Str) -> Text { with_names(read_split(text)) }
