import proportions { Reading }

// Writes the value and then its rivals, as in "1 in 5, or 1 in 4 (part to whole)".
pub fn summary<T: Owned + Shown>(reading: Reading<T>) -> Text {
  rivals = reading.rivals.map(rival => ", or {rival.value} ({rival.meaning.description})")
  "{reading.value}{rivals.join("")}"
}
