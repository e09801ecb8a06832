// Chooses among the meanings that two terms could have, for shares, odds and ratios alike.

import ../reading { Meaning, Reading, Rival }
import ../refusal { Refusal }
import ../syntax/phrases { Terms }
import ../values/fraction { Fraction }
import ../values/share { Share }

// What a field's colon forms compare. 1:4 is a fifth if it's part to part, and a quarter if it's
// part to whole.
pub table Comparison | meaning: Meaning {
  part_to_part       | :part_to_part
  part_to_whole      | :part_to_whole
}

// The meanings that some terms could have, and the one that the wording or the caller picked.
pub data Options { picked: Meaning?, possible: List<Meaning> = [] }

pub fn Options.up_to_caller(compares: Comparison?) -> Options {
  Options { picked: compares?.meaning, possible: [:part_to_part, :part_to_whole] }
}

// For odds and ratios, where a slash joins terms. If it may be a fraction, that's a rival.
pub fn Options.as_worded(meaning: Meaning, terms: Terms) -> Options {
  Options { picked: meaning, possible: if terms.may_be_fraction { [:part_to_whole] } else { [] } }
}

// Reads two terms with the meaning that was picked. If none was, it refuses them even when only one
// meaning gives a share: 3:2 can't be part to whole, but it may still be a scale or a gear ratio.
pub fn choose(terms: Terms, among: Options) -> Reading<Share> fails Refusal {
  [first, second] = terms.numbers else fail :wrong_kind
  if among.picked == :scale { fail :wrong_kind }

  readings = among.possible.filter_map(meaning => {
    Rival { value: try share_as(meaning, first, second), meaning }
  })

  if among.picked is none and not readings.is_empty() { fail :ambiguous(readings) }
  meaning = among.picked else fail :out_of_range
  value = share_as(meaning, first, second) else fail :out_of_range
  Reading {
    value,
    meaning,
    rivals: readings.filter(rival => rival.value != value),
    names: terms.names,
  }
}

fn share_as(meaning: Meaning, first: Fraction, second: Fraction) -> Share? {
  match meaning {
    :part_to_part | :odds_in_favor => Share.part_to_part(first, second)
    :odds_against => Share.part_to_part(second, first)
    // "On" marks a favorite, whether it's written "2 to 1 on" or "1/2 on".
    :odds_on if first.compare(second) < 0 => Share.part_to_part(second, first)
    :odds_on => Share.part_to_part(first, second)
    :part_to_whole => Share.part_to_whole(first, second)
    else => none
  }
}
