// Decides what the wording of some terms says that they compare.

import ../reading { Meaning }
import ../refusal { Refusal }
import ../values/fraction { Fraction }
import ./cues { Cue }

// What stands between the terms. `out_of` is also "in" and "per".
pub type Joiner = colon | to | out_of | slash | dash

pub type Wording =
  | says(Meaning)
  | silent    // There's only the joiner to go by.
  | doubtful  // The joiner can't be trusted here, so it says no more than a colon does.

pub fn wording_of(numbers: [Fraction], joiner: Joiner, cues: [Cue]) -> Wording fails Refusal {
  var stated = List<Meaning>()
  for cue in cues {
    if stated_by(cue) is some(meaning) { stated.push_unique(meaning) }
  }

  if joiner == :out_of { stated.push_unique(:part_to_whole) }

  // A mix lists its ingredients, unless it's "mixed 1 in 5".
  if cues.has(:mix) and not stated.has(:part_to_whole) { stated.push_unique(:part_to_part) }

  match stated {
    [] => if is_doubtful(numbers, joiner, cues) { :doubtful } else { :silent }
    [meaning] => :says(meaning)
    else => fail :contradictory
  }
}

table stated_by(cue: Cue) -> Meaning? {
  :part_to_part                                      => :part_to_part
  :part_to_whole                                     => :part_to_whole
  :mix or :dilution or :chance or :ratio or :neutral => none
}

// A "1 to 10 dilution" is a tenth in a laboratory and an eleventh in a garden, and 40/60 is as
// likely to be a split as a fraction.
fn is_doubtful(numbers: [Fraction], joiner: Joiner, cues: [Cue]) -> Bool {
  cues.has(:dilution) or joiner == :slash and looks_like_split(numbers)
}

// Says whether these are two numbers that total 100, as in 60/40 and fifty-fifty.
pub fn looks_like_split(numbers: [Fraction]) -> Bool {
  numbers is [first, second] and first.add(second) == Fraction(100)
}
