// Decides what the wording of some terms says that they compare.

import ../reading { Meaning }
import ../refusal { Refusal }
import ../values/fraction { Fraction }
import ./cues { Cue, are_used_both_ways, has_telling_words, read_closing }
import ./tokens { Tokens }
import ./unclear_numbers { looks_like_split, total_a_hundred }

// What stands between the terms. `out_of` is also "in" and "per". A mix's joiner is `overruled` if
// its last part may be the whole, as in "1 part stock to 10 parts solution". Then it says no more
// than a colon would, whichever was written.
pub type Joiner = colon | to | out_of | slash | dash | overruled

pub type Wording =
  | says(Meaning)
  | odds      // They're odds, but it doesn't say which way they run.
  | risk      // The same, but in words that no bookmaker uses.
  | silent    // There's only the joiner to go by.
  | doubtful  // It's part to part or part to whole, and the joiner doesn't settle which.

pub fn wording_of(numbers: [Fraction], joiner: Joiner, cues: [Cue]) -> Wording fails Refusal {
  // Words that are used both ways leave a colon open, whatever its numbers are.
  claim if succeeds and joiner is :colon | :overruled and are_used_both_ways(cues) {
    result is :silent | :doubtful
  }

  // A meaning that's stated is never swapped for another.
  claim if succeeds and cues.has(:part_to_part) { result == :says(:part_to_part) }
  claim if succeeds and cues.has(:part_to_whole) { result == :says(:part_to_whole) }
  claim if succeeds and cues.has(:of_the_whole) { result == :says(:part_to_whole) }
  claim if succeeds and cues.has(:against) { result == :says(:odds_against) }
  claim if succeeds and cues.has(:in_favor) { result == :says(:odds_in_favor) }
  claim if succeeds and cues.has(:on) { result == :says(:odds_on) }
  claim if succeeds and cues.has(:scale) { result == :says(:scale) }

  // A risk is only a bet if a word makes it one.
  claim if succeeds and cues.has(:risk) and not cues.any(cue => cue is :odds | :against | :on) {
    result is not :silent | :odds | :says(:odds_against | :odds_on)
  }

  // With no words around it, only "in" says anything.
  claim if cues.is_empty() {
    succeeds and result == if joiner == :out_of { :says(:part_to_whole) } else { :silent }
  }

  if compares_groups(cues) { fail :wrong_kind }

  // "10-20 of the total" is a range.
  if cues.has(:of_the_whole) and joiner is :to | :dash { fail :wrong_kind }

  // "1:10 for dilution" is no bet.
  if may_count_the_whole(cues) and cues.any(cue => cue is :against | :in_favor | :on) {
    fail :contradictory
  }

  var stated = List<Meaning>()
  for cue in cues {
    if stated_by(cue) is some(meaning) { stated.push_unique(meaning) }
  }

  if joiner == :out_of and not cues.has(:scale) { stated.push_unique(:part_to_whole) }

  // A mix lists its ingredients, unless it's "mixed 1 in 5" or a dilution.
  if cues.any(cue => cue is :mix | :split)
      and not may_count_the_whole(cues)
      and not stated.has(:part_to_whole) {
    stated.push_unique(:part_to_part)
  }

  match stated {
    [] => hinted_wording(numbers, joiner, cues)
    [meaning] => :says(meaning)
    else => fail :contradictory
  }
}

// Reads the words that end a text, and returns all the cues that bear on its numbers. Any split is
// of a whole, so "a 1:4 split of the total" says no more than "a 1:4 split".
pub fn read_ending(
  edit tokens: Tokens,
  opening: [Cue],
  numbers: [Fraction],
  joiner: Joiner?,
) -> List<Cue> fails Refusal {
  claim tokens.all == old tokens.all
  claim if succeeds and are_used_both_ways(opening) {
    are_used_both_ways(result) or has_telling_words(tokens.all)
  }

  var cues = opening + read_closing(edit tokens)
  tokens.finish()
  if cues.has(:of_the_whole) and is_clearly_a_split(numbers, joiner, cues) {
    cues.retain(cue => cue != :of_the_whole)
  }

  cues
}

// True of "a 1:4 split" and "a 60/40 split", and false of "a 1/3 split", which may be a fraction.
pub fn is_clearly_a_split(numbers: [Fraction], joiner: Joiner?, cues: [Cue]) -> Bool {
  cues.has(:split) and (joiner == :colon or joiner == :slash and total_a_hundred(numbers))
}

// A "1 to 10 dilution" is a tenth in a laboratory, and an eleventh in a garden. The "10 parts
// finished drink" of a mix may be taken both ways too.
fn may_count_the_whole(cues: [Cue]) -> Bool { cues.has(:dilution) or cues.has(:hint_of_the_whole) }

// An odds ratio or a risk ratio compares two groups, and is no share of anything.
fn compares_groups(cues: [Cue]) -> Bool {
  cues.has(:ratio) and cues.any(cue => cue is :odds | :chance | :risk)
}

table stated_by(cue: Cue) -> Meaning? {
  :part_to_part                      => :part_to_part
  :part_to_whole                     => :part_to_whole
  :of_the_whole                      => :part_to_whole
  :against                           => :odds_against
  :in_favor                          => :odds_in_favor
  :on                                => :odds_on
  :scale                             => :scale
  :mix or :split                     => none
  :dilution or :odds or :chance or :risk or :ratio or :neutral => none
  :risk_or_mix or :hint_of_the_whole => none
}

// Weighs the hints in a text that doesn't state its meaning.
fn hinted_wording(numbers: [Fraction], joiner: Joiner, cues: [Cue]) -> Wording {
  if cues.has(:odds) { return :odds }
  if may_count_the_whole(cues) { return :doubtful }
  if not cues.has(:chance) and not cues.has(:risk) { return :silent }

  // A "million to one chance" and a "50/50 chance" are odds. A "1/4 chance" and a "1:4 risk"
  // aren't, and a bookmaker's reading would turn them into 80%.
  is_fifty_fifty = joiner == :slash and numbers == [Fraction(50), Fraction(50)]
  if joiner is :to | :dash or is_fifty_fifty {
    return if cues.has(:risk) { :risk } else { :odds }
  }

  if joiner == :slash and not looks_like_split(numbers) { :says(:part_to_whole) } else { :doubtful }
}

// "2/3 in favor" and "a 1/2 split" may be fractions, whatever those words would say of a colon.
pub fn could_divide(numbers: [Fraction], joiner: Joiner, cues: [Cue]) -> Bool {
  [top, bottom] = numbers else return false
  joiner == :slash
    and top.compare(bottom) < 0
    and not looks_like_split(numbers)
    and cues.any(cue => cue is :mix | :split | :against | :in_favor)
    and not cues.any(cue => cue is :odds | :ratio | :part_to_part | :part_to_whole | :of_the_whole)
}

// Says whether a word speaks of a risk, a bet, a mix or a part of a whole, and so not of a scale.
pub fn speaks_of_risk_or_mix(cues: [Cue]) -> Bool {
  cues.any(cue => cue is not :scale | :ratio | :neutral)
}

// Refuses a lone number whose wording says that it isn't a part of the whole. "20% against" may be
// a chance of 80%, and "25% part to part" a share of 20%.
pub fn check_lone_number(cues: [Cue], has_unit: Bool) fails Refusal {
  if compares_groups(cues) { fail :wrong_kind }
  if cues.any(cue => cue is :against | :on | :part_to_part) { fail :contradictory }
  if not has_unit and cues.any(cue => cue is :odds | :ratio | :in_favor) { fail :missing_unit }
}
