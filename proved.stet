// What must never happen, in any field. These start from what the parser found in a text, and the
// parser is only tested. This file has no `pub module` line, so the package's users can't import
// it.

import ./fields/chances { Direction }
import ./fields/percentages
import ./fields/ratios
import ./fields/shares { Comparison }
import ./syntax/phrases { Terms }

// The other fields say what a colon compares by their kind, or make their caller say it.
pub proof fn a_bare_colon_is_never_a_share(terms: Terms) {
  require terms.is_bare_colon()

  claim not (shares.interpret(:terms(terms), none) returns _)
  claim not (percentages.interpret(:terms(terms), none) returns _)
}

pub proof fn a_scale_is_never_a_share(terms: Terms, compares: Comparison?, direction: Direction?) {
  require terms.wording == :says(:scale)

  claim not (shares.interpret(:terms(terms), compares) returns _)
  claim not (percentages.interpret(:terms(terms), compares) returns _)
  claim not (chances.interpret(:terms(terms), direction) returns _)
  claim if compares is some(stated) { not (ratios.interpret(:terms(terms), stated) returns _) }
}

pub proof fn the_way_odds_run_is_never_guessed(terms: Terms) {
  require terms.wording is not :says(_), terms.is_pair(), terms.first() != terms.second()

  claim not (chances.interpret(:terms(terms), none) returns _)
}
