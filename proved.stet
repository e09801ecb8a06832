// What must never happen, in any field. These start from what the parser found in a text, and
// README.md says where each stops. This file has no `pub module` line, so the package's users can't
// import it.

import ./fields/chances { Direction }
import ./fields/choices { Comparison }
import ./fields/percentages
import ./fields/ratios
import ./fields/shares
import ./fields/splits { has_clear_units, has_rest_at, usual_unit, worth_of }
import ./proportions { read_percentage, read_ratio, read_share, read_split }
import ./syntax/bases { tokens_with_basis }
import ./syntax/cues { Cue, has_telling_words }
import ./syntax/listings { Listing }
import ./syntax/phrases { Terms }
import ./syntax/tokens { Tokens }
import ./syntax/wording { wording_of }
import ./values/split { none_negative, total }

// The other fields say what a colon compares by their kind, or make their caller say it.
pub proof fn a_bare_colon_is_never_a_share(terms: Terms) {
  require terms.is_bare_colon()

  claim not (shares.interpret(:terms(terms), none) returns _)
  claim not (percentages.interpret(:terms(terms), none) returns _)
}

// This goes by the words of the text, and not by what the parser took them to say.
pub proof fn only_the_listed_words_settle_a_colon(text: Str) {
  claim if phrases.parse(text) returns :terms(terms) and terms.is_colon_form() {
    if read_share(text) returns _ or read_percentage(text) returns _ {
      has_telling_words(Tokens(text).all)
    }
  }

  if phrases.parse(text) returns :terms(terms) and terms.is_bare_colon() {
    a_bare_colon_is_never_a_share(terms)
  }
}

pub proof fn a_scale_is_never_a_share(terms: Terms, compares: Comparison?, direction: Direction?) {
  require terms.wording == :says(:scale)

  claim not (shares.interpret(:terms(terms), compares) returns _)
  claim not (percentages.interpret(:terms(terms), compares) returns _)
  claim not (chances.interpret(:terms(terms), direction) returns _)
  claim if compares is some(stated) { not (ratios.interpret(:terms(terms), stated) returns _) }
}

pub proof fn the_way_odds_run_is_never_guessed(terms: Terms) {
  require terms.wording is not :says(_), terms.is_pair(), terms.first() != terms.second()

  claim not (chances.interpret(:terms(terms), none) returns _)
}

// Unless it's worded as a bet, a risk's first number counts the times that it happens.
pub proof fn a_risk_is_never_turned_around(terms: Terms, cues: [Cue], direction: Direction?) {
  require terms.is_pair(), cues.has(:risk), not cues.any(cue => cue is :odds | :against | :on)

  claim if wording_of(terms.numbers, terms.joiner, cues) returns found and found == terms.wording {
    if chances.interpret(:terms(terms), direction) returns reading {
      reading.value.chance.fraction.equals(terms.first(), terms.first() + terms.second())
        or reading.value.chance.fraction.equals(terms.first(), terms.second())
    }
  }
}

pub proof fn a_split_keeps_its_parts_or_is_overfull(text: Str) {
  claim if parts_in(text) returns listing and listing.remainder_at is some(at) {
    written = worth_of(listing, usual_unit(listing))
    if read_split(text) returns reading { has_rest_at(reading.value, at, written) }
  }

  claim if parts_in(text) returns listing and listing.remainder_at is not none {
    written = worth_of(listing, usual_unit(listing))
    if has_clear_units(listing) and none_negative(written) {
      is_overfull = total(written).top > total(written).bottom
      (if read_split(text) returns _ { not is_overfull })
        and if read_split(text) fails refusal { is_overfull and refusal is :overfull(_) }
    }
  }
}

// Looking for names changes nothing for a text that can be read without them.
pub proof fn a_text_with_no_names_keeps_its_value(text: Str, compares: Comparison) {
  claim if parts_in(text) returns listing and splits.interpret(listing) returns plain {
    (if read_split(text) returns reading { reading.value == plain.value })
      and not (read_split(text) fails _)
  }

  claim if tokens_with_basis(text) returns tokens
      and phrases.parse_tokens(tokens) returns phrase
      and ratios.interpret(phrase, compares) returns plain {
    (if read_ratio(text, compares) returns reading { reading.value == plain.value })
      and not (read_ratio(text, compares) fails _)
  }
}

// Slashes separate the parts where they can.
fn parts_in(text: Str) -> Listing {
  listings.parse(text, :separates) catch _ { listings.parse(text, :divides) }
}
