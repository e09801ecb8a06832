// Parses a split where each part has its own name, before its amount or after it, as in "Ann 60%,
// 30% to Bob, rest to Cy".

import ../refusal { Refusal }
import ./cues { Cue, ends_heading, is_at_closing, read_opening }
import ./listings { Listing, accept_separator, is_at_remainder }
import ./named_listings { NamedListing }
import ./names { Name, Names, check_for_split, is_at_word, read_name_until }
import ./number_words as words
import ./numbers { is_numeral }
import ./tokens { Tokens }

// As much of a text as could be read as named parts. A name only counts if an amount goes with it.
data Parts { listing: Listing, names: List<Name>, stop: Stop }

// Where the reading stopped.
type Stop =
  | after_a_part
  | at_bad_amount(Refusal)  // As in "Ann 12,5%".
  | at_no_amount(Refusal)   // As in "Ann 60%, Bob".

// Returns none unless the text is clearly meant to have this layout.
pub fn accept(tokens: Tokens) -> NamedListing? fails Refusal {
  var ahead = copy tokens
  if accept_heading(edit ahead) is some(heading) and accept_parts(ahead, heading) is some(named) {
    return named
  }

  // What looked like a heading may be the first name, as "mix" is in "Mix 60%, Bob 40%".
  accept_parts(tokens, heading: [])
}

// Reads the start of "Split Ann 60%" or "a blend of 60% oil", but not that of "Mixed nuts 60%".
fn accept_heading(edit tokens: Tokens) -> List<Cue>? {
  cues = read_opening(edit tokens)
  if cues.is_empty() { return none }
  starts_name =
    is_at_word(edit tokens) and not is_at_amount(edit tokens) and not ends_heading(tokens)
  if starts_name { none } else { some(cues) }
}

fn accept_parts(take tokens: Tokens, heading: [Cue]) -> NamedListing? fails Refusal {
  parts = read_parts(edit tokens)
  if not parts.are_clearly_named(edit tokens) { return none }
  if parts.stop is :at_bad_amount(refusal) | :at_no_amount(refusal) { fail refusal }
  parts.listing.finish(edit tokens, :divides, heading)
  NamedListing(take parts.listing, Names(take parts.names, tokens))
}

// Two names show that the parts are meant to have names. One may be a stray word, as in "around
// 60%, rest", or start a closing list, as in "60/40 Ann/Bob", so it takes more to show that.
fn Parts.are_clearly_named(self, edit tokens: Tokens) -> Bool {
  if @names.size != 1 { return @names.size > 1 }
  match @stop {
    :after_a_part => is_one_part(@listing, tokens) and is_at_closing(edit tokens)
    :at_bad_amount(_) => true
    :at_no_amount(_) => false
  }
}

// The slash of "around 60/40" separates two parts.
fn is_one_part(listing: Listing, tokens: Tokens) -> Bool {
  is_fraction = listing.stated is [part] and part.unit == :wholes
  listing.size() == 1 and not (is_fraction and tokens.all.any(token => token.text == "/"))
}

fn read_parts(edit tokens: Tokens) -> Parts fails Refusal {
  var listing = Listing(), names = List<Name>()
  for _ in 0..tokens.all.size {
    var name = accept_name_before(edit tokens)
    has_amount = is_at_amount(edit tokens)
    is_bare = listing.read_part(edit tokens, :divides) catch refusal {
      if not has_amount {
        return Parts { listing, names, stop: :at_no_amount(refusal) }
      }

      if name is some(found) { names.push(found) }
      return Parts { listing, names, stop: :at_bad_amount(refusal) }
    }

    if name is none and not (names.is_empty() and is_at_link_to_remainder(edit tokens)) {
      name = accept_name_after(edit tokens, is_bare)
    }

    if name is some(found) { names.push(found) }

    // If the first part has no name, later words aren't taken for names.
    if names.is_empty() or is_at_closing(edit tokens) { break }
    if not tokens.accept_if((edit ahead) => accept_separator(edit ahead) == :comma) { break }
  }

  Parts { listing, names, stop: :after_a_part }
}

// The first part of "60 to the rest Ann/Bob" isn't called "the rest".
fn is_at_link_to_remainder(edit tokens: Tokens) -> Bool {
  tokens.sees((edit ahead) => ahead.accept("to") and is_at_remainder(ahead))
}

fn is_at_amount(edit tokens: Tokens) -> Bool {
  sign = if tokens.peek() is "-" | "+" { 1 } else { 0 }
  is_numeral(tokens.peek(sign)) or is_at_remainder(tokens) or words.is_next(edit tokens)
}

fn accept_name_before(edit tokens: Tokens) -> Name? fails Refusal {
  start = tokens.position
  name = accept_name(edit tokens, is_at_amount) else {
    // A lone "of" is no name.
    if tokens.since(start) is [first, ..] { fail first.unexpected() }
    return none
  }

  _ = tokens.accept(":")
  name
}

fn accept_name_after(edit tokens: Tokens, is_bare: Bool) -> Name? fails Refusal {
  has_to = not is_at_word(edit tokens) and tokens.accept("to")
  name = try accept_name(edit tokens, (edit _) => false)

  // The 20 of "20 kg cement" isn't in percent.
  if is_bare and not has_to { fail :missing_unit }
  name
}

fn accept_name(edit tokens: Tokens, is_at_end: fn(edit Tokens) -> Bool) -> Name? fails Refusal {
  start = tokens.position
  name = read_name_until(edit tokens, is_at_end)
  if name.text.is_empty() { return none }
  check_for_split([name], tokens.since(start))
  name
}
