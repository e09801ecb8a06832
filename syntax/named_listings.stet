// Parses a split whose parts have names, such as "Ann 60%, Bob 30%, rest to Cy" or "60/30/rest
// stocks/bonds/cash". The amounts are left to listings.stet, which never reads a name.

import ../refusal { Refusal }
import ./bases { tokens_with_basis }
import ./cues { Cue, ends_heading, is_at_closing, read_opening }
import ./listings { Listing, accept_separator, is_at_remainder, is_word_for_remainder, read_parts }
import ./name_lists { accept_name_list }
import ./names { Name, Names, check_for_split, is_at_word, is_letters, read_name_until }
import ./number_words as words
import ./numbers { Slash, ends_in_figure, is_numeral }
import ./tokens { Tokens }

// `names` leaves out a part that has none.
pub type NamedListing { pub readonly listing: Listing, pub readonly names: List<Text> }

fn NamedListing.new(take listing: Listing, names: Names) -> NamedListing {
  NamedListing { listing, names: names.texts() }
}

// Returns none unless the text is clearly meant to name its parts. "Around 60%, rest" isn't, and is
// better refused for its "around" than for a missing name.
pub fn parse(text: Str) -> NamedListing? fails Refusal {
  tokens = tokens_with_basis(text)

  // This comes first, since a name that's cut at its "&" may make the text look like anything.
  if ampersand_in_word(tokens) is some(refusal) and has_names_among_parts(tokens) { fail refusal }

  // What looks like an opening may be the first name, as in "A 60%, B 40%".
  after_opening(tokens) else accept_named_parts(tokens, []) else accept_closing_names(tokens)
}

// Returns the refusal for the first "&" that touches a letter on both sides, as in "S&P".
fn ampersand_in_word(tokens: Tokens) -> Refusal? {
  for at in 2..tokens.all.size {
    [before, sign, after] = tokens.all[at - 2..=at] else panic("that's three tokens")
    if sign.text != "&" or sign.follows_space or after.follows_space { continue }
    if is_letters(before.text) and is_letters(after.text) { return sign.unexpected() }
  }

  none
}

// Says whether the text is laid out with a name for each part, and not with a closing list, even if
// it can't be read.
fn has_names_among_parts(take tokens: Tokens) -> Bool {
  _ = read_opening(edit tokens)
  slash = slash_before_names(tokens)
  count = read_parts(edit tokens, slash, are_names_next: true).size() catch _ { 0 }
  count == 1 or tokens.unread().any(token => is_only_in_amounts(token.text))
}

fn is_only_in_amounts(token: Str) -> Bool {
  ends_in_figure(token) or words.is_number_word(token) or is_word_for_remainder(token)
}

fn accept_closing_names(take tokens: Tokens) -> NamedListing? fails Refusal {
  opening = read_opening(edit tokens)
  slash = slash_before_names(tokens)
  var listing = read_parts(edit tokens, slash, are_names_next: true) catch _ { return none }
  start = tokens.position
  list = try accept_name_list(edit tokens, listing.size())
  check_for_split(list.names.all, tokens.since(start))
  listing.finish(edit tokens, slash, opening + list.cues)
  NamedListing(listing, list.names)
}

// Slashes separate where they can, but not if that leaves the end of "1/2 a percent" for a name.
fn slash_before_names(tokens: Tokens) -> Slash {
  var separated = copy tokens, divided = copy tokens
  _ = read_parts(edit separated, :separates, are_names_next: true) catch _ { return :divides }

  // All that matters is how far this gets.
  _ = read_parts(edit divided, :divides, are_names_next: true) catch _ {}
  if divided.position > separated.position { :divides } else { :separates }
}

fn after_opening(take tokens: Tokens) -> NamedListing? fails Refusal {
  opening = read_opening(edit tokens)
  if opening.is_empty() { return none }
  if is_at_word(edit tokens) and not is_at_amount(edit tokens) and not ends_heading(tokens) {
    return none
  }

  accept_named_parts(tokens, opening)
}

fn accept_named_parts(take tokens: Tokens, opening: [Cue]) -> NamedListing? fails Refusal {
  var listing = Listing.new(), names = List<Name>()
  for _ in 0..tokens.all.size {
    var name = accept_name_before(edit tokens)
    has_amount = is_at_amount(edit tokens)
    is_bare = listing.read_part(edit tokens, :divides) catch refusal {
      // With fewer than two names, it takes a name and an amount to show that this form was meant.
      if names.size > 1 or has_amount and (name is not none or names.size == 1) { fail refusal }
      return none
    }

    if name is none and not (names.is_empty() and is_at_link_to_remainder(edit tokens)) {
      name = accept_name_after(edit tokens, is_bare)
    }

    if name is some(found) { names.push(found) } else if names.is_empty() { return none }
    if is_at_closing(edit tokens) { break }
    if not tokens.accept_if((edit ahead) => accept_separator(edit ahead) == :comma) { break }
  }

  if names.size == 1 and not (is_one_part(listing, tokens) and is_at_closing(edit tokens)) {
    return none
  }

  listing.finish(edit tokens, :divides, opening)
  named = NamedListing(listing, Names(names, tokens))
  if ampersand_in_word(tokens) is some(refusal) { fail refusal }
  named
}

// The first part of "60 to the rest Ann/Bob" isn't called "the rest".
fn is_at_link_to_remainder(edit tokens: Tokens) -> Bool {
  tokens.sees((edit ahead) => ahead.accept("to") and is_at_remainder(ahead))
}

// The slash of "around 60/40" separates two parts.
fn is_one_part(listing: Listing, tokens: Tokens) -> Bool {
  is_fraction = listing.stated is [part] and part.unit == :wholes
  listing.size() == 1 and not (is_fraction and tokens.all.any(token => token.text == "/"))
}

fn is_at_amount(edit tokens: Tokens) -> Bool {
  sign = if tokens.peek() is "-" | "+" { 1 } else { 0 }
  is_numeral(tokens.peek(sign)) or is_at_remainder(tokens) or words.is_next(edit tokens)
}

fn accept_name_before(edit tokens: Tokens) -> Name? fails Refusal {
  start = tokens.position
  name = accept_name(edit tokens, is_at_amount) else {
    // A lone "of" is no name.
    if tokens.since(start) is [first, ..] { fail first.unexpected() }
    return none
  }

  _ = tokens.accept(":")
  name
}

fn accept_name_after(edit tokens: Tokens, is_bare: Bool) -> Name? fails Refusal {
  has_to = not is_at_word(edit tokens) and tokens.accept("to")
  name = try accept_name(edit tokens, (edit _) => false)

  // The 20 of "20 kg cement" isn't in percent.
  if is_bare and not has_to { fail :missing_unit }
  name
}

fn accept_name(edit tokens: Tokens, is_at_end: fn(edit Tokens) -> Bool) -> Name? fails Refusal {
  start = tokens.position
  name = read_name_until(edit tokens, is_at_end)
  if name.text.is_empty() { return none }
  check_for_split([name], tokens.since(start))
  name
}
