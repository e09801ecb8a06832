// Parses a split whose parts have names. The amounts are left to listings.stet, which never reads a
// name. There are two layouts, and the first that a text clearly has is the one that takes it:
//
// 1. Each part has its own name: "Ann 60%, Bob 30%, rest to Cy". That's left to named_parts.stet.
// 2. A list of names closes the text: "60/30/rest stocks/bonds/cash".

import ../refusal { Refusal }
import ./bases { tokens_with_basis }
import ./cues { Cue, read_opening }
import ./listings { Listing, is_word_for_remainder, read_parts }
import ./name_lists { accept_name_list }
import ./named_parts
import ./names { Names, check_for_split, is_letters }
import ./number_words as words
import ./numbers { Slash, ends_in_figure }
import ./tokens { Tokens }

// `names` leaves out a part that has none.
pub type NamedListing { pub readonly listing: Listing, pub readonly names: List<Text> }

pub fn NamedListing.new(take listing: Listing, names: Names) -> NamedListing {
  NamedListing { listing, names: names.texts() }
}

// Returns none unless the text is clearly meant to name its parts. "Around 60%, rest" isn't, and is
// better refused for its "around" than for a missing name.
pub fn parse(text: Str) -> NamedListing? fails Refusal {
  tokens = tokens_with_basis(text)
  ampersand = ampersand_in_word(tokens) else {
    return named_parts.accept(tokens) else accept_closing_names(Front(tokens))
  }

  // Only the second layout allows that "&", as in "half&half milk and cream". A name that's cut at
  // its "&" may make the first look like anything, so it's refused unless a list could follow.
  front = Front(tokens)
  if not front.may_lead_to_list() or named_parts.accept(tokens) is not none { fail ampersand }
  accept_closing_names(front)
}

// Returns the refusal for the first "&" that touches a letter on both sides, as in "S&P".
fn ampersand_in_word(tokens: Tokens) -> Refusal? {
  for at in 2..tokens.all.size {
    [before, sign, after] = tokens.all[at - 2..=at] else panic("that's three tokens")
    if sign.text != "&" or sign.follows_space or after.follows_space { continue }
    if is_letters(before.text) and is_letters(after.text) { return sign.unexpected() }
  }

  none
}

// The start of a text, read as the amounts that come before a closing list.
data Front {
  opening: List<Cue>,
  slash: Slash,
  listing: Listing?,  // None if they couldn't be read.
  tokens: Tokens,     // These stand where the reading stopped.
}

// Slashes separate where they can, but not if that leaves the end of "1/2 a percent" for a name.
fn Front.new(take tokens: Tokens) -> Front {
  opening = read_opening(edit tokens)
  separated = read_front(tokens, opening, :separates)
  divided = read_front(tokens, opening, :divides)
  gets_further = divided.tokens.position > separated.tokens.position
  if separated.listing is none or gets_further { divided } else { separated }
}

fn read_front(take tokens: Tokens, take opening: List<Cue>, slash: Slash) -> Front {
  listing = some(read_parts(edit tokens, slash, are_names_next: true)) catch _ { none }
  Front { opening, slash, listing, tokens }
}

// False of "60% S&P, 40% bonds", which has an amount further on, and of "100% S&P", since a list
// has two names or more.
fn Front.may_lead_to_list(self) -> Bool {
  @listing?.size() != 1 and not @tokens.unread().any(token => is_only_in_amounts(token.text))
}

fn is_only_in_amounts(token: Str) -> Bool {
  ends_in_figure(token) or words.is_number_word(token) or is_word_for_remainder(token)
}

fn accept_closing_names(take front: Front) -> NamedListing? fails Refusal {
  listing = try take front.listing
  var tokens = take front.tokens
  start = tokens.position
  list = try accept_name_list(edit tokens, listing.size())
  check_for_split(list.names.all, tokens.since(start))
  listing.finish(edit tokens, front.slash, front.opening + list.cues)
  NamedListing(listing, list.names)
}
