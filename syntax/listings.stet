// Parses the list of parts in a split, such as "60/30/rest" or "a half, a third and the rest".

import ../refusal { Refusal }
import ./bases { tokens_with_basis }
import ./cues { Cue, read_opening }
import ./names { is_at_word }
import ./numbers { Slash }
import ./quantities { Quantity, read_quantity }
import ./tokens { Tokens }
import ./unclear_numbers { refuse_dotted_thousands, refuse_unusual_lone_fraction }
import ./wording { Joiner, read_ending }

pub data Listing {
  stated: List<Quantity>,
  remainder_at: Size?,    // How many stated parts come before the remainder.
  separator: Separator?,  // None if there's only one part before any closing "and the rest".
} where (remainder_at else 0) <= stated.size

// What stands between the parts, and the joiner that it is between terms.
pub table Separator | joiner: Joiner? {
  comma             | none
  tight_slash       | :slash
  spaced_slash      | :slash
  dash              | :dash
  colon             | :colon
  to                | :to
}

pub fn Listing.new() -> Listing { Listing { stated: [], remainder_at: none, separator: none } }

pub fn Listing.is_ratio(self) -> Bool { @separator is some(:colon | :to) }

// Returns the number of parts, counting the remainder.
pub fn Listing.size(self) -> Int {
  @stated.size + if @remainder_at is none { 0 } else { 1 }
}

pub fn parse(text: Str, slash: Slash) -> Listing fails Refusal {
  var tokens = tokens_with_basis(text)
  opening = read_opening(edit tokens)
  listing = read_parts(edit tokens, slash)
  listing.finish(edit tokens, slash, opening)
  listing
}

pub fn read_parts(edit tokens: Tokens, slash: Slash, are_names_next: Bool = false) -> Listing
    fails Refusal {
  var listing = Listing()
  for _ in 0..tokens.all.size {
    _ = listing.read_part(edit tokens, slash)

    // A list may end with "and the rest", unless the two numbers before that may be one part, as in
    // "1/3", "1:4" and "10-20%".
    may_be_one_part = listing.stated.size == 2
      and (slash == :separates or listing.separator is some(:colon | :to | :dash))
    if not may_be_one_part and accept_closing_remainder(edit tokens, are_names_next) {
      listing.add_remainder()
      break
    }

    before_separator = tokens.unexpected()
    next = accept_separator(edit tokens) else break
    listing.separator =
      common_separator(listing.separator else next, next) else fail before_separator
  }

  listing
}

// A list keeps to one separator, or the dash of "10-20%, 30%" would hide a range. But "2:1 to 1" is
// read as "2 to 1 to 1".
fn common_separator(earlier: Separator, next: Separator) -> Separator? {
  if earlier == next { return next }
  if earlier is :colon | :to and next is :colon | :to { :to } else { none }
}

// Reads an amount or the remainder, and says whether it was a bare number.
pub fn Listing.read_part(edit self, edit tokens: Tokens, slash: Slash) -> Bool fails Refusal {
  if tokens.accept_any(remainder_words) {
    @add_remainder()
    return false
  }

  part = read_quantity(edit tokens, slash)
  @stated.push(part)
  part.unit is none
}

// Reads whatever follows the parts, and refuses a text that isn't clearly a split.
pub fn Listing.finish(self, edit tokens: Tokens, slash: Slash, opening: [Cue]) fails Refusal {
  cues = read_ending(edit tokens, opening, @stated.map(part => part.number), @separator?.joiner)
  if slash == :divides { refuse_unusual_lone_fraction(tokens) }
  if not cues.all(can_describe_a_split) { fail :wrong_kind }
  refuse_dotted_thousands(tokens, in_ratio: @is_ratio())
}

fn can_describe_a_split(cue: Cue) -> Bool {
  cue is :mix | :split | :part_to_part | :ratio | :neutral
}

const remainder_words = ["the rest", "rest", "the remainder", "remainder", "the balance", "balance"]

pub fn is_word_for_remainder(word: Str) -> Bool { remainder_words.has(word) }

pub fn is_at_remainder(tokens: Tokens) -> Bool { remainder_words.any(words => tokens.is_at(words)) }

fn Listing.add_remainder(edit self) fails Refusal {
  if @remainder_at is not none { fail :several_remainders }
  @remainder_at = @stated.size
}

fn accept_closing_remainder(edit tokens: Tokens, are_names_next: Bool) -> Bool {
  tokens.accept_if((edit ahead) => {
    accept_separator(edit ahead) == :comma
      and ahead.accept_any(remainder_words)
      and if are_names_next { is_at_word(edit ahead) } else { ahead.is_done() }
  })
}

pub fn accept_separator(edit tokens: Tokens) -> Separator? {
  is_tight = tokens.is_tight()
  if tokens.accept("/") {
    return if is_tight { :tight_slash } else { :spaced_slash }
  }

  if tokens.accept("-") { return :dash }
  if tokens.accept(":") { return :colon }
  if tokens.accept("to") { return :to }
  if tokens.accept_any([", and", ",", "and", "&", ";", "+", "plus"]) { return :comma }
  none
}
