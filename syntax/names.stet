// Reads the name of a part, such as "sharp sand" or "Mary-Jane O'Brien", and has the rules for what
// a name may be.

import unicode
import ../refusal { Refusal }
import ./listings { is_word_for_remainder }
import ./number_words as words
import ./numbers { ends_in_figure }
import ./tokens { Token, Tokens }

pub data Name {
  text: Text,  // In lower case, and without an opening "of" or "of the".
  start: Int,  // The position of that text's first token.
  is_of_the_whole: Bool,
}

// The names of a text that's known to have names. Until that's known, words that break a rule for
// names may be something else, as the heading of "60/40split Ann/Bob" is.
pub type Names { pub readonly all: List<Name> }

pub fn Names.new(take all: List<Name>, tokens: Tokens) -> Names fails Refusal {
  for name in all {
    first = tokens.all.get(name.start) else panic("a name has a token")
    previous = tokens.all.get(name.start - 1) else continue
    if is_end_of_number(first, previous.text) { fail first.unexpected() }
  }

  Names { all }
}

pub fn Names.texts(self) -> List<Text> { @all.map(name => name.text) }

// Says whether a word goes on with the number before it, as in "10k", "1/3rd" and "3 hundred".
fn is_end_of_number(word: Token, previous: Str) -> Bool {
  if word.text == "hundred" {
    ends_in_figure(previous) or words.ends_number(previous)
  } else {
    not word.follows_space and ends_in_figure(previous)
  }
}

// In a split, a name mustn't change what its amount means. The names were read from `written`.
pub fn check_for_split(names: [Name], written: [Token]) fails Refusal {
  if written.first_where(token => changes_an_amount(token.text)) is some(token) {
    fail token.unexpected()
  }

  if names.any(name => name.is_of_the_whole) { fail :wrong_kind }
}

// As in "half of the rest", "total 50%", "30% each" and "under 60%".
fn changes_an_amount(word: Str) -> Bool {
  is_word_for_remainder(word) or word is "total" | "each" | "than" | "under" | "over"
}

// The name is empty if there's none.
pub fn read_name(edit tokens: Tokens) -> Name fails Refusal {
  read_name_until(edit tokens, (edit _) => false)
}

pub fn read_name_until(edit tokens: Tokens, is_at_end: fn(edit Tokens) -> Bool) -> Name
    fails Refusal {
  start = tokens.position
  var written = List<Text>()
  for _ in 0..tokens.all.size {
    if is_at_end(edit tokens) { break }
    word = accept_word(edit tokens) else break
    written.push(word)
  }

  skipped = match written {
    ["of", "the", ..] => 2
    ["of", ..] => 1
    else => 0
  }

  Name {
    text: unicode.lower(written[skipped..].join(" ")),
    start: start + skipped,
    is_of_the_whole: written is ["of", "the", "whole", ..],
  }
}

// Returns a name's words, of which "total-volume" has two.
pub fn words_in(name: Str) -> List<Str> { name.split_in(word_breaks).list() }

const word_breaks = ascii_set(" -'")

// Reads "sand", "o'brien" or "part-time".
fn accept_word(edit tokens: Tokens) -> Text? fails Refusal {
  if not is_at_word(edit tokens) { return none }

  var word = ""
  for _ in 0..tokens.all.size {
    if is_hedge(tokens.peek()) { fail tokens.unexpected() }
    word.add(tokens.peek())
    tokens.skip()
    mark = accept_mark(edit tokens) else break
    word.add(mark)
  }

  word
}

pub fn is_at_word(edit tokens: Tokens) -> Bool {
  if not can_be_in_name(tokens.peek()) { return false }
  not is_reserved(tokens.peek()) or tokens.sees((edit ahead) => {
    ahead.skip()
    accept_mark(edit ahead) is not none
  })
}

// Reads a hyphen or an apostrophe that the word goes on after. Before a number, as in "1 part
// oil-four parts water", a hyphen separates two parts.
fn accept_mark(edit tokens: Tokens) -> Text? {
  tokens.attempt((edit ahead) => {
    mark: Text = match ahead.peek() {
      "-" | "'" | "’" if ahead.is_tight() => {
        ahead.skip()
        if ahead.previous() == "-" { "-" } else { "'" }
      }
      else => try accept_hyphenated_link(edit ahead)
    }

    if can_be_in_name(ahead.peek()) and not words.is_next(edit ahead) { some(mark) } else { none }
  })
}

// Reads the middle of "mother-in-law", whose hyphens aren't tokens. It leaves "part-to-whole",
// "in-favor" and "in-every", which say what the numbers mean.
fn accept_hyphenated_link(edit tokens: Tokens) -> Text? {
  if not tokens.follows_hyphen() or is_reserved(tokens.previous()) { return none }
  link = try ["in", "to", "out of"].first_where(each => tokens.is_at(each))
  _ = tokens.accept(link)
  if not tokens.follows_hyphen() or tokens.peek() is "every" | "favor" | "favour" { return none }
  "-{link.replace(" ", "-")}-"
}

fn can_be_in_name(token: Str) -> Bool { is_letters(token) and not words.is_number_word(token) }

pub fn is_letters(token: Str) -> Bool {
  not token.is_empty() and token.char_list().all(unicode.is_letter)
}

// These join the parts or qualify the amounts, so a name mustn't swallow one that stands alone.
pub fn is_reserved(word: Str) -> Bool {
  "to in out per for with and plus or not by at on against part parts".words().has(word)
}

// These make an amount a limit or an estimate, as in "4 parts water max".
fn is_hedge(word: Str) -> Bool {
  "max maximum min minimum about approx approximately roughly".words().has(word)
}
