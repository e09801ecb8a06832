// Reads the names that close "60/30/rest stocks/bonds/cash" and "2:1 resin to hardener".

import ../refusal { Refusal }
import ./cues { Cue, ends_heading, is_at_closing, read_closing }
import ./listings { is_word_for_remainder }
import ./names { Name, Names, is_at_word, is_reserved, read_name, words_in }
import ./tokens { Tokens }

pub data NameList {
  cues: List<Cue>,  // These stand before the names, as in "a 2:1 mix of resin and hardener".
  names: Names,
  has_remainder: Bool,  // True of "oil and the rest vinegar", and false of "work to rest".
}

// Reads the names that follow `count` parts. One name is no list, so that "60/40 please" is still
// refused for its "please".
pub fn accept_name_list(edit tokens: Tokens, count: Int) -> NameList? fails Refusal {
  if is_at_closing(edit tokens) { return none }
  cues = accept_heading(edit tokens) else []

  var names = List<Name>(), has_remainder = false
  for _ in 0..tokens.all.size {
    is_listed = tokens.previous() is "," | "and"
    name = read_name(edit tokens)
    if name.text.is_empty() {
      if names.size < 2 { return none }
      fail tokens.unexpected()
    }

    // "1:10 dilution, freshly made" is a ratio and a remark.
    if names.is_empty() and is_kind_of_proportion(name) and tokens.peek() == "," { return none }

    if is_listed and starts_with_remainder(name) { has_remainder = true }
    names.push(name)

    // A comma may also lead to an aside, as in "2:1 resin to hardener, by volume".
    if names.size >= count and is_at_closing(edit tokens) { break }
    if not tokens.accept_any([", and", ",", "and", "to", "/", ":"]) { break }
  }

  if names is [only] { names = try divided_at_to(only) }
  NameList { cues, names: Names(names, tokens), has_remainder }
}

fn is_kind_of_proportion(name: Name) -> Bool {
  name.text is "dilution" | "risk" | "chance" | "scale"
}

fn starts_with_remainder(name: Name) -> Bool {
  words_in(name.text.trim_prefix("the ")).first() is some(word) and is_word_for_remainder(word)
}

fn accept_heading(edit tokens: Tokens) -> List<Cue>? {
  tokens.attempt((edit ahead) => {
    cues = read_closing(edit ahead)
    is_heading = not cues.is_empty() and (ends_heading(ahead) or ahead.peek() == "of")
    if is_heading and is_at_word(edit ahead) { some(cues) } else { none }
  })
}

// "Ready-to-use" is one name, but "resin-to-hardener" on its own is two.
fn divided_at_to(name: Name) -> List<Name>? {
  pieces = name.text.split_text("-to-").list()
  if pieces.size < 2 or pieces.any(piece => piece.words().any(is_reserved)) { return none }
  List.filled_by(pieces.size, at => {
    Name { text: pieces[at], start: name.start, is_of_the_whole: at == 0 and name.is_of_the_whole }
  })
}
