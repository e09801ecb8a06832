// The words around a proportion that hint at its meaning, as in "mix 1:4" and "1:4 (part to
// whole)".

import ./number_words as words
import ./tokens { Token, Tokens, has_words }

pub type Cue =
  | part_to_part
  | part_to_whole
  | of_the_whole
  | mix
  | split
  | dilution
  | odds
  | against
  | in_favor
  | on
  | chance
  | risk
  | scale
  | ratio
  | neutral
  | risk_or_mix        // It says no more than that, as the words inside "1 chance in 4" do.
  | hint_of_the_whole  // A mix's last name has it, as "finished drink" does.

// A spelling comes before any that it starts with.
const spellings: List<(Text, Cue)> = [
  ("part to part", :part_to_part),
  ("part : part", :part_to_part),
  ("part to whole", :part_to_whole),
  ("part : whole", :part_to_whole),
  ("part to total", :part_to_whole),
  ("of the whole", :of_the_whole),
  ("of the total", :of_the_whole),
  ("mix", :mix),
  ("mixed", :mix),
  ("mixing", :mix),
  ("mixture", :mix),
  ("blend", :mix),
  ("split", :split),
  ("dilution", :dilution),
  ("dilute", :dilution),
  ("diluted", :dilution),
  ("odds", :odds),
  ("against", :against),
  ("in favor", :in_favor),
  ("in favour", :in_favor),
  ("for", :in_favor),
  ("on", :on),
  ("chance", :chance),
  ("risk", :risk),
  ("probability", :risk),
  ("scale", :scale),
  ("map scale", :scale),
  ("aspect", :scale),
  ("ratio", :ratio),
  ("share", :neutral),
  ("proportion", :neutral),
  ("by volume", :neutral),
  ("by weight", :neutral),
  ("v/v", :neutral),  // Only a ratio or a split has these two tokens. See bases.stet.
  ("w/w", :neutral),
]

pub fn is_word_for_risk(word: Str) -> Bool {
  spellings.any(((spelling, cue)) => cue == :risk and spelling == word)
}

// The only words that may say what a colon compares, as NOTES.md lists them. This is kept apart
// from `spellings`, so that a slip there breaks a proof.
const telling_words: List<Text> = [
  "part", "parts", "part to part", "part : part", "part to whole", "part : whole", "part to total",
  "of the whole", "of the total", "mix", "mixed", "mixing", "mixture", "blend", "split", "odds",
  "against", "in favor", "in favour", "for", "on", "scale", "map scale", "aspect",
]

pub spec fn has_telling_words(tokens: [Token]) -> Bool {
  opaque
  any spelling in telling_words { has_words(tokens, spelling) }
}

// Says that each of the cues is used of both part-to-part and part-to-whole terms.
pub spec fn are_used_both_ways(cues: [Cue]) -> Bool {
  every cue in cues {
    cue is :dilution | :chance | :risk | :ratio | :neutral | :risk_or_mix | :hint_of_the_whole
  }
}

// Reads the start of "a 1 in 5 chance" or "the ratio is 3:2".
pub fn read_opening(edit tokens: Tokens) -> List<Cue> {
  claim tokens.all == old tokens.all
  claim are_used_both_ways(result) or has_telling_words(tokens.all)

  skip_article(edit tokens)
  cues = read_cues(edit tokens, are_leading: true)
  if not cues.is_empty() { _ = tokens.accept_any(["of", "at", "is", "are", ":", "="]) }
  cues
}

// Reads the end of "1:4 mix", "1:4, part to part" or "1:4 (by volume)".
pub fn read_closing(edit tokens: Tokens) -> List<Cue> {
  claim tokens.all == old tokens.all
  claim are_used_both_ways(result) or has_telling_words(tokens.all)

  cues = read_cues(edit tokens)
  aside = tokens.attempt((edit ahead) => {
    in_brackets = ahead.accept("(")
    if not in_brackets and not ahead.accept(",") { return none }
    inner = read_cues(edit ahead)
    if inner.is_empty() or in_brackets and not ahead.accept(")") { none } else { some(inner) }
  })

  if aside is some(more) { cues + more } else { cues }
}

// Says whether nothing is left but such words, if any.
pub fn is_at_closing(edit tokens: Tokens) -> Bool {
  tokens.sees((edit ahead) => {
    _ = read_closing(edit ahead)
    ahead.is_done()
  })
}

// Says whether the cues that were just read describe the proportion, though a name comes next. Most
// would belong to that name, as in "mixed nuts" and "share capital".
pub fn ends_heading(tokens: Tokens) -> Bool {
  tokens.previous() is "split" | "mix" | "ratio" | "volume" | "weight"
    or tokens.previous() is "of" | "at" | "is" | "are" | ":" | "="
}

// Skips an article, unless it's part of a number, as in "a third" and "a million".
pub fn skip_article(edit tokens: Tokens) {
  var ahead = copy tokens
  number = words.accept_fraction_words(edit ahead) else words.accept_whole_words(edit ahead)
  if number is none { _ = tokens.accept_any(["a", "an", "the"]) }
}

fn read_cues(edit tokens: Tokens, are_leading: Bool = false) -> List<Cue> {
  claim tokens.all == old tokens.all
  claim are_used_both_ways(result) or has_telling_words(tokens.all)

  var cues = List<Cue>()
  for _ in 0..tokens.all.size {
    if are_leading and is_at_preposition(tokens) { break }
    (spelling, cue) = spellings.first_where(((each, _)) => tokens.is_at(each)) else break
    _ = tokens.accept(spelling)
    cues.push_unique(cue)
  }

  cues
}

// Before the numbers, "for" and "on" only give a direction in "odds on 2:1" or a label, "for: 2:1".
// In "risk for 1:4" they say nothing of the colon.
fn is_at_preposition(tokens: Tokens) -> Bool {
  is_label = tokens.previous() == "" and tokens.peek(1) is ":" | "="
  tokens.peek() is "for" | "on" and tokens.previous() != "odds" and not is_label
}
