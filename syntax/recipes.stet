// Parses a mixing instruction, such as "1 part cement to 4 parts sand" or "1:4 cement to sand".

import ../refusal { Refusal }
import ../values/fraction { Fraction }
import ./cues { Cue, has_telling_words, read_closing, read_opening }
import ./name_lists { accept_name_list }
import ./names { Name, read_name, words_in }
import ./numbers { Slash, read_number }
import ./phrases { Phrase, Terms, accept_joiner, accept_ratio_terms }
import ./tokens { Tokens }
import ./wording { Joiner, read_ending }

// `name` is none for a bare number, and empty for a plain "4 parts".
data Ingredient { amount: Fraction, name: Text?, is_of_the_whole: Bool = false }

fn Ingredient.new(amount: Fraction, name: Name) -> Ingredient {
  Ingredient { amount, name: name.text, is_of_the_whole: name.is_of_the_whole }
}

type Mix { amounts: List<Fraction>, names: List<Text>, link: Joiner, last: Role }

pub fn is_next(tokens: Tokens) -> Bool {
  claim if result { has_telling_words(tokens.all) }

  var ahead = copy tokens
  _ = read_number(edit ahead) catch _ { return false }
  ahead.is_at("part") or ahead.is_at("parts")
}

pub fn read_to_end(edit tokens: Tokens, opening: [Cue]) -> Phrase fails Refusal {
  var ingredients: List<Ingredient> = [read_ingredient(edit tokens)]
  link = accept_link(edit tokens) else fail tokens.unexpected()
  for _ in 0..tokens.all.size {
    ingredients.push(read_ingredient(edit tokens))
    if link == :out_of or not accept_another(edit tokens, link) { break }
  }

  mix = Mix(ingredients, link)
  cues = read_ending(edit tokens, opening, mix.amounts, link)
  mix.phrase(tokens, cues)
}

// Reads "2:1 resin to hardener" as "2 parts resin to 1 part hardener". Returns none unless the text
// is some terms and a list of names.
pub fn parse_with_closing_names(tokens: Tokens) -> Phrase? fails Refusal {
  accept_closing_names(tokens, :separates) else accept_closing_names(tokens, :divides)
}

fn accept_closing_names(take tokens: Tokens, slash: Slash) -> Phrase? fails Refusal {
  opening = read_opening(edit tokens)
  start = tokens.position
  (amounts, joiner) = try (accept_ratio_terms(edit tokens, slash) catch _ { return none })
  has_slash = tokens.since(start).any(token => token.text == "/")
  list = try accept_name_list(edit tokens, amounts.size)
  names = list.names.all
  if names.size != amounts.size { fail :unmatched_names }

  // "2/3 oil and the rest vinegar" is a split, with two thirds oil.
  if has_slash and list.has_remainder { fail :wrong_kind }

  // The "vol/vol" of "1:10 vol/vol" is a remark, and doesn't say that the terms are two parts.
  if Set.of(list.names.texts()).size != amounts.size { fail :contradictory }

  mix = Mix(List.filled_by(amounts.size, at => Ingredient(amounts[at], names[at])), link: :to)
  cues = read_ending(edit tokens, opening + list.cues, amounts, joiner)
  mix.phrase(tokens, cues)
}

fn Mix.new(ingredients: [Ingredient], link: Joiner) -> Mix fails Refusal {
  // The 2 of "1 part cement to 2 to 3 parts sand" starts a range, and isn't an ingredient.
  has_bare_number = ingredients.any(ingredient => ingredient.name is none)
  if has_bare_number and ingredients.size > 2 and link is :to | :dash { fail :wrong_kind }

  // A total that comes first would be taken for an ingredient.
  if ingredients.find_where(mentions_the_whole) is some(at) and at < ingredients.size - 1 {
    fail :wrong_kind
  }

  Mix {
    amounts: ingredients.map(ingredient => ingredient.amount),
    names: ingredients.map(ingredient => copy (ingredient.name else "")),
    link,
    last: (ingredients.last() else panic("a mix has two parts or more")).role(),
  }
}

// Weighs the name of the last part with the cues that stand around the mix.
fn Mix.phrase(take self, tokens: Tokens, take cues: List<Cue>) -> Phrase fails Refusal {
  (joiner, cue) = said_by(@last, @link)
  if cue is some(said) { cues.push(said) }
  :terms(Terms(tokens, @amounts, joiner, cues, @names))
}

// What a mix's last part is, going by its name.
type Role =
  | bare_number        // "4"
  | plain_parts        // "4 parts"
  | ingredient         // "4 parts water"
  | bulk               // "4 parts solution"
  | hint_of_the_whole  // "4 parts finished drink"
  | whole              // "4 parts total"

fn Ingredient.role(self) -> Role {
  name = @name else return :bare_number
  if names_the_whole(name) { return :whole }
  if mentions_the_whole(self) { return :hint_of_the_whole }
  if ends_in_bulk_noun(name) { return :bulk }
  if name.is_empty() { :plain_parts } else { :ingredient }
}

// Returns the joiner that counts, and the cue that the last part adds. "1 part bleach in 10 parts
// water" and "1 part stock to 10 parts solution" may each be ten parts in all or eleven.
table said_by(last: Role, link: Joiner) -> (Joiner, Cue?) {
  :bare_number                | _       => (link, none)
  :whole                      | _       => (link, :part_to_whole)
  :hint_of_the_whole          | :out_of => (link, :part_to_whole)
  :hint_of_the_whole          | _       => (:overruled, :hint_of_the_whole)
  :bulk                       | _       => (:overruled, none)
  :ingredient                 | :out_of => (:overruled, :risk_or_mix)
  :plain_parts                | :out_of => (link, :risk_or_mix)
  :ingredient or :plain_parts | _       => (link, :part_to_part)
}

// A comma may also lead to an aside, as in "3 parts gravel, by volume".
fn accept_another(edit tokens: Tokens, link: Joiner) -> Bool {
  tokens.accept_if(
    (edit ahead) => read_closing(edit ahead).is_empty() and accept_link(edit ahead) == link
  )
}

fn accept_link(edit tokens: Tokens) -> Joiner? {
  if tokens.accept_any([", and", ",", "and", "with", "plus", "+"]) { return :to }
  accept_joiner(edit tokens)
}

fn read_ingredient(edit tokens: Tokens) -> Ingredient fails Refusal {
  amount = read_number(edit tokens).value
  if not tokens.accept_any(["part", "parts"]) { return Ingredient { amount, name: none } }
  if tokens.accept_any(["in total", "in all"]) { return Ingredient { amount, name: "total" } }

  Ingredient(amount, read_name(edit tokens))
}

fn is_word_for_all(word: Str) -> Bool {
  word is "total" | "overall" | "altogether" | "final" | "finished"
}

// These say how much there is, or that it's mixed, but not what it's made of.
fn is_bulk_noun(word: Str) -> Bool {
  amounts = "volume weight mass amount quantity batch"
  amounts.words().has(word) or "blend dilution solution mixture mix product".words().has(word)
}

// "Final volume" and "whole batch" can only be the whole, but "whole milk" is an ingredient, and
// "final" alone may be an exam.
fn names_the_whole(name: Str) -> Bool {
  if name == "final" { return false }
  others = words_in(name).filter(word => not is_bulk_noun(word))
  not others.is_empty() and others.all(word => word == "whole" or is_word_for_all(word))
}

// "Finished drink" and "of the whole drink" are the whole, but "finished compost" and "of the whole
// milk" are ingredients.
fn mentions_the_whole(ingredient: Ingredient) -> Bool {
  name = ingredient.name else return false
  ingredient.is_of_the_whole or names_the_whole(name) or words_in(name).any(is_word_for_all)
}

fn ends_in_bulk_noun(name: Str) -> Bool {
  words_in(name).last() is some(word) and is_bulk_noun(word)
}
