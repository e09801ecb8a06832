// Parses a text into its numbers and what its wording says about them. What they then mean depends
// on the field, which is left to fields/.

import ../refusal { Refusal }
import ../values/fraction { Fraction }
import ./cues {
  Cue, are_used_both_ways, has_telling_words, is_word_for_risk, read_closing, read_opening,
}
import ./lengths
import ./names { words_in }
import ./numbers { Slash, read_number }
import ./quantities { Quantity, read_quantity }
import ./recipes
import ./tokens { Tokens }
import ./unclear_numbers { looks_like_split, refuse_dotted_thousands }
import ./wording {
  Joiner, Wording, check_lone_number, could_divide, is_clearly_a_split, read_ending,
  speaks_of_risk_or_mix, wording_of,
}

pub type Phrase = quantity(Quantity, is_risk_or_mix: Bool) | terms(Terms)

// Two or more numbers that are compared, as in "3:2", "one to four" and "one in five".
pub data Terms {
  numbers: List<Fraction>,
  joiner: Joiner,
  wording: Wording,
  names: List<Text> = [],
  may_be_fraction: Bool = false,  // As "2/3 in favor" may, despite its wording.
  is_risk_or_mix: Bool = false,   // A word says so, even if it settles nothing.
  may_be_rate: Bool = false,      // As "5 for every 100" may, though it's joined like "5 to 100".
}

pub fn parse(text: Str) -> Phrase fails Refusal {
  claim if succeeds and result.is_settled_colon() { has_telling_words(Tokens(text).all) }

  parse_tokens(Tokens(text))
}

pub fn parse_tokens(tokens: Tokens) -> Phrase fails Refusal {
  claim if succeeds and result.is_settled_colon() { has_telling_words(tokens.all) }

  // Slashes separate terms where they can, as in "3/1". Otherwise they divide, as in "1/2 : 3".
  parse_with(tokens, :separates) catch refusal {
    // "A 60/40 split in favor" contradicts itself, and isn't 150%.
    if refusal == :contradictory and has_terms_of_a_split(tokens) { fail refusal }
    parse_with(tokens, :divides)
  }
}

fn has_terms_of_a_split(take tokens: Tokens) -> Bool {
  opening = read_opening(edit tokens)
  terms = accept_ratio_terms(edit tokens, :separates) catch _ { none }
  (numbers, joiner) = terms else return false
  is_clearly_a_split(numbers, joiner, opening + read_closing(edit tokens))
}

fn parse_with(take tokens: Tokens, slash: Slash) -> Phrase fails Refusal {
  claim if succeeds and result.is_settled_colon() { has_telling_words((old tokens).all) }

  opening = read_opening(edit tokens)
  if tokens.accept_any(["evens", "even money", "even odds", "even chance"]) {
    return finish_terms(edit tokens, [Fraction(1), Fraction(1)], :to, opening + [:against])
  }

  if lengths.accept_pair(edit tokens) is some((model, real)) {
    return finish_terms(edit tokens, [model, real], :to, opening + [:scale])
  }

  if recipes.is_next(tokens) { return recipes.read_to_end(edit tokens, opening) }

  if first_joiner(tokens, slash) is some(joiner) {
    numbers = read_terms(edit tokens, joiner, if joiner == :slash { :separates } else { slash })
    return finish_terms(edit tokens, numbers, joiner, opening)
  }

  quantity = read_quantity(edit tokens, slash)
  cues = opening + read_closing(edit tokens)
  if cues.has(:scale) {
    return finish_terms(edit tokens, [quantity.fraction(), Fraction(1)], :to, cues)
  }

  tokens.finish()
  refuse_dotted_thousands(tokens)
  check_lone_number(cues, has_unit: quantity.unit is not none)
  :quantity(quantity, speaks_of_risk_or_mix(cues))
}

// Reads whatever follows the numbers, and weighs it with the cues that were already found.
fn finish_terms(
  edit tokens: Tokens,
  take numbers: List<Fraction>,
  joiner: Joiner,
  opening: [Cue],
) -> Phrase fails Refusal {
  claim if succeeds { result is :terms(terms) and terms.joiner == joiner }
  claim if succeeds and result.is_settled_colon() and are_used_both_ways(opening) {
    has_telling_words(old tokens.all)
  }

  cues = read_ending(edit tokens, opening, numbers, joiner)
  :terms(Terms(tokens, numbers, joiner, cues))
}

// Weighs the wording of a text that has been read to its end.
pub fn Terms.new(
  tokens: Tokens,
  take numbers: List<Fraction>,
  joiner: Joiner,
  take cues: List<Cue>,
  take names: List<Text> = [],
) -> Terms fails Refusal {
  refuse_dotted_thousands(tokens, in_ratio: true)
  if joiner == :out_of and tokens.has_any_pair(chance_joiners) { cues.push(:risk_or_mix) }

  wording = wording_of(numbers, joiner, cues)
  may_be_fraction = could_divide(numbers, joiner, cues)
  is_risk_or_mix = speaks_of_risk_or_mix(cues)
  may_be_rate = joiner == :to and tokens.has_any_pair(rate_joiners)
  Terms { numbers, joiner, wording, names, may_be_fraction, is_risk_or_mix, may_be_rate }
}

// Reads terms that are joined by colons, slashes or a plain "to".
pub fn accept_ratio_terms(edit tokens: Tokens, slash: Slash) -> (List<Fraction>, Joiner)?
    fails Refusal {
  joiner = try first_joiner(tokens, slash)
  if joiner is :dash | :out_of or joiner == :to and tokens.has_any_pair(rate_joiners) {
    return none
  }

  (read_terms(edit tokens, joiner, if joiner == :slash { :separates } else { slash }), joiner)
}

// Returns the joiner that follows the first number, or none if that stands alone.
fn first_joiner(tokens: Tokens, slash: Slash) -> Joiner? fails Refusal {
  var ahead = copy tokens
  _ = read_quantity(edit ahead, slash)
  if ahead.is_at("in favor") or ahead.is_at("in favour") { return none }

  // "2-1/2" may be two and a half.
  if slash == :divides and ahead.is_at("-") { return none }
  accept_joiner(edit ahead)
}

fn read_terms(edit tokens: Tokens, joiner: Joiner, slash: Slash) -> List<Fraction> fails Refusal {
  var numbers: List<Fraction> = [read_number(edit tokens, slash).value]
  is_tight = tokens.is_tight()
  for _ in 0..tokens.all.size {
    // The slashes of "1/3 / 2/3" don't all separate, so it isn't 1:3:2:3.
    if joiner == :slash and tokens.is_tight() != is_tight { break }
    if not tokens.accept_if((edit ahead) => accept_joiner(edit ahead) == joiner) { break }
    numbers.push(read_number(edit tokens, slash).value)
    if joiner == :out_of { break }
  }

  if numbers.size < 2 { fail tokens.unexpected() }
  numbers
}

const rate_joiners = ["to every", "for every", "for each"]
const chance_joiners = ["chance in", "chances in"]

pub fn accept_joiner(edit tokens: Tokens) -> Joiner? {
  if tokens.accept(":") { return :colon }
  if tokens.accept("/") { return :slash }
  if tokens.accept("-") { return :dash }
  if tokens.accept_any(rate_joiners) or tokens.accept("to") { return :to }
  if tokens.accept_any(chance_joiners) { return :out_of }
  if tokens.accept_any(["in every", "in", "out of every", "out of", "of every", "per"]) {
    return :out_of
  }

  none
}

// Returns the value of terms such as 3/2, which have nothing to show that they aren't a fraction.
pub fn Terms.plain_fraction(self) -> Fraction? {
  if @joiner != :slash or @wording != :silent or looks_like_split(@numbers) { return none }
  [top, bottom] = @numbers else return none
  top.div(bottom)
}

// Says whether it's a risk with no other wording. In "1 part in 250 parts risk", a name has the
// word.
pub fn Terms.is_risk(self) -> Bool {
  @wording == :risk
    or @wording == :silent and @names.any(name => words_in(name).any(is_word_for_risk))
}

// Even odds are the same whichever way they run.
pub fn Terms.is_even(self) -> Bool { @numbers is [first, second] and first == second }

// Says that they're joined by a colon, or are a mix that says no more than one.
pub spec fn Terms.is_colon_form(self) -> Bool { @joiner is :colon | :overruled }

pub spec fn Terms.is_bare_colon(self) -> Bool {
  @is_colon_form() and @wording is :silent | :doubtful
}

pub spec fn Phrase.is_settled_colon(self) -> Bool {
  self is :terms(terms) and terms.is_colon_form() and not terms.is_bare_colon()
}

// Says that there are two numbers, neither negative and not both zero.
pub spec fn Terms.is_pair(self) -> Bool {
  @numbers.size == 2 and @first() >= 0 and @second() >= 0 and @first() + @second() > 0
}

// Says that it's a slash between a pair that doesn't total 100, with no words around it.
pub spec fn Terms.is_plain_fraction(self) -> Bool {
  @joiner == :slash
    and @wording == :silent
    and @second() > 0
    and @numbers is [a, b]
    and @first() + @second() != 100 * a.bottom() * b.bottom()
}

// A pair's numbers over a common denominator, so "1.5 to 2" has 3 and 4.
pub spec fn Terms.first(self) -> Int {
  if @numbers is [a, b] { a.top() * b.bottom() } else { 0 }
}

pub spec fn Terms.second(self) -> Int {
  if @numbers is [a, b] { b.top() * a.bottom() } else { 0 }
}
