// What a text means in a field that expects a ratio.

import ../reading { Reading }
import ../refusal { Refusal }
import ../syntax/bases { tokens_with_basis }
import ../syntax/phrases { Phrase, Terms }
import ../syntax/recipes
import ../values/ratio { Ratio }
import ../values/split { Split, are_in_proportion, none_negative, total }
import ./choices { Comparison, Options, choose }
import ./shares

pub fn read(text: Str, compares: Comparison) -> Reading<Ratio> fails Refusal {
  tokens = tokens_with_basis(text)
  phrase = phrases.parse_tokens(tokens) catch refusal {
    // Names are looked for last, so that they change nothing for a text that has none.
    recipes.parse_with_closing_names(tokens) else fail refusal
  }

  interpret(phrase, compares)
}

pub fn interpret(phrase: Phrase, compares: Comparison) -> Reading<Ratio> fails Refusal {
  // Part to part, each part is its term over the sum of the terms, however many there are.
  claim if phrase is :terms(terms) and comparison(terms, compares) == :part_to_part {
    if terms.is_pair() {
      succeeds and is_part_and_rest(result.value, terms.first(), terms.first() + terms.second())
    } else if terms.numbers.size > 2
        and none_negative(terms.numbers)
        and total(terms.numbers).top > 0 {
      succeeds and are_in_proportion(result.value.split.parts, terms.numbers)
    }
  }

  // Part to whole, 1:10 is one part to nine.
  claim if phrase is :terms(terms) and comparison(terms, compares) == :part_to_whole {
    if terms.is_pair() and terms.first() <= terms.second() {
      succeeds and is_part_and_rest(result.value, terms.first(), terms.second())
    } else {
      fails
    }
  }

  claim if succeeds and phrase is :quantity(quantity, _) {
    result.value.split.parts is [first, _] and quantity.is_worth(first)
  }

  match phrase {
    // A bare 0.5 may be 1:1 or 1:2.
    :quantity(quantity, _) if quantity.unit is none => fail :missing_unit
    :quantity(quantity, _) => shares.of_quantity(quantity).map(share => share.ratio())
    :terms(terms) => of_terms(terms, options(terms, compares))
  }
}

spec fn comparison(terms: Terms, compares: Comparison) -> Comparison? {
  match (terms.wording, terms.joiner) {
    (:says(:part_to_part), _) | (:silent, :to) => :part_to_part
    (:says(:part_to_whole), _) => :part_to_whole
    (:doubtful, _) | (:silent, :colon | :overruled | :slash) => compares
    else => none
  }
}

// The second part is then the rest, since a split totals one.
spec fn is_part_and_rest(ratio: Ratio, top: Int, bottom: Int) -> Bool {
  ratio.split.parts is [first, _] and first.equals(top, bottom)
}

fn of_terms(terms: Terms, among: Options) -> Reading<Ratio> fails Refusal {
  if terms.numbers.size > 2 and among.picked == :part_to_part {
    value = Split.by_weights(terms.numbers).ratio()
    return Reading { value, meaning: :part_to_part, names: terms.names }
  }

  choose(terms, among).map(share => share.ratio())
}

// Where a ratio is expected, "3/2" is another way to write 3:2, and "3 to 2" isn't a bet.
fn options(terms: Terms, compares: Comparison) -> Options {
  match (terms.wording, terms.joiner) {
    (:says(meaning), _) => Options.as_worded(meaning, terms)
    (:silent, :slash) => Options.up_to_caller(compares)
    (:silent, :to) if terms.may_be_rate => Options {
      picked: :part_to_part,
      possible: [:part_to_whole],
    }
    (:silent, :to) => Options { picked: :part_to_part }
    else => shares.options(terms, compares)
  }
}
