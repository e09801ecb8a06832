// What a text means in a field that expects a ratio.

import ../reading { Reading }
import ../refusal { Refusal }
import ../syntax/phrases { Phrase, Terms }
import ../values/ratio { Ratio }
import ../values/split { Split }
import ./shares { Comparison, Options }

pub fn interpret(phrase: Phrase, compares: Comparison) -> Reading<Ratio> fails Refusal {
  match phrase {
    // A bare 0.5 may be 1:1 or 1:2.
    :quantity(quantity) if quantity.unit is none => fail :missing_unit
    :quantity(quantity) => shares.of_quantity(quantity).map(share => share.ratio())
    :terms(terms) => of_terms(terms, options(terms, compares))
  }
}

fn of_terms(terms: Terms, among: Options) -> Reading<Ratio> fails Refusal {
  if terms.numbers.size > 2 and among.picked == :part_to_part {
    value = Split.by_weights(terms.numbers).ratio()
    return Reading { value, meaning: :part_to_part, names: terms.names }
  }

  shares.choose(terms, among).map(share => share.ratio())
}

// Where a ratio is expected, "3/2" is another way to write 3:2, and "3 to 2" isn't a bet.
fn options(terms: Terms, compares: Comparison) -> Options {
  match (terms.wording, terms.joiner) {
    (:silent, :slash) => Options.up_to_caller(compares)
    (:silent, :to) => Options { picked: :part_to_part }
    else => shares.options(terms, compares)
  }
}
