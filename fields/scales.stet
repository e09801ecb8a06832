// What a text means in a field that expects a scale.

import ../reading { Reading }
import ../refusal { Refusal }
import ../syntax/phrases { Phrase, Terms }
import ../values/fraction { Fraction }
import ../values/scale { Scale }

pub fn interpret(phrase: Phrase) -> Reading<Scale> fails Refusal {
  (model, real) = sizes(phrase)
  value = Scale.of(model, real) else fail :out_of_range
  Reading { value, meaning: :scale }
}

fn sizes(phrase: Phrase) -> (Fraction, Fraction) fails Refusal {
  match phrase {
    // A bare 50 may be 1:50, 50:1 or 50%, so it needs its unit.
    :quantity(quantity) => (quantity.fraction(), Fraction(1))
    :terms(terms) => {
      [model, real] = terms.numbers else fail :wrong_kind
      if not can_be_scale(terms) { fail :wrong_kind }
      (model, real)
    }
  }
}

fn can_be_scale(terms: Terms) -> Bool {
  match terms.wording {
    :says(meaning) => meaning == :scale or terms.joiner == :out_of
    :odds | :doubtful => false
    :silent => terms.joiner != :dash
  }
}
