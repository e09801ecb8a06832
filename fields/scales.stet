// What a text means in a field that expects a scale.

import ../reading { Reading }
import ../refusal { Refusal }
import ../syntax/phrases { Phrase, Terms }
import ../values/fraction { Fraction, equal_by_value }
import ../values/scale { Scale }

pub fn interpret(phrase: Phrase) -> Reading<Scale> fails Refusal {
  // The model comes first, so 1:25,000 is never 25,000:1.
  claim if succeeds {
    match phrase {
      :terms(terms) => terms.is_pair() and result.value.factor.equals(terms.first(), terms.second())
      :quantity(quantity) => quantity.is_worth(result.value.factor)
    }
  }

  claim if phrase is :terms(terms) and terms.first() > 0 and terms.second() > 0 {
    if terms.wording == :says(:scale) or terms.wording == :silent and terms.joiner == :colon {
      succeeds
    }
  }

  (model, real) = sizes(phrase)
  value = Scale.of(model, real) else fail :out_of_range
  prove if phrase is :quantity(_) { value.factor == model } by {
    equal_by_value(value.factor, model)
  }

  Reading { value, meaning: :scale }
}

fn sizes(phrase: Phrase) -> (Fraction, Fraction) fails Refusal {
  match phrase {
    // A bare 50 may be 1:50, 50:1 or 50%, so it needs its unit.
    :quantity(quantity) => (quantity.fraction(), Fraction(1))
    :terms(terms) => {
      [model, real] = terms.numbers else fail :wrong_kind
      if not can_be_scale(terms) { fail :wrong_kind }
      (model, real)
    }
  }
}

fn can_be_scale(terms: Terms) -> Bool {
  match terms.wording {
    :says(meaning) => meaning == :scale or terms.joiner == :out_of
    :odds | :risk | :doubtful => false
    :silent => terms.joiner != :dash
  }
}
