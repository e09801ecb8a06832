// What a text means in a field that expects a scale.

import ../reading { Reading }
import ../refusal { Refusal }
import ../syntax/phrases { Phrase, Terms }
import ../values/fraction { Fraction, equal_by_value }
import ../values/scale { Scale }

pub fn read(text: Str) -> Reading<Scale> fails Refusal { interpret(phrases.parse(text)) }

pub fn interpret(phrase: Phrase) -> Reading<Scale> fails Refusal {
  // The model comes first, so 1:25,000 is never 25,000:1.
  claim if succeeds {
    match phrase {
      :terms(terms) => terms.is_pair() and result.value.factor.equals(terms.first(), terms.second())
      :quantity(quantity, _) => quantity.is_worth(result.value.factor)
    }
  }

  claim if phrase is :terms(terms) and terms.first() > 0 and terms.second() > 0 {
    is_plain = terms.wording == :silent and terms.is_colon_form() and not terms.is_risk_or_mix
    if terms.wording == :says(:scale) or is_plain { succeeds }
  }

  // A risk or a mix is never a scale, unless it's called one.
  claim if phrase is :quantity(_, true) { fails }
  claim if succeeds and phrase is :terms(terms) and terms.is_risk_or_mix {
    terms.wording == :says(:scale)
  }

  (model, real) = sizes(phrase)
  value = Scale.of(model, real) else fail :out_of_range
  if is_another_kind(phrase) { fail :wrong_kind }
  prove if phrase is :quantity(_, _) { value.factor == model } by {
    equal_by_value(value.factor, model)
  }

  Reading { value, meaning: :scale }
}

fn sizes(phrase: Phrase) -> (Fraction, Fraction) fails Refusal {
  match phrase {
    // A bare 50 may be 1:50, 50:1 or 50%, so it needs its unit.
    :quantity(quantity, _) => (quantity.fraction(), Fraction(1))
    :terms(terms) => {
      [model, real] = terms.numbers else fail :wrong_kind
      if not can_be_scale(terms) { fail :wrong_kind }
      (model, real)
    }
  }
}

fn can_be_scale(terms: Terms) -> Bool {
  match terms.wording {
    :says(meaning) => meaning == :scale or terms.joiner == :out_of
    :odds | :risk | :doubtful => false
    :silent => terms.joiner != :dash
  }
}

// "20% mix" and "a one in four chance" have a scale's numbers, but not its words.
fn is_another_kind(phrase: Phrase) -> Bool {
  match phrase {
    :quantity(_, is_risk_or_mix) => is_risk_or_mix
    :terms(terms) => terms.is_risk_or_mix and terms.wording != :says(:scale)
  }
}
