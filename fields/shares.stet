// What a text means in a field that expects a share.

import ../reading { Reading, Rival }
import ../refusal { Refusal }
import ../syntax/phrases { Phrase, Terms }
import ../syntax/quantities { Quantity, Unit }
import ../syntax/unclear_numbers { looks_like_split }
import ../values/fraction { Fraction }
import ../values/share { Share }
import ./choices { Comparison, Options, choose }

pub fn read(text: Str, compares: Comparison?) -> Reading<Share> fails Refusal {
  interpret(phrases.parse(text), compares)
}

pub fn interpret(phrase: Phrase, compares: Comparison?) -> Reading<Share> fails Refusal {
  // So one to four is 1 / (1 + 4), and one in five is 1 / 5.
  claim if phrase is :terms(terms) and terms.is_pair() and is_part_to_part(terms, compares) {
    succeeds and result.value.fraction.equals(terms.first(), terms.first() + terms.second())
  }

  claim if phrase is :terms(terms) and terms.is_pair() and is_part_to_whole(terms, compares) {
    if terms.first() > terms.second() {
      fails
    } else {
      succeeds and result.value.fraction.equals(terms.first(), terms.second())
    }
  }

  // A bare number is a fraction of one.
  claim if succeeds and phrase is :quantity(quantity, _) {
    (quantity.unit else Unit.wholes).makes(quantity.number, result.value.fraction)
  }

  // Any amount from nothing to the whole is accepted, unless it's in points.
  claim if phrase is :quantity(Quantity { number, unit: some(unit), .. }, _)
      and unit != :percentage_points {
    succeeds == (0 <= number.top() <= unit.per_whole * number.bottom())
  }

  match phrase {
    :quantity(quantity, _) => of_quantity(quantity)
    :terms(terms) => choose(terms, options(terms, compares))
  }
}

pub spec fn is_part_to_part(terms: Terms, compares: Comparison?) -> Bool {
  terms.wording == :says(:part_to_part) and (not terms.may_be_fraction or compares == :part_to_part)
    or terms.joiner == :to and terms.wording == :silent
    or terms.is_bare_colon() and compares == :part_to_part
}

pub spec fn is_part_to_whole(terms: Terms, compares: Comparison?) -> Bool {
  terms.wording == :says(:part_to_whole) or terms.is_bare_colon() and compares == :part_to_whole
}

pub fn options(terms: Terms, compares: Comparison?) -> Options {
  // "2/3 in favor" may be odds or a fraction, and the caller has no way to say which.
  if terms.may_be_fraction
      and terms.wording is :says(way)
      and way is :odds_against | :odds_in_favor {
    return Options { picked: none, possible: [way, :part_to_whole] }
  }

  match terms.wording {
    :says(:part_to_part) if terms.may_be_fraction => Options.up_to_caller(compares)
    :says(meaning) => Options { picked: meaning }
    :odds | :risk => Options {
      picked: if terms.is_even() { :odds_against } else { none },
      possible: [:odds_against, :odds_in_favor],
    }
    :doubtful => Options.up_to_caller(compares)
    :silent => match terms.joiner {
      :colon | :overruled => Options.up_to_caller(compares)
      :to if terms.may_be_rate => Options {
        picked: :part_to_part,
        possible: [:odds_against, :part_to_whole],
      }
      :to => Options { picked: :part_to_part, possible: [:odds_against] }
      // 40/60 is as likely to be a split as a fraction.
      :slash if looks_like_split(terms.numbers) => Options.up_to_caller(compares)
      :out_of | :slash => Options { picked: :part_to_whole }
      :dash => {
        // 60-40 is a split, but 10-20 may be a range.
        is_parts = compares == :part_to_part or looks_like_split(terms.numbers)
        Options {
          picked: if is_parts { :part_to_part } else { none },
          possible: [:part_to_part, :odds_against],
        }
      }
    }
  }
}

pub fn of_quantity(quantity: Quantity) -> Reading<Share> fails Refusal {
  if quantity.unit is none { return of_bare_number(quantity.number) }
  value = Share.of(quantity.fraction()) else fail :out_of_range
  Reading { value, meaning: :in_its_unit }
}

// 0.2 is a fifth, though its writer may have meant 0.2%.
fn of_bare_number(number: Fraction) -> Reading<Share> fails Refusal {
  in_percent = Share.of(Unit.percent.times(number)) else fail :out_of_range

  // If 2 were 2% while 1 is the whole, a column of percentages would be misread only here and
  // there.
  value = Share.of(number) else fail :missing_unit
  rival = Rival { value: in_percent, meaning: :as_percent }
  Reading { value, meaning: :as_fraction, rivals: if in_percent == value { [] } else { [rival] } }
}
