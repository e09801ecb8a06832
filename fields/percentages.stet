// What a text means in a field that expects a percentage.

import ../reading { Reading, Rival }
import ../refusal { Refusal }
import ../syntax/phrases { Phrase }
import ../syntax/quantities { Quantity, Unit }
import ../values/fraction { Fraction }
import ../values/percentage { Percentage }
import ./choices { Comparison }
import ./shares { is_part_to_part, is_part_to_whole }

pub fn read(text: Str, compares: Comparison?) -> Reading<Percentage> fails Refusal {
  interpret(phrases.parse(text), compares)
}

pub fn interpret(phrase: Phrase, compares: Comparison?) -> Reading<Percentage> fails Refusal {
  // A bare number is in percent, and points are never taken for percent.
  claim if phrase is :quantity(quantity, _) {
    unit = quantity.unit else Unit.percent
    if unit == :percentage_points {
      fails
    } else {
      succeeds and unit.makes(quantity.number, result.value.fraction)
    }
  }

  claim if phrase is :terms(terms) and terms.is_pair() and is_part_to_part(terms, compares) {
    succeeds and result.value.fraction.equals(terms.first(), terms.first() + terms.second())
  }

  claim if phrase is :terms(terms) and terms.is_pair() and is_part_to_whole(terms, compares) {
    if terms.first() > terms.second() {
      fails
    } else {
      succeeds and result.value.fraction.equals(terms.first(), terms.second())
    }
  }

  // A fraction, such as 3/2, may be above the whole.
  claim if phrase is :terms(terms) and terms.is_plain_fraction() {
    succeeds and result.value.fraction.equals(terms.first(), terms.second())
  }

  if phrase is :quantity(quantity, _) { return of_quantity(quantity) }
  if phrase is :terms(terms) and terms.plain_fraction() is some(fraction) {
    return Reading { value: Percentage { fraction }, meaning: :as_fraction }
  }

  shares.interpret(phrase, compares).map(share => share.percentage())
}

fn of_quantity(quantity: Quantity) -> Reading<Percentage> fails Refusal {
  if quantity.unit is none { return of_bare_number(quantity.number) }
  Reading { value: Percentage { fraction: quantity.fraction() }, meaning: :in_its_unit }
}

// 12.5 is 12.5%. So 0.5 is 0.5%, though its writer may have meant a half.
fn of_bare_number(number: Fraction) -> Reading<Percentage> {
  could_be_share = number.sign() > 0 and number.compare(Fraction(1)) <= 0
  rival = Rival { value: Percentage { fraction: number }, meaning: :as_fraction }
  Reading {
    value: Percentage { fraction: Unit.percent.times(number) },
    meaning: :as_percent,
    rivals: if could_be_share { [rival] } else { [] },
  }
}
