// What a text means in a field that expects a percentage.

import ../reading { Reading, Rival }
import ../refusal { Refusal }
import ../syntax/phrases { Phrase }
import ../syntax/quantities { Quantity, Unit }
import ../values/fraction { Fraction }
import ../values/percentage { Percentage }
import ./shares { Comparison }

pub fn interpret(phrase: Phrase, compares: Comparison?) -> Reading<Percentage> fails Refusal {
  if phrase is :quantity(quantity) { return of_quantity(quantity) }
  if phrase is :terms(terms) and terms.plain_fraction() is some(fraction) {
    return Reading { value: Percentage { fraction }, meaning: :as_fraction }
  }

  shares.interpret(phrase, compares).map(share => share.percentage())
}

fn of_quantity(quantity: Quantity) -> Reading<Percentage> fails Refusal {
  if quantity.unit is none { return of_bare_number(quantity.number) }
  Reading { value: Percentage { fraction: quantity.fraction() }, meaning: :in_its_unit }
}

// 12.5 is 12.5%. So 0.5 is 0.5%, though its writer may have meant a half.
fn of_bare_number(number: Fraction) -> Reading<Percentage> {
  could_be_share = number.sign() > 0 and number.compare(Fraction(1)) <= 0
  rival = Rival { value: Percentage { fraction: number }, meaning: :as_fraction }
  Reading {
    value: Percentage { fraction: Unit.percent.times(number) },
    meaning: :as_percent,
    rivals: if could_be_share { [rival] } else { [] },
  }
}
