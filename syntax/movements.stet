// Parses a change, such as "up 5%", "a 25-basis-point cut" or "from 4% to 5%".

import ../refusal { Refusal }
import ../values/fraction { Fraction }
import ./cues { skip_article }
import ./quantities { Quantity, read_quantity }
import ./tokens { Tokens }
import ./unclear_numbers { refuse_dotted_thousands }

// How a change is measured: as a proportion of what there was, or in percentage points.
pub type Measure = relative | points

pub type Movement =
  | amount(Quantity, stated: Measure?)  // `stated` comes from the word "relative" or "absolute".
  | endpoints(before: Quantity, after: Quantity, trend: Trend?)

pub table Trend | sign: Int {
  up            | 1
  down          | -1
}

const rises = "up rise rises rose increase increases increased gain grew growth hike higher more"

const falls =
  "down fall falls fell drop drops dropped decrease decreases decreased decline declined"
    + " cut reduction reduced lower less fewer off"

pub fn parse(text: Str) -> Movement fails Refusal {
  var tokens = Tokens(text)
  skip_article(edit tokens)
  stated = accept_measure(edit tokens)
  trend = accept_trend(edit tokens)

  movement: Movement = if trend is none and tokens.accept_any(["no change", "unchanged"]) {
    :amount(Quantity { number: Fraction(0), unit: :percent }, stated)
  } else if stated is none and tokens.accept("from") {
    read_endpoints(edit tokens, trend)
  } else {
    read_amount(edit tokens, trend, stated)
  }

  tokens.finish()
  refuse_dotted_thousands(tokens)
  movement
}

fn read_endpoints(edit tokens: Tokens, trend: Trend?) -> Movement fails Refusal {
  // A fraction is only taken to be of the whole if the other rate is too.
  claim if succeeds {
    result is :endpoints(first, last, _) and (first.unit == :wholes) == (last.unit == :wholes)
  }

  var before = read_quantity(edit tokens)
  if not tokens.accept("to") { fail tokens.unexpected() }
  after = read_quantity(edit tokens)

  // In "from 4 to 5%", the unit serves for both.
  if before.unit is none and after.unit != :wholes { before.unit = after.unit }

  // But the 1/4 of "from 1/4 to 1/2%" or "from 1/2% to 1/4" may be of a percent, or of the whole.
  if (before.unit == :wholes) != (after.unit == :wholes) { fail :missing_unit }
  :endpoints(before, after, trend)
}

// The trend and the measure may have come before the number, or may follow it, but not both.
fn read_amount(edit tokens: Tokens, early_trend: Trend?, early_measure: Measure?) -> Movement
    fails Refusal {
  _ = tokens.accept_any(["by", "of"])
  has_sign = tokens.peek() is "+" | "-"
  var quantity = read_quantity(edit tokens)
  stated = early_measure else accept_measure(edit tokens)

  if (early_trend else accept_trend(edit tokens)) is some(trend) {
    quantity.number = directed(quantity.number, has_sign, trend)
  }

  :amount(quantity, stated)
}

// "Down -5%" is a fall, since people repeat themselves far more often than they negate twice.
fn directed(number: Fraction, has_sign: Bool, trend: Trend) -> Fraction fails Refusal {
  claim if not has_sign { succeeds }
  claim if succeeds { result == number or result == number.neg() }

  // A rise never comes out as a fall, or a fall as a rise.
  claim if succeeds and (has_sign or number.top() >= 0) {
    if trend == :up { result.top() >= 0 } else { result.top() <= 0 }
  }

  if has_sign and number.sign() == -trend.sign { fail :contradictory }
  if not has_sign and trend == :down { number.neg() } else { number }
}

fn accept_trend(edit tokens: Tokens) -> Trend? {
  if tokens.accept_any(rises.words().list()) { return :up }
  if tokens.accept_any(falls.words().list()) { return :down }
  none
}

fn accept_measure(edit tokens: Tokens) -> Measure? {
  if tokens.accept_any(["relative", "( relative )", "in relative terms"]) { return :relative }
  if tokens.accept_any(["absolute", "( absolute )", "in absolute terms"]) { return :points }
  none
}
