// Reads ratios, odds, percentages, shares and splits as exact fractions.

pub module

must only panic explicitly

import ./fields/percentages
import ./reading
import ./refusal
import ./syntax/quantities
import ./syntax/tokens { Tokens }
import ./values/fraction
import ./values/percentage
import ./values/share

pub type Fraction = fraction.Fraction
pub type Percentage = percentage.Percentage
pub type Share = share.Share
pub type Refusal = refusal.Refusal
pub type Reading<T: Owned> = reading.Reading<T>
pub type Rival<T: Owned> = reading.Rival<T>
pub type Meaning = reading.Meaning

// Reads a rate of any sign and size, such as "12.5%", "150 percent" or "-40 basis points". A bare
// number is in percent.
pub fn read_percentage(text: Str) -> Reading<Percentage> fails Refusal {
  var tokens = Tokens(text)
  quantity = quantities.read_quantity(edit tokens)
  tokens.finish()
  percentages.of_quantity(quantity)
}
