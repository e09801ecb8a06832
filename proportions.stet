// Reads ratios, odds, percentages, shares and splits as exact fractions.
//
// Call the reader for the kind of proportion that a field expects. It returns a Reading, with the
// value and any rivals, or fails with a Refusal that can be shown to whoever wrote the text.
//
//     risk = proportions.read_share("one in five").value
//     Console.print(risk.forms().odds)  // 4 to 1 against

pub module

must only panic explicitly

import ./fields/chances
import ./fields/changes
import ./fields/choices
import ./fields/percentages
import ./fields/ratios
import ./fields/scales
import ./fields/shares
import ./fields/splits
import ./reading
import ./refusal
import ./syntax/movements
import ./values/change
import ./values/forms
import ./values/fraction
import ./values/odds
import ./values/percentage
import ./values/ratio
import ./values/scale
import ./values/share
import ./values/split

pub type Fraction = fraction.Fraction
pub type Percentage = percentage.Percentage
pub type Share = share.Share
pub type Refusal = refusal.Refusal
pub type Reading<T: Owned> = reading.Reading<T>
pub type Rival<T: Owned> = reading.Rival<T>
pub type Meaning = reading.Meaning
pub type Comparison = choices.Comparison
pub type Odds = odds.Odds
pub type Direction = chances.Direction
pub type Split = split.Split
pub type Ratio = ratio.Ratio
pub type Scale = scale.Scale
pub type Change = change.Change
pub type Measure = movements.Measure
pub type Forms = forms.Forms

// Reads a part of a whole, such as "one in five", "one to four", "20%" or "0.2". A colon form is
// refused as ambiguous, unless `compares` or its own wording says what it compares.
pub fn read_share(text: Str, compares: Comparison? = none) -> Reading<Share> fails Refusal {
  shares.read(text, compares)
}

// Reads a rate of any sign and size, such as "12.5%", "150 percent" or "-40 basis points", or any
// share. A bare number is in percent.
pub fn read_percentage(text: Str, compares: Comparison? = none) -> Reading<Percentage>
    fails Refusal {
  percentages.read(text, compares)
}

// Reads odds, such as "3 to 1 against", "2/1 on" or "evens", or a chance, such as "one in four". A
// bare "3 to 1" is refused as ambiguous, unless `direction` says which way it runs.
pub fn read_odds(text: Str, direction: Direction? = none) -> Reading<Odds> fails Refusal {
  chances.read(text, direction)
}

// Reads the parts of one whole, such as "60/30/rest", "a half, a third and the rest" or "2:1:1".
// They may have names, as in "Ann 60%, rest to Bob" and "60/40 stocks/bonds".
pub fn read_split(text: Str) -> Reading<Split> fails Refusal { splits.read(text) }

// Reads parts that make up a whole, such as "3:2", "1:2:3" or "2:1 resin to hardener". The result
// is always part to part: where `compares` is `:part_to_whole`, "1:10" is one part to nine.
pub fn read_ratio(text: Str, compares: Comparison) -> Reading<Ratio> fails Refusal {
  ratios.read(text, compares)
}

// Reads the scale of a map or a model, such as "1:25,000" or "4 cm to 1 km", or another ratio that
// has no whole, such as "16:9".
pub fn read_scale(text: Str) -> Reading<Scale> fails Refusal { scales.read(text) }

// Reads a change, such as "up 5%", "down 2 percentage points" or "from 4% to 5%". `percent_means`
// applies to a change that's written in plain percent, and the other measure is then its rival. An
// amount in ppm, ppb or per mille is in points, unless its wording says that it's relative.
pub fn read_change(text: Str, percent_means: Measure = :relative) -> Reading<Change> fails Refusal {
  changes.read(text, percent_means)
}
