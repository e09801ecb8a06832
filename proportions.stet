// Reads ratios, odds, percentages, shares and splits as exact fractions.

pub module

must only panic explicitly

import ./values/fraction

pub type Fraction = fraction.Fraction
