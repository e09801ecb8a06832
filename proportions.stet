// Reads ratios, odds, percentages, shares and splits as exact fractions.

pub module

must only panic explicitly

import ./refusal
import ./values/fraction
import ./values/percentage
import ./values/share

pub type Fraction = fraction.Fraction
pub type Percentage = percentage.Percentage
pub type Share = share.Share
pub type Refusal = refusal.Refusal
