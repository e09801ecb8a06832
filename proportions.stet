// Reads ratios, odds, percentages, shares and splits as exact fractions.

pub module
