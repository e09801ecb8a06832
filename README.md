# proportions

A Stet package that reads ratios, odds, percentages, shares and splits as exact fractions.
