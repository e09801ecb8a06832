# Notes

## Open questions
- Should a change be read in "parts per million" or "per thousand"? We took "however it's spelled" to mean the spellings that a change already had: ppm, ppb, ‰, per mille, permille and per mil. So "up 2 parts per million" is refused.
- Should a field whose odds run in favor refuse "a million to one risk"? It's a near certainty there, with the small risk as its rival, though its writer probably meant that one.
- Should a scale field refuse "1 part stock in 10 parts solution" and "scale 1 in 4 risk"? It reads them, as it does the same words around a colon.
- Does "of the whole" count in the middle of a name? We only look at the start, so "zest of the whole lemon" is an ingredient, and so is "volume of the whole drink".
- Should the refusal of "a risk of 5 for every 100" offer 5 in 100? We take "risk" to make them odds, so it offers only 5 in 105 and 100 in 105.

## Rules that must always hold
1. What I write is what I get, exactly: no number is rounded, however long it is.
2. One in five and one to four are the same share, and so is every other such pair.
3. A colon form such as 1:4 never becomes a share unless I, or the wording, said what it compares.
4. A split with a remainder totals exactly one, or is refused as overfull.
5. Nobody's share is less than nothing or more than the whole.
6. A change in percent is never taken for a change in percentage points unless I said so, and points are never taken for percent.
7. Converting a proportion to another form doesn't change it.
8. Two values of one kind are `==` exactly when they're the same proportion.
9. A risk is never turned into its opposite unless its wording makes it a bet.
10. A difference in ppm, ppb or per mille is never taken for a relative change unless the wording says so.

## Other rules
- The whole text has to be one proportion, so "about 5%", "5% or more", "10-20%" and "0.1 to 0.2 of the total" are refused. Case and a final full stop are ignored.
- These words say what a colon compares: "mix" and its forms, "blend", "split", "parts", "part to part", "part to whole", "part to total", "of the whole", "of the total", "against", "on", "for" and "in favor". "Odds" counts too, but settles only even odds, and "scale" and "aspect" say that it's no share. `telling_words` in syntax/cues.stet has the exact list. "Ratio", "risk", "chance" and "dilution" are used both ways, so even "a 50:50 chance" is refused unless the caller says.
- "To" with no other words is part to part, and is never taken for a range, so "0.1 to 0.2" is a third.
- "5 for every 100" is 5 in 105. In a share, a percentage or a ratio, two terms joined by "for every", "for each" or "to every" have the part-to-whole reading as a rival, if it's a different share and no other word says what they compare.
- Commas and spaces group thousands. "12,5" is refused, and so is "1:25.000", where the point may group thousands.
- "1 in 1.234" has a decimal, "1 250/5000" is a mixed number, and "a hundred and twenty-five thousandths" is 100.025.
- 33.33% is 3333/10000, and not a third.
- "A million and a half" is refused, and "one and a half million" is read. So that no word is counted on the wrong side of a fraction, "fifty one-hundredths" and "two hundred-thousandths" are refused.
- "33 and 1/3" is one number, even in a list, but "1/3 and 2/3" is two. "33-1/3" and "one-hundred" are refused, since the hyphen may join one number or separate two.
- A bare number is a fraction of one in a share, and is in percent in a percentage. In a ratio, odds, a scale or a change it's refused.
- In a share or a percentage a slash is a fraction, unless its numbers total 100, as in 40/60. That's treated like a colon, as any slash in a ratio is. But a "50/50 chance" or risk is even odds, which "50:50" isn't.
- In a share or a percentage, "2/3 in favor" and "1/3 against" are refused, and "a 1/2 split" is left to the caller, since each may be a fraction. "Odds", "ratio" or "part to part" settles them. In odds or a ratio they're terms, with the fraction as a rival.
- A fraction just before a unit has to be below one and in its lowest terms, and its numbers mustn't total 100. So "60/40%" and "25/50 bps" are refused, while "3/8%" and "25/100 of 1%" are read. That's why 33/67 of a percent is written "0 33/67%".
- A dash with no words around it is part to part if its numbers total 100 or the caller says so, and is never part to whole.
- "1 to 10 dilution", "1 part bleach in 10 parts water" and "1 part stock to 10 parts solution" are treated like a bare colon, though a scale field refuses the first two.
- A mix's last part is the whole if its name says only that, as "total", "final volume" and "whole batch" do. "Finished compost", "finished drink" and any other name that starts with "of the whole" are left to the caller, unless they follow "in". Any of these is refused before the last part. "Whole milk" and "of whole milk" are ingredients.
- In a mix of three or more, each amount needs its "part" or "parts", unless colons or slashes join them. So "1 part cement to 2 to 3 parts sand" is refused.
- Odds need a direction unless they're even. That includes a bare "1 to 4" in an odds field, and "a million to one chance" in a share.
- Where odds run against, uneven terms with "risk" or "probability" are refused as ambiguous if they're joined by "to", a dash, "for every" or the like, or if the word is in a part's name and nothing else settles them. "Odds" or a word for a direction settles them. "A 4-7 chance" is a bet, and where odds run in favor "a 1 to 250 risk" is 1 in 251.
- Before the numbers, "for" and "on" only count after "odds" or as a label, as in "for: 2:1". So "risk for 1:4" is refused, and so is a dilution with any word for a direction.
- "On" marks a favorite, so "2 to 1 on" and "1/2 on" are the same. Decimal and moneyline odds aren't read, and nor are odds ratios and risk ratios.
- The slashes of a ratio all have spaces beside them, or none does, so "1/3 / 2/3" is refused.
- A term of a ratio may be zero, but not all of them. Neither side of a scale may be.
- A word that makes a scale field refuse "1:4" makes it refuse "1 in 4", "25%" and "a quarter" too. So "20% mix", "1 chance in 4" and "1 part in 4 parts" are another kind of proportion, but "1 part in 4" is 1:4.
- In a scale of two lengths the model comes first, so "1 cm = 1 mm" enlarges. If the first is the longer and is in feet or a larger unit, it's the ground in "8 feet to the inch" and "1 km = 4 cm". "1 m = 1 cm" could be either and is refused, but "1 m represents 1 cm" is read.
- In a split, bare numbers are in percent, unless they're all below one. There's at most one remainder, which may stand anywhere and may be nothing.
- A split with no remainder that falls short, such as 33/33/33, is refused as underfull. With colons, as in 1:1:1, the numbers are weights, and asking for a split counts as saying that they're parts.
- A split keeps to one separator, apart from a closing "and the rest". Slashes separate parts where they can, so 1/4/rest is 1%, 4% and 95%, with a quarter as its rival.
- Where a split is just a remainder and one fraction with no unit, whose numbers both have two digits, those two percentages are a rival if they fit in the whole. So "33/34 and the rest" may be 33%, 34% and 33%.
- "Up 5%" is relative when nobody says, with 5 points as its rival. "Up 2 ppm" is in points in any field, with the relative change as its rival. "Relative" or "absolute" settles either, and leaves no rival.
- A change with no sign is a rise. "Down -5%" is a fall, and "down +5%" is refused. "Up a quarter" is relative, and is refused in a field where percent means points.
- A change from one rate to another is given in the field's measure, with the other as its rival. From zero or below, it's only given in points. "From 4 to 5%" starts at 4%, but "from 1/4 to 1/2%" and "from 1/2% to 1/4" are refused, since their 1/4 may be 25%.
