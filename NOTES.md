# Notes

## Rules that must always hold
1. What I write is what I get, exactly: no number is rounded, however long it is.
2. One in five and one to four are the same share, and so is every other such pair.
3. A colon form such as 1:4 never becomes a share unless I, or the wording, said what it compares.
4. A split with a remainder totals exactly one, or is refused as overfull.
5. Nobody's share is less than nothing or more than the whole.
6. A change is never taken in the wrong measure. Points are never taken for percent, and percent is never taken for points unless I said so. A difference in ppm, ppb or per mille is never taken for a relative change unless the wording says so.
7. Converting a proportion to another form doesn't change it, and two values of one kind are `==` exactly when they're the same proportion.
8. A risk is never turned into its opposite unless its wording makes it a bet.
9. The amounts shared out total exactly the amount that I gave, and each is less than one step from its exact part. When I ask that no part be left out and get amounts back, every part that's due something has at least one step.
10. A name stays with the part that I wrote it for, and never changes a split's numbers. Letters that touch the end of a number's figures never come back in one.
11. A number that's refused as unclear beside a colon is never accepted in a fraction.

## Other rules
These are the rules that neither SPEC.md nor README.md gives.

### Numbers
- The whole text has to be one proportion, so "about 5%", "5% or more", "10-20%" and "0.1 to 0.2 of the total" are refused. Case and a final full stop are ignored.
- Commas and spaces group thousands. "12,5" is refused. A point that may group thousands is refused in terms, in a split's weights and in any fraction, even "2.500 millionths". It's a decimal point in a number that starts with "0.", in an amount that's no fraction, such as "5.000%", and wherever the text has a clear decimal too, as "1.000/1.618" has.
- "1 in 1.234" has a decimal, "1 250/5000" is a mixed number, and "a hundred and twenty-five thousandths" is 100.025. 33.33% is 3333/10000, and not a third.
- "A million and a half" is refused, and "one and a half million" is read. So that no word is counted on the wrong side of a fraction, "fifty one-hundredths" and "two hundred-thousandths" are refused.
- "33 and 1/3" is one number, even in a list, but "1/3 and 2/3" is two. "33-1/3" and "one-hundred" are refused, since the hyphen may join one number or separate two.
- A bare number is a fraction of one in a share, and is in percent in a percentage. In a ratio, odds, a scale or a change it's refused.
- A fraction just before a unit has to be below one and in its lowest terms, and its numbers mustn't total 100. So "60/40%" and "25/50 bps" are refused, while "3/8%" and "25/100 of 1%" are read. That's why 33/67 of a percent is written "0 33/67%".

### What terms compare
- These words say what a colon compares: "mix" and its forms, "blend", "split", "parts", "part to part", "part to whole", "part to total", "of the whole", "of the total", "against", "on", "for" and "in favor". "Odds" counts too, but settles only even odds, and "scale" and "aspect" say that it's no share. `telling_words` in syntax/cues.stet has the exact list. "Ratio", "risk", "chance" and "dilution" are used both ways, so even "a 50:50 chance" is refused unless the caller says.
- If a colon form, or a slash whose numbers total 100, has the word "split", then "of the total" and "of the whole" change nothing in any field, unless they're part of a name. With a word for a direction it's contradictory. "A 1/3 split of the total" is a third.
- "To" with no other words is part to part, and is never taken for a range, so "0.1 to 0.2" is a third.
- "5 for every 100" is 5 in 105. In a share, a percentage or a ratio, two terms joined by "for every", "for each" or "to every" have the part-to-whole reading as a rival, if it's a different share and no other word says what they compare. "Risk" makes them odds, so the refusal of "a risk of 5 for every 100" offers only 5 in 105 and 100 in 105.
- In a share or a percentage a slash is a fraction, unless its numbers total 100, as in 40/60. That's treated like a colon, as any slash in a ratio is. But a "50/50 chance" or risk is even odds, which "50:50" isn't. In those fields "2/3 in favor" and "1/3 against" are refused, and "a 1/2 split" is left to the caller, since each may be a fraction. "Odds", "ratio" or "part to part" settles them. In odds or a ratio they're terms, with the fraction as a rival.
- A dash with no words around it is part to part if its numbers total 100 or the caller says so, and is never part to whole.
- The slashes of a ratio all have spaces beside them, or none does, so "1/3 / 2/3" is refused.
- A term of a ratio may be zero, but not all of them. Neither side of a scale may be.

### Mixes
- "1 to 10 dilution", "1 part bleach in 10 parts water" and "1 part stock to 10 parts solution" are treated like a bare colon, though a scale field refuses the first two.
- A mix's last part is the whole if its name says only that, as "total", "final volume" and "whole batch" do. "Finished compost", "finished drink" and any other name that starts with "of the whole" are left to the caller, as "final" alone is, unless they follow "in". Any of these is refused before the last part. "Whole milk" and "of whole milk" are ingredients. "Of the whole" only counts at the start of a name, so "zest of the whole lemon" and "volume of the whole drink" are ingredients too.
- In a mix of three or more, each amount needs its "part" or "parts", unless colons or slashes join them. So "1 part cement to 2 to 3 parts sand" is refused.

### Odds
- Odds need a direction unless they're even. That includes a bare "1 to 4" in an odds field, and "a million to one chance" in a share.
- Where odds run against, uneven terms with "risk" or "probability" are refused as ambiguous if they're joined by "to", a dash, "for every" or the like, or if the word is in a part's name and nothing else settles them. "Odds" or a word for a direction settles them. "A 4-7 chance" is a bet, and where odds run in favor "a 1 to 250 risk" is 1 in 251.
- Before the numbers, "for" and "on" only count after "odds" or as a label, as in "for: 2:1". So "risk for 1:4" is refused, and so is a dilution with any word for a direction.
- "On" marks a favorite, so "2 to 1 on" and "1/2 on" are the same. Decimal and moneyline odds aren't read, and nor are odds ratios and risk ratios.

### Scales
- A word that makes a scale field refuse "1:4" makes it refuse "1 in 4", "25%" and "a quarter" too. So "20% mix", "1 chance in 4" and "1 part in 4 parts" are another kind of proportion, but "1 part in 4" is 1:4. It reads "1 part stock in 10 parts solution" and "scale 1 in 4 risk", as it does the same words around a colon.
- In a scale of two lengths the model comes first, so "1 cm = 1 mm" enlarges. If the first is the longer and is in feet or a larger unit, it's the ground in "8 feet to the inch" and "1 km = 4 cm". "1 m = 1 cm" could be either and is refused, but "1 m represents 1 cm" is read.

### Splits
- In a split, bare numbers are in percent, unless they're all below one. There's at most one remainder, which may stand anywhere and may be nothing.
- A split with no remainder that falls short, such as 33/33/33, is refused as underfull. With colons or "to", but not with dashes, the numbers are weights, and asking for a split counts as saying that they're parts.
- A split keeps to one separator, apart from a closing "and the rest". Slashes separate parts where they can, so 1/4/rest is 1%, 4% and 95%, with a quarter as its rival. Where a split is just a remainder and one fraction with no unit, whose numbers both have two digits, those two percentages are a rival if they fit in the whole. So "33/34 and the rest" may be 33%, 34% and 33%.

### Changes
- A change in percent, ppm, ppb or per mille has the other measure as its rival. "Relative" or "absolute" settles it, and leaves no rival.
- A change may be in ppm, ppb, ‰, per mille, permille or per mil, but "up 2 parts per million" and "up 2 per thousand" are refused.
- A change with no sign is a rise. "Down -5%" is a fall, and "down +5%" is refused. "Up a quarter" is relative, and is refused in a field where percent means points.
- A change from one rate to another is given in the field's measure, with the other as its rival. From zero or below, it's only given in points. "From 4 to 5%" starts at 4%, but "from 1/4 to 1/2%" and "from 1/2% to 1/4" are refused, since their 1/4 may be 25%.

### Names
- In a split, a name before its amount may have a colon after it, and one after its amount may have "to" before it. Every part has one name, or none has. Named parts are separated by commas, "and", "&", ";", "+" or "plus". An "&" between two letters is refused even in "Ann half&Bob half", but "half&half" is two halves, with or without a closing list.
- The amounts are read or refused as they would be without the names, unless a bare number stands straight before its name. "Plan A half" gives a half to "plan", and "1/2 to BP shares" is a half.
- The names of a closing list are joined by "to", slashes, colons, commas or "and". One that would be just one name is divided at "-to-", as in "2:1 resin-to-hardener". A list may close a split with no other names, or a ratio whose terms are joined by colons, slashes or "to". No other field accepts a closing list or named parts.
- The count of names never picks a reading, so "1/4/rest Ann, Bob" is refused. A named reading keeps only the rivals that have as many parts as it has.
- A repeated name is contradictory in a split or a closing list, but a mix in parts may repeat one. A wrong count of names is refused first.
- A ratio with a slash anywhere in its terms is refused as another kind if a name after a comma or "and" starts with the word "rest", "remainder" or "balance", with or without "the". But "20/10 work/rest" and "1:2 work and rest" are ratios.
- A closing "v/v" or "w/w" may stand in brackets or before other closing words, as in "1:10 v/v dilution". Anywhere else it's refused, as in "1:10 v/v ethanol". Only a ratio or a split reads it.
- Names come back without an opening "of" or "of the", and with a curly apostrophe made straight. A split's name can't start with "of the whole".
- Where a name would start with the end of a number, as in "10k doctors" and "½k", the refusal points to that word. A unit, a heading or an "of" may touch the number, as in "25bps fee", and a name may touch a "%".
- A split's names may have any word that README.md doesn't rule out. So "final" is a part in "midterm 40%, final 60%", "overall" is one in "Ann 30%, Bob 20%, overall 50%", so is "whole" in the split "1:5 syrup to whole", and "Ann minus 5%, rest to Bob" gives 5% to "ann minus".
- A hyphen before a number separates two parts, as in "1 part oil-four parts water". One before "point", "percent", "per-cent" or "basis", or after "odds", comes back as a space. The words on each side of a hyphen or an apostrophe count, so "total-volume" is a mix's whole, and "sub-total" is refused in a split.
- Straight before the first name, "split", "mix", "ratio", "by volume" and "by weight" describe the proportion, and so does a word such as "blend" in "blend of", or in an opening "blend:". Otherwise such a word or an article belongs to the name, as in "Mixed nuts 60%, raisins 40%" and "A 60%, B 40%".

### Sharing out
- The remainder is a part like any other, even in a tie.
- Where no part may be left out, each step that's moved comes from the part with two steps or more whose amount, less its exact amount, is greatest. In a tie it comes from the later part. With no step, asking changes nothing, and a bad step or amount is refused first.
