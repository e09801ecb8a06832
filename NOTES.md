# Notes

## Rules that must always hold
1. What I write is what I get, exactly: no number is rounded, however long it is.
2. One in five and one to four are the same share, and so is every other such pair.
3. A colon form such as 1:4 never becomes a share unless I, or the wording, said what it compares.
4. A split with a remainder totals exactly one, or is refused as overfull.
5. Nobody's share is less than nothing or more than the whole.
6. A change in percent is never taken for a change in percentage points unless I said so, and points are never taken for percent.
7. Converting a proportion to another form doesn't change it.
8. Two values of one kind are `==` exactly when they're the same proportion.
9. A risk is never turned into its opposite unless its wording makes it a bet.
10. A difference in ppm, ppb or per mille is never taken for a relative change unless the wording says so.
11. The amounts shared out total exactly the amount that I gave, and each is less than one step from its exact part.
12. A name stays with the part that I wrote it for, and never changes a split's numbers.
13. Letting a split's parts have names, and names have hyphens, changes no answer for a text that can be read without that.
14. When I ask that no part be left out and get amounts back, every part that's due something has at least one step.
15. When I don't ask for that, an amount is shared out as it was before I could ask.
16. A number that's refused as unclear beside a colon is never accepted in a fraction.
17. Letters that touch the end of a number's figures never come back in a name.

## Other rules
- The whole text has to be one proportion, so "about 5%", "5% or more", "10-20%" and "0.1 to 0.2 of the total" are refused. Case and a final full stop are ignored.
- These words say what a colon compares: "mix" and its forms, "blend", "split", "parts", "part to part", "part to whole", "part to total", "of the whole", "of the total", "against", "on", "for" and "in favor". "Odds" counts too, but settles only even odds, and "scale" and "aspect" say that it's no share. `telling_words` in syntax/cues.stet has the exact list. "Ratio", "risk", "chance" and "dilution" are used both ways, so even "a 50:50 chance" is refused unless the caller says.
- If a colon form, or a slash whose numbers total 100, has the word "split", then "of the total" and "of the whole" change nothing in any field, unless they're part of a name. With a word for a direction it's contradictory. "A 1/3 split of the total" is a third.
- "To" with no other words is part to part, and is never taken for a range, so "0.1 to 0.2" is a third.
- "5 for every 100" is 5 in 105. In a share, a percentage or a ratio, two terms joined by "for every", "for each" or "to every" have the part-to-whole reading as a rival, if it's a different share and no other word says what they compare. "Risk" makes them odds, so the refusal of "a risk of 5 for every 100" offers only 5 in 105 and 100 in 105.
- Commas and spaces group thousands. "12,5" is refused, and so are "1:25.000", "1/25.000" and "2.500 millionths", where the point may group thousands. It's a decimal point in an amount that's no fraction, such as "5.000%", and wherever the text has a clear decimal too, as "1.000/1.618" has.
- "1 in 1.234" has a decimal, "1 250/5000" is a mixed number, and "a hundred and twenty-five thousandths" is 100.025.
- 33.33% is 3333/10000, and not a third.
- "A million and a half" is refused, and "one and a half million" is read. So that no word is counted on the wrong side of a fraction, "fifty one-hundredths" and "two hundred-thousandths" are refused.
- "33 and 1/3" is one number, even in a list, but "1/3 and 2/3" is two. "33-1/3" and "one-hundred" are refused, since the hyphen may join one number or separate two.
- A bare number is a fraction of one in a share, and is in percent in a percentage. In a ratio, odds, a scale or a change it's refused.
- In a share or a percentage a slash is a fraction, unless its numbers total 100, as in 40/60. That's treated like a colon, as any slash in a ratio is. But a "50/50 chance" or risk is even odds, which "50:50" isn't.
- In a share or a percentage, "2/3 in favor" and "1/3 against" are refused, and "a 1/2 split" is left to the caller, since each may be a fraction. "Odds", "ratio" or "part to part" settles them. In odds or a ratio they're terms, with the fraction as a rival.
- A fraction just before a unit has to be below one and in its lowest terms, and its numbers mustn't total 100. So "60/40%" and "25/50 bps" are refused, while "3/8%" and "25/100 of 1%" are read. That's why 33/67 of a percent is written "0 33/67%".
- A dash with no words around it is part to part if its numbers total 100 or the caller says so, and is never part to whole.
- "1 to 10 dilution", "1 part bleach in 10 parts water" and "1 part stock to 10 parts solution" are treated like a bare colon, though a scale field refuses the first two.
- A mix's last part is the whole if its name says only that, as "total", "final volume" and "whole batch" do. "Final" alone, "finished compost", "finished drink" and any other name that starts with "of the whole" are left to the caller, unless they follow "in". Any of these is refused before the last part. "Whole milk" and "of whole milk" are ingredients. "Of the whole" only counts at the start of a name, so "zest of the whole lemon" and "volume of the whole drink" are ingredients too.
- In a mix of three or more, each amount needs its "part" or "parts", unless colons or slashes join them. So "1 part cement to 2 to 3 parts sand" is refused.
- Odds need a direction unless they're even. That includes a bare "1 to 4" in an odds field, and "a million to one chance" in a share.
- Where odds run against, uneven terms with "risk" or "probability" are refused as ambiguous if they're joined by "to", a dash, "for every" or the like, or if the word is in a part's name and nothing else settles them. "Odds" or a word for a direction settles them. "A 4-7 chance" is a bet, and where odds run in favor "a 1 to 250 risk" is 1 in 251. There, "a million to one risk" is a near certainty, with the small risk as its rival.
- Before the numbers, "for" and "on" only count after "odds" or as a label, as in "for: 2:1". So "risk for 1:4" is refused, and so is a dilution with any word for a direction.
- "On" marks a favorite, so "2 to 1 on" and "1/2 on" are the same. Decimal and moneyline odds aren't read, and nor are odds ratios and risk ratios.
- The slashes of a ratio all have spaces beside them, or none does, so "1/3 / 2/3" is refused.
- A term of a ratio may be zero, but not all of them. Neither side of a scale may be.
- A word that makes a scale field refuse "1:4" makes it refuse "1 in 4", "25%" and "a quarter" too. So "20% mix", "1 chance in 4" and "1 part in 4 parts" are another kind of proportion, but "1 part in 4" is 1:4. It reads "1 part stock in 10 parts solution" and "scale 1 in 4 risk", as it does the same words around a colon.
- In a scale of two lengths the model comes first, so "1 cm = 1 mm" enlarges. If the first is the longer and is in feet or a larger unit, it's the ground in "8 feet to the inch" and "1 km = 4 cm". "1 m = 1 cm" could be either and is refused, but "1 m represents 1 cm" is read.
- In a split, bare numbers are in percent, unless they're all below one. There's at most one remainder, which may stand anywhere and may be nothing.
- A split with no remainder that falls short, such as 33/33/33, is refused as underfull. With colons, as in 1:1:1, the numbers are weights, and asking for a split counts as saying that they're parts.
- A split keeps to one separator, apart from a closing "and the rest". Slashes separate parts where they can, so 1/4/rest is 1%, 4% and 95%, with a quarter as its rival.
- Where a split is just a remainder and one fraction with no unit, whose numbers both have two digits, those two percentages are a rival if they fit in the whole. So "33/34 and the rest" may be 33%, 34% and 33%.
- "Up 5%" is relative when nobody says, with 5 points as its rival. "Up 2 ppm" is in points in any field, with the relative change as its rival. "Relative" or "absolute" settles either, and leaves no rival.
- A change may be in ppm, ppb, ‰, per mille, permille or per mil, but "up 2 parts per million" and "up 2 per thousand" are refused.
- A change with no sign is a rise. "Down -5%" is a fall, and "down +5%" is refused. "Up a quarter" is relative, and is refused in a field where percent means points.
- A change from one rate to another is given in the field's measure, with the other as its rival. From zero or below, it's only given in points. "From 4 to 5%" starts at 4%, but "from 1/4 to 1/2%" and "from 1/2% to 1/4" are refused, since their 1/4 may be 25%.

### Names
- A split's part may have a name before its amount, with an optional colon, or after it, with an optional "to". Every part has one name, or none has. Named parts are separated by commas, "and", "&", ";", "+" or "plus". There, an "&" that touches a letter on both sides is refused, as in "S&P" and "Ann half&Bob half". "Half&half" is two halves, with or without a closing list.
- The amounts are read or refused as they would be without the names, but a bare number straight before its name, as in "20 kg cement", needs a unit. An amount takes every word that it can, so "Plan A half" gives a half to "plan", and "1/2 BP shares, rest cash" gives half a basis point to "shares". "1/2 to BP shares" is a half.
- A split with no other names may end with one name for each part, joined by "to", slashes, colons, commas or "and". So may a ratio whose terms are joined by colons, slashes or "to", which is then read as the same mix in parts. No other field accepts either form.
- A ratio with a slash anywhere in its terms is refused as another kind if a name after a comma or "and" starts with the word "rest", "remainder" or "balance", with or without "the". So "2/3 oil and the rest vinegar" is only a split, but "20/10 work/rest" and "1:2 work and rest" are ratios.
- In a ratio or a split, a closing "v/v" is "by volume" and "w/w" is "by weight", even in brackets or before other closing words, as in "1:10 v/v dilution". Anywhere else they're refused, as in "1:10 v/v ethanol", and "w/v" always is. No other field reads them.
- A closing list that repeats a name is contradictory, but a mix in parts may repeat one. A list whose first name is just "dilution", "risk", "chance" or "scale", with a comma after it, is refused.
- A mix keeps the names that were written. So the ratio "1:5 syrup to total" is 1:4 with the names "syrup" and "total", though the 4 is what's left after the syrup.
- The count of names never picks a reading, so "1/4/rest Ann, Bob" is refused. A named reading keeps only the rivals that have as many parts as it has.
- Names come back in lower case, without an opening "of" or "of the". README.md lists the words that they can't contain. A split's name can't start with "of the whole", and the same name twice in a split is contradictory.
- A name can't start with letters that touch a number's last figure, as in "10k doctors", "½k" and "1/3rd Ann", or with "hundred" straight after a number. The refusal points to that word. A unit or a heading may touch the number, as in "25bps fee", and a name may touch a "%".
- No other word is kept out of a split's names. So "final" is a part in "midterm 40%, final 60%", "overall" is one in "Ann 30%, Bob 20%, overall 50%", so is "whole" in the split "1:5 syrup to whole", and "Ann minus 5%, rest to Bob" gives 5% to "ann minus".
- A name may have a hyphen or an apostrophe between two letters, and a curly apostrophe comes back straight. A hyphen before a number still separates, as in "1 part oil-four parts water". One before "point", "percent", "per-cent" or "basis", or after "odds", comes back as a space.
- The words on each side of a hyphen or an apostrophe count, so "total-volume" is a mix's whole, and "sub-total" is refused in a split. A closing list that would be just one name is divided at "-to-", as in "2:1 resin-to-hardener".
- Straight before the first name, "split", "mix", "ratio", "by volume" and "by weight" describe the proportion, and so does a word such as "blend" in "blend of", or in an opening "blend:". So the first name in "Split peas 60%, rice 40%" is "peas". Otherwise such a word or an article belongs to the name, as in "Mixed nuts 60%, raisins 40%" and "A 60%, B 40%".

### Sharing out
- A split or a ratio gives one amount for each part, in order. They're exact unless the caller gives a step.
- With a step, each part gets its exact amount rounded down to whole steps. The steps left over go one each to the parts that lost most by that, and ties go to the earlier part. The remainder is a part like any other.
- A caller may ask that no part be left out. Then each part that was rounded down to nothing gets one step, unless its exact amount is nothing. With no step, asking changes nothing.
- Each such step comes from the part with two steps or more whose amount, less its exact amount, is greatest. In a tie it comes from the later part.
- That request is refused if there are fewer steps than parts that are due something, or if the part that gave a step would be left a whole step or more short of its exact amount, as in 10 by 98/1/1. The message says which. A bad step or amount is refused first.
- A negative amount gives the positive amount's answer with every sign turned.
- A step of zero or less is out of range. An amount that isn't a whole number of steps is refused, and never rounded.
- One part's amount and its position, counted from 0, give the exact amounts of all the parts. A part that's nothing, or that doesn't exist, is out of range.
