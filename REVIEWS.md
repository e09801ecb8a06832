# Reviews

The bugs in the two reviews of 2027-01-08 are fixed, apart from the three that README.md gives under "Limits". The owner settled their questions as the program answered them then.

## 2027-01-08, at 401918e

### What was tried
Everything went through the public calls, from a caller that isn't committed.
- Over 300 texts by hand, across all seven readers, including the gaps that README.md and NOTES.md name. The bugs below came from these.
- 200,000 cases of `share_out`, with and without `no_part_left_out`, against a separate model of the ticket's method and rule 11. They had many ties, zeros, refunds and 40-digit amounts. All agreed.
- 30,000 shares built from a known answer, in words and figures, and 30,000 cases of `to_fixed` and `to_float`. All were right. Of 90,000 written forms, all read back but the 20 in question 6.
- 100,000 splits with and without names. About 200 differed, and in each of the 20 that were looked at, the text with no names had a single number such as "30 and 1/2".
- 600,000 jumbled texts against the version before names. None panicked, and none that was accepted then has another answer now.
- Splits and mixes of 40,000 parts, and a number of 120,000 digits. Each took under half a second.

### Bugs, worst first
Each is a wrong answer with no refusal and no rival. Each main example was refused before a ratio could end with names.

1. **A fraction followed by "the rest" is read as two terms of a ratio.**
   - Input: `read_ratio("2/3 oil and the rest vinegar", compares)`, with either `compares`.
   - Right: 2:1, or a refusal. The text says that two thirds is oil, and `read_split` reads it so.
   - Got: 2:3, with the names "oil" and "the rest vinegar". That's 40% oil, so the smaller part has become the larger.
   - Likewise `1/4 oil, rest water` and `1/4 oil, balance water` give 1:4 for 1:3, and `1/2 percent salt, rest water` gives 1:2, which is a third salt for 0.5%.

2. **A note after a colon form is taken for two ingredients, and overrides the caller.**
   - Input: `read_ratio("1:10 v/v", :part_to_whole)`.
   - Right: 1:9, or a refusal. "v/v" is a laboratory's "by volume", and `1:10 by volume` gives 1:9, with 1:10 as its rival. Nothing in the text says part to part, and the caller said the opposite (rule 3).
   - Got: 1:10, part to part, with the names "v" and "v".
   - Likewise `1:10 w/v`, `1:10 dilution v/v`, `1:10 dilution, freshly made` and `1:4 risk, lifetime`, though NOTES.md says that "dilution" and "risk" settle nothing. `1:100 scale, printed` is read as a mix, and `read_split` takes `1:4 risk, lifetime` for 20% and 80%.

3. **"The whole" is taken for an ingredient.**
   - Input: `read_ratio("1:5 syrup to the whole", compares)`, with either `compares`.
   - Right: 1:4. NOTES.md says that a mix's last part is the whole if its name says only that. `1:5 syrup to whole` and `1 part syrup to 5 parts of the whole` both give 1:4.
   - Got: 1:5, part to part, so the syrup is a sixth and not a fifth, even when the caller also says `:part_to_whole`.
   - Likewise `1:4 girls to the whole class` gives 1:4. `5:1 the whole to syrup` gives 5:1, where `5:1 whole to syrup` is refused.

4. **The end of a number is taken for the start of a name.**
   - Input: `read_ratio("1:10k doctors to patients", :part_to_part)`.
   - Right: 1:10000, or a refusal, as `1:10k` gets (rules 1 and 12).
   - Got: 1:10, with the names "k doctors" and "patients".
   - Likewise `1:3 hundred doctors to patients` gives 1:3, though `1:3 thousand doctors to patients` gives 1:3000. `read_split` gives the same numbers.

### For the owner to decide
These follow README.md or NOTES.md, but could hurt a user.

1. **Should 10 seats by 98/1/1 be 8, 1, 1?** The ticket's method gives that, and the program refuses it to keep rule 11. It also refuses 10 by 90/5/5, and 50 by 97/1/1/1, so the request fails for many of the callers who need it most. This is NOTES.md's open question.
2. **Should a fraction before a measure be a share of the whole?** The split `1/2 tsp salt, rest water` is 50% salt, though `2 tsp salt, rest water` is refused. The ratio `2 to 3 cups, sifted` is 2:3.
3. **Should words that change an amount be able to join a name?** `40% cash, half of remaining bonds, rest stocks` is 40%, 50% and 10%, where its writer meant 40%, 30% and 30%. `Ann below 60%, rest Bob` is exactly 60%. `60/40 split between Ann and Bob` has the right numbers, but the name "between ann".
4. **Should an amount take the end of a name?** `Child 1 1/3, rest to wife` gives "child" 1 1/3%, `Tranche 1 250 bps, rest to cash` gives 12.5%, and `1/2 BP shares, rest cash` gives 0.005%. None has a rival.
5. **Should a split and a ratio disagree on a whole?** `1:5 syrup to whole` is a sixth as a split, and a fifth as a ratio. As a split, `5:1 whole to syrup` has a part called "whole".
6. **Should every written form read back?** `forms().fraction` writes 1 in 99 as `1/99`, which `read_share` refuses as ambiguous. So it does for each of the 20 fractions whose numbers total 100.
7. **Should a long shot become a near certainty, with the likely meaning only as a rival?** That happens to `a million to one risk` where odds run in favor, and to `a 1 to 250 chance` where they run against.
8. **Should the package limit a text's size?** Reading and sharing out a ratio of unlike fractions took 0.4 s at 10 KB, and 77 s at 100 KB. README.md leaves the limit to the caller.

## 2027-01-08, at cf00a9d

The code is the same as in the review above, so its bugs and questions stand. That review dwelt on names and sharing out, and this one on slashes, words that meet, scales, odds and changes.

### What was tried
Everything went through the public calls, from a program that imports the package and isn't committed.
- About 200 texts by hand, many of them in several fields.
- 17 of the words that describe a proportion, alone and in every pair, after 40/60, 50/50 and 60/40, to see where a slash is accepted though a colon is refused. That gave bug 2.
- 30,000 each of scales in two lengths, changes, odds and mixes in parts, built from a known answer, with fractions, mixed numbers and grouped thousands. All were right.
- 60,000 printed splits, ratios, scales and changes. All read back the same.
- Long runs of changes, against Python's exact fractions. That gave bug 5.

### Bugs, worst first
The first four are wrong answers with no refusal and no rival.

1. **A point that groups thousands gives an answer 1,000 times too large.**
   - Input: `read_scale("1/25.000")` and `read_share("a 1/10.000 risk")`.
   - Right: a refusal. NOTES.md refuses "1:25.000", since the point may group thousands. `1 / 25.000`, `scale 1/50.000` and `1 in 10.000` are refused for that too.
   - Got: the scale 1:25, and a risk of 1 in 10.
   - Likewise `1/1.000 dilution` is 100% as a share, and 1:0 as a ratio. Percentages and odds have it too.

2. **A 50/50 split is read as the whole.**
   - Input: `read_share("a 50/50 split of the total")` and `read_share("a 50/50 split in favor")`, with no `compares` or with `:part_to_part`.
   - Right: a half, or a refusal. The text calls it a split, and `a 50/50 split` is a half. NOTES.md says that a slash whose numbers total 100 is treated like a colon, and `a 40:60 split in favor` is refused.
   - Got: 100% for both. As a ratio, each is 1:0.
   - Likewise `a 40:60 split of the total` and `a 40/60 split in favor` give two thirds, though `40/60 split` and `40/60 in favor` are each 40%. `read_percentage("a 60/40 split in favor")` is 150%.

3. **A unanimous vote is read as a tie.**
   - Input: `read_share("12/12 in favor")`.
   - Right: the whole, or a refusal. NOTES.md refuses "2/3 in favor" since it may be a fraction. So are `0/12 in favor` and `11/12 in favor`, and a plain `12/12` is the whole.
   - Got: 1 in 2.
   - Likewise `100/100 in favor`, `10/10 for` and `9/9 against`. As a percentage, `12/12 in favor` is 50%. As odds or a ratio it lacks the fraction as a rival, which `11/12 in favor` has.

4. **The ending of "1/3rd" becomes a name, or the start of one.** This is akin to bug 4 above, but here each part has its own name, and the numbers are right.
   - Input: `read_split("1/3rd Ann, 2/3rds Bob")`.
   - Right: the names "ann" and "bob", or a refusal, as `Ann 1/3rd, rest Bob` gets.
   - Got: the names "rd ann" and "rds bob".
   - Likewise `1/3rd and 2/3rds`, which names nobody, has the names "rd" and "rds".

5. **Compounding a long run of changes takes minutes.**
   - Input: start from 100%, and `apply` 10,000 changes in turn, as for 40 years of daily returns. Change `i`, counted from 0, is `up 0.NN%` if `i` is even and `down 0.NN%` if it's odd, where NN is `(i * 37 + 11) % 89 + 10`.
   - Right: about 85.4%, in seconds at most. Python's exact fractions take 0.7 s. Each text is about ten bytes, so README.md's advice to limit a text's size doesn't help.
   - Got: that answer, after 210 s. 1,000 changes took 0.6 s, 2,500 took 5 s, and 5,000 took 32 s.

### For the owner to decide
These could be deliberate, but could hurt a user. None of the answers has the likely meaning as a rival.

1. **Should a decimal elsewhere in the text let a point that groups thousands through?** `25 per 100.000` is refused, but `2.5 per 100.000` is 1 in 40, and `0.5 per 1.000` is a half. The percentage `1.000 ppm` is 1 ppm.
2. **Should "¼" mean something other than "1/4" in odds and ratios?** Word processors swap the one for the other. Where odds run against, `odds of 1/4` is an 80% chance, and `odds of ¼` is 25%. Part to part, the ratio `3/4` is 3:4, and `¾` is 3:1.
3. **Should a later slash in a mix divide?** `1 part cement/2/3 parts gravel` is 3:2, with two thirds of a part of gravel. With colons it's 1:2:3, and NOTES.md lets slashes join bare amounts too.
4. **Should the ground come first only in feet or a larger unit?** `100 m to the cm` is 1:10000, but `50 cm to the cm` is a 50:1 enlargement, and `48 inches to the inch` is 48:1.
5. **Should more words name a mix's whole?** `1 part syrup to 5 parts combined` is 1:5, and so it is with `all together` or `of a whole`. With `in all`, the syrup is a fifth.
6. **Should two rates share a unit but not a "hundred"?** `from two to three hundred basis points` starts at 2 basis points, so it's a rise of 14,900%.
