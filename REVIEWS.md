# Reviews

## 2027-01-08, at 401918e

### What was tried
Everything went through the public calls, from a caller that isn't committed.
- Over 300 texts by hand, across all seven readers, including the gaps that README.md and NOTES.md name. The bugs below came from these.
- 200,000 cases of `share_out`, with and without `no_part_left_out`, against a separate model of the ticket's method and rule 11. They had many ties, zeros, refunds and 40-digit amounts. All agreed.
- 30,000 shares built from a known answer, in words and figures, and 30,000 cases of `to_fixed` and `to_float`. All were right. Of 90,000 written forms, all read back but the 20 in question 6.
- 100,000 splits with and without names. About 200 differed, and in each of the 20 that were looked at, the text with no names had a single number such as "30 and 1/2".
- 600,000 jumbled texts against the version before names. None panicked, and none that was accepted then has another answer now.
- Splits and mixes of 40,000 parts, and a number of 120,000 digits. Each took under half a second.

### Bugs, worst first
Each is a wrong answer with no refusal and no rival. Each main example was refused before a ratio could end with names.

1. **A fraction followed by "the rest" is read as two terms of a ratio.**
   - Input: `read_ratio("2/3 oil and the rest vinegar", compares)`, with either `compares`.
   - Right: 2:1, or a refusal. The text says that two thirds is oil, and `read_split` reads it so.
   - Got: 2:3, with the names "oil" and "the rest vinegar". That's 40% oil, so the smaller part has become the larger.
   - Likewise `1/4 oil, rest water` and `1/4 oil, balance water` give 1:4 for 1:3, and `1/2 percent salt, rest water` gives 1:2, which is a third salt for 0.5%.

2. **A note after a colon form is taken for two ingredients, and overrides the caller.**
   - Input: `read_ratio("1:10 v/v", :part_to_whole)`.
   - Right: 1:9, or a refusal. "v/v" is a laboratory's "by volume", and `1:10 by volume` gives 1:9, with 1:10 as its rival. Nothing in the text says part to part, and the caller said the opposite (rule 3).
   - Got: 1:10, part to part, with the names "v" and "v".
   - Likewise `1:10 w/v`, `1:10 dilution v/v`, `1:10 dilution, freshly made` and `1:4 risk, lifetime`, though NOTES.md says that "dilution" and "risk" settle nothing. `1:100 scale, printed` is read as a mix, and `read_split` takes `1:4 risk, lifetime` for 20% and 80%.

3. **"The whole" is taken for an ingredient.**
   - Input: `read_ratio("1:5 syrup to the whole", compares)`, with either `compares`.
   - Right: 1:4. NOTES.md says that a mix's last part is the whole if its name says only that. `1:5 syrup to whole` and `1 part syrup to 5 parts of the whole` both give 1:4.
   - Got: 1:5, part to part, so the syrup is a sixth and not a fifth, even when the caller also says `:part_to_whole`.
   - Likewise `1:4 girls to the whole class` gives 1:4. `5:1 the whole to syrup` gives 5:1, where `5:1 whole to syrup` is refused.

4. **The end of a number is taken for the start of a name.**
   - Input: `read_ratio("1:10k doctors to patients", :part_to_part)`.
   - Right: 1:10000, or a refusal, as `1:10k` gets (rules 1 and 12).
   - Got: 1:10, with the names "k doctors" and "patients".
   - Likewise `1:3 hundred doctors to patients` gives 1:3, though `1:3 thousand doctors to patients` gives 1:3000. `read_split` gives the same numbers.

### For the owner to decide
These follow README.md or NOTES.md, but could hurt a user.

1. **Should 10 seats by 98/1/1 be 8, 1, 1?** The ticket's method gives that, and the program refuses it to keep rule 11. It also refuses 10 by 90/5/5, and 50 by 97/1/1/1, so the request fails for many of the callers who need it most. This is NOTES.md's open question.
2. **Should a fraction before a measure be a share of the whole?** The split `1/2 tsp salt, rest water` is 50% salt, though `2 tsp salt, rest water` is refused. The ratio `2 to 3 cups, sifted` is 2:3.
3. **Should words that change an amount be able to join a name?** `40% cash, half of remaining bonds, rest stocks` is 40%, 50% and 10%, where its writer meant 40%, 30% and 30%. `Ann below 60%, rest Bob` is exactly 60%. `60/40 split between Ann and Bob` has the right numbers, but the name "between ann".
4. **Should an amount take the end of a name?** `Child 1 1/3, rest to wife` gives "child" 1 1/3%, `Tranche 1 250 bps, rest to cash` gives 12.5%, and `1/2 BP shares, rest cash` gives 0.005%. None has a rival.
5. **Should a split and a ratio disagree on a whole?** `1:5 syrup to whole` is a sixth as a split, and a fifth as a ratio. As a split, `5:1 whole to syrup` has a part called "whole".
6. **Should every written form read back?** `forms().fraction` writes 1 in 99 as `1/99`, which `read_share` refuses as ambiguous. So it does for each of the 20 fractions whose numbers total 100.
7. **Should a long shot become a near certainty, with the likely meaning only as a rival?** That happens to `a million to one risk` where odds run in favor, and to `a 1 to 250 chance` where they run against.
8. **Should the package limit a text's size?** Reading and sharing out a ratio of unlike fractions took 0.4 s at 10 KB, and 77 s at 100 KB. README.md leaves the limit to the caller.
