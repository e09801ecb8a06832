# proportions

A Stet package that reads `3:2`, `one in five`, `12.5%`, `40 basis points`, `3 to 1 against` and `60/30/rest` as exact fractions, and keeps part-to-part and part-to-whole meanings apart.

Add it to your program with `stet add DIR local/proportions`, where DIR is this folder.

```stet
import local/proportions { Fraction }

fn main() {
  // A mix, a map and a risk can all be written 1:4, so you say which one a field holds.
  mix = proportions.read_ratio("1:4", :part_to_part).value
  map = proportions.read_scale("1:4").value
  risk = proportions.read_share("1:4", :part_to_whole)
  Console.print("{mix.split}")                 // 20%, 80%
  Console.print("{map.to_real(Fraction(3))}")  // 12
  Console.print(risk.value.forms().odds)       // 3 to 1 against
  for rival in risk.rivals {
    Console.print("or {rival.value} ({rival.meaning.description})")  // or 1 in 5 (part to part)
  }

  // A refusal's message is meant for the person who wrote the text.
  for text in ["60/30/rest", "60/50/rest"] {
    split = proportions.read_split(text) catch refusal {
      Console.print("{refusal}")  // the parts are 10% more than the whole
      continue
    }

    Console.print("{split.value}")  // 60%, 30%, 10%
  }

  // Shared out to the cent, the amounts still total 10.05. Rounding each would give 10.06.
  heirs = proportions.read_split("Ann 60%, Bob 30%, rest to Cy")
  for at, amount in heirs.value.share_out(Fraction(1005, 100), step: Fraction(1, 100)) {
    Console.print("{heirs.names[at]} {amount.to_fixed(2)}")  // ann 6.03, bob 3.02, cy 1.00
  }

  rate = proportions.read_percentage("20%").value
  Console.print("{proportions.read_change("up 5%").value.apply(rate)}")        // 21%
  Console.print("{proportions.read_change("up 5 points").value.apply(rate)}")  // 25%
}
```

To try your own texts, build the demo. With no arguments, it shows some samples.

    stet build demo/main.stet -o tmp/demo
    tmp/demo share "1:4" "one to four"

## The readers

| Call | Reads | Gives |
|-|-|-|
| `read_share(text, compares?)` | `one in five`, `one to four`, `20%`, `two thirds`, `3 per 1,000`, `mix 1:4` | a `Share`, from 0 to 1 |
| `read_percentage(text, compares?)` | `150%`, `-40 bp`, `33 1/3%`, `5‰`, `400 ppm`, or a share | a `Percentage` of any sign and size |
| `read_ratio(text, compares)` | `3:2`, `1:2:3`, `1 part cement to 4 parts sand`, `2:1 resin to hardener` | a `Ratio`, always part to part |
| `read_odds(text, direction?)` | `3 to 1 against`, `2/1 on`, `evens`, `one in four` | `Odds` |
| `read_scale(text)` | `1:25,000`, `4 cm to 1 km`, `4 miles to the inch`, `half scale`, `16:9` | a `Scale`, which has no whole |
| `read_split(text)` | `60/30/rest`, `half, a third and the rest`, `2:1:1`, `Ann 60%, rest to Bob`, `60/40 stocks/bonds` | a `Split` that totals one |
| `read_change(text, percent_means?)` | `up 5%`, `-2pp`, `a 25-basis-point cut`, `from 4% to 5%` | a `Change`, `:relative(_)` or `:points(_)` |

The second argument says what the field means when the wording doesn't. Wording always comes first.
- `compares` is `:part_to_part` or `:part_to_whole`. Without it, a bare `1:4` is refused.
- `direction` is `:against`, as bookmakers quote odds, or `:in_favor`. Without it, a bare `3/1` is refused. A risk isn't a bet, so `:against` doesn't settle `a 1 to 250 risk`. **Where odds run in favor, `a million to one risk` is a near certainty,** and the small risk that its writer probably meant is only a rival.
- `percent_means` is `:relative`, unless you pass `:points`. It doesn't apply to an amount in ppm, ppb or per mille, so `up 2 ppm` takes 420 ppm to 422 ppm.

Each returns a `Reading`, with the `value`, the `meaning` that was used, any `rivals` that the writer could have meant instead, and the `names` of the parts. Or it fails with a [`Refusal`](refusal.stet). `:ambiguous` holds the shares to choose from, which are none for a scale, and `:overfull` holds the excess.

A ratio or a split may close with `v/v` or `w/w`, which mean "by volume" and "by weight", and don't say what a colon compares. `w/v` is refused.

Weights can't have a remainder, so the split `2:1:1` is a half and two quarters, but `2:1:rest` is in percent: 2%, 1% and 97%.

It reads English, with a decimal point, and refuses `1:25.000` and `1/25.000`, where the point may group thousands. Numbers may be any length, so limit the size of untrusted text. A usual field takes about 7 µs, and the slowest that we found, a ratio of unlike fractions, took 0.3 s at 10 KB and 45 s at 100 KB.

## Names

A split's parts may each have a name, before the amount or after it: `Ann: 60, 30% Bob and the rest to Cy`. A bare number straight before its name, as in `20 kg cement`, is refused as needing a unit. Or a split or a ratio may end with one name for each part: `2:1:1 Ann, Bob and Cy`. Such a ratio is read as the same mix in parts, so `1:5 syrup to total` is 1:4. Its names are still "syrup" and "total", though the second part is what's left after the syrup. A last name that's just "final", as in `40:60 midterm to final`, may be a part or the whole, and is left to `compares`.

Names come back in lower case. They're made of letters, and may have a hyphen or an apostrophe between two of them. No name can contain these words, so `Max 60%, Bob 40%` is refused:

| Where | Words |
|-|-|
| In any name, since amounts are exact | `max`, `maximum`, `min`, `minimum`, `about`, `approx`, `approximately`, `roughly` |
| In any name, since they're numbers | `zero` to `nineteen`, `twenty` to `ninety`, `half`, `quarter`, and `third`, `fourth` and so on to `billionth` |
| In any name, unless they're hyphenated, as in `mother-in-law` | `to`, `in`, `out`, `per`, `for`, `with`, `and`, `plus`, `or`, `not`, `by`, `at`, `on`, `against`, `part`, `parts` |
| In a split's names | `rest`, `remainder`, `balance`, `total`, `each`, `than`, `under`, `over` |

Other words become part of a name, so `4 parts water tops` is exactly four parts of "water tops". But an amount takes every word that it can, so `1/2 BP shares` is half a basis point, and `Million Fund 60%` is refused.

These are refused too, since they may not be names:
- Letters that touch a number's figures, and a `hundred` straight after a number: `1:10k doctors to patients`, `1/3rd Ann, 2/3rds Bob`.
- A remainder after a comma or "and", in a ratio that has a slash: `2/3 oil and the rest vinegar`. Read that as a split.
- A closing list that repeats a name, or opens with just `dilution`, `risk`, `chance` or `scale` and a comma: `1:10 vol/vol`, `1:10 dilution, freshly made`.
- An `&` between two letters, where each part has its own name: `60% S&P 500, 40% bonds`.

**Other remarks can't be told from names, and names overrule `compares`.** So `1:10 bleach, freshly made` is one part "bleach" to ten parts "freshly made", with no rival, even in a part-to-whole field. Show the writer the `names` that were read.

**An opening "split" is a heading, and isn't taken as part of the name.** So `Split peas 60%, rice 40%` has the names "peas" and "rice". To keep the word, put the amount first: `60% split peas, 40% rice`.

## Sharing out

A `Split` and a `Ratio` both have these. Each returns a `Fraction` for each part, in order, or fails with a `Refusal`.

- `share_out(amount, step?)` divides an amount. With no step, the answers are exact. With one, such as a cent, a seat or 5 grams, each part is rounded down to whole steps. The steps left over go to the parts that lost most by that, and ties go to the earlier part. A negative amount gives the same answers with their signs turned. A step of zero or less is `:out_of_range`, and an amount that would have to be rounded is `:not_whole_steps`.
- `share_out(amount, step, no_part_left_out: true)` then gives one step to each part that's due something and got nothing, from the part that can best spare it. So 10 seats by 66/30/4 are 6, 3 and 1, and not 7, 3 and 0. It's refused as `:too_few_steps` if there are fewer steps than parts that are due something, and as `:no_step_to_spare` if the giver would be left a step or more short of its exact amount, as in 10 seats by 98/1/1.
- `amounts_given(at, amount)` starts from the amount of the part at position `at`, counted from 0. For 1:2:4, 25 kg of part 0 gives 25, 50 and 100. A part that's nothing, or that doesn't exist, is `:out_of_range`.

For an amount too large for an `Int`, use `Fraction.from_integer`.

## Conversions

| From | To |
|-|-|
| `Share` | `fraction`, `rest()`, `percentage()`, `ratio()`, `odds()`, and `forms()`, which has each as text |
| `Percentage` | `fraction`, `percent()`, `basis_points()`, `share()`? |
| `Ratio` | `terms()`, `shares()`, `split` |
| `Odds` | `chance`, `against()`, `in_favor()`, `decimal_odds()`? |
| `Scale` | `factor`, `percent()`, `to_real(length)`, `to_model(length)` |
| `Split` | `parts`, `shares()`, `ratio()` |
| `Change` | `apply(base)`, `to_points(base)`, `to_relative(base)`? |
| `Fraction` | `add`, `sub`, `mul`, `div`?, `compare` and `to_decimal()`? are exact. `to_fixed(places)` and `to_float()`? round. |

A `?` marks a result that may be none.

## Limits

- The ratio `1:5 syrup to the whole` is 1:5, with "the whole" as an ingredient. Write `1:5 syrup to total` for 1:4.
- The shares `a 50/50 blend of the total` and `a 50/50 mix in favor` are 100%, with no rival. Write `a 50/50 split` for a half.
- `m/v`, `v/w` and `wt/vol` are taken for two names, so `1:10 m/v` is 1:10 even in a part-to-whole field.
- `12/12 in favor` is even odds, and not a unanimous vote.
- Applying thousands of changes in turn can take minutes, since the exact fraction keeps growing. 10,000 small ones took 210 s.

## What's proved

The proofs cover the calls that return. That each call ends, and doesn't panic, is only tested.

### Of every value, wherever it came from
- A split totals exactly one, and has no negative part. A share is from nothing to the whole.
- Adding, subtracting, multiplying, dividing and comparing fractions is exact. A fraction is always in its lowest terms, so two are `==` exactly when they have the same value.
- A share is the same proportion as a percentage, odds or a ratio, and so is a split as a ratio or a list of shares. `percent()`, `basis_points()` and `decimal_odds()` are exact.
- `Split.by_weights` gives each weight its exact part of their total, and refuses only a negative weight or a total of zero. A ratio's `terms()` are in the ratio of its parts. That they're the smallest such numbers is only tested.
- The amounts from `share_out` total exactly the amount given. With no step, each is exactly its part. With one, each is a whole number of steps, and less than one step from its exact part. Without `no_part_left_out`, it refuses just a step of zero or less, and an amount that isn't a whole number of steps.
- With `no_part_left_out` and a step, every part that's due something gets at least one step, and the amounts still keep those rules. A good step and amount are refused only if no answer could do both, as with 10 seats by 98/1/1.
- `amounts_given` gives the known part its amount, and the others theirs in exact proportion. It refuses just a part that's nothing or doesn't exist.
- A scale's factor is the model over the real thing. `to_model` multiplies by it, and `to_real` divides.
- A change in points is added to a rate, and a relative change multiplies it by one plus its amount. `Change.between` leads from the one rate to the other, and `to_points` and `to_relative` keep a change's effect on its base.

### From the words of a text
- If a text is parsed as a colon form and the caller doesn't say what it compares, `read_share` and `read_percentage` refuse it unless it has one of the words that NOTES.md lists, whatever its numbers are. Finding the colon, and what each of those words means, are only tested. So are the texts that have such a word and are still refused, such as `1 part : 10`.

### From the numbers, units and wording that the parser found
These rules start from what the parser found, so they don't rule out a misread text, such as those under [Limits](#limits). The parser is only tested. So is the code in each reader that passes on what it found, apart from `read_split` on a text with a remainder and no names.
- **Numbers.** Once a decimal's digits and its point are found, its value is exact, however long it is.
- **Shares.** A plain *a* to *b* and *a* in *a + b* are accepted, and both give exactly *a* / (*a* + *b*), unless both numbers are zero. A bare colon is refused, or has the reading that the caller gave. A number with a unit other than points keeps its worth, and is accepted exactly when it's from nothing to the whole.
- **Percentages.** *a* to *b*, *a* in *b* and a bare colon are read as they are in a share. A number with a unit keeps its worth, and may be negative or above 100%, but percentage points are refused. A bare number is in percent, and a plain *a*/*b* is that fraction unless its numbers total 100.
- **Ratios.** Part to part, each part is its term over the sum of the terms. Part to whole, *a*:*b* is *a* / *b* and the rest, and is refused if *a* is the larger. The caller's `compares` applies to a bare colon or slash, but a plain "to" is always part to part, and wording comes first.
- **Odds.** *a* to *b* against is the chance *b* / (*a* + *b*), in favor it's *a* / (*a* + *b*), and "on" gives the larger of the two. The caller's direction applies to plain odds such as `3/1`, and uneven odds are refused if nobody gives one. A chance such as 25% is never turned around. In a risk with no "odds", "against" or "on", the first number always counts the times that it happens, even in `a million to one risk`. Which risks are refused as ambiguous is only tested, and so is a "risk" in a part's name.
- **Scales.** A plain *a*:*b* is accepted if both are above zero, and has the factor *a* / *b*. What's worded as a scale is never read as a share, a percentage, a ratio or odds. What's worded as a risk or a mix is never read as a scale, unless it's also called one. Which words count for that is only tested.
- **Splits.** `read_split` gives the parts that were written, in their order, with the rest in its place. With a remainder, it refuses them as overfull if they total more than one, and otherwise accepts them. That doesn't cover a text with a part that's negative, is in points or has no clear unit, such as the 30 of `1/2, 30, rest`. Only weights, such as 2:1:1, are ever scaled to fit.
- **Names.** Once a split's names have been told from its amounts, they change none of its numbers. It has one name for each part, in the order found, with no two alike, and each rival has as many parts. The search for names never changes the value of a text that's complete without any, such as `60/30/rest`. **Adding names to a ratio can change its value,** since they count as wording: with `:part_to_whole`, `1:10` is 1:9, but `1:10 bleach to water` is 1:10.
- **Changes.** An amount keeps its size and its sign. One in points or basis points is never relative, and one in percent is in points only if the wording or the caller says so. One in ppm, ppb or per mille is relative only if the wording says so, and has the relative change as its rival unless it's zero or the wording names a measure. Every reading of "from *a* to *b*" leads from *a* to *b*, and a fraction with no unit is never paired with a rate that has one.

### Only tested
- The rest of the parsers, including where one number ends and the next begins, which of a scale's two lengths is the model, which part of a mix is its whole, and which words mean a fall.
- Telling a name from an amount or a passing remark, pairing names with parts, which words and hyphens a name may have, and reading a ratio with names as a mix.
- That a number which is unclear beside a colon is refused in a fraction, and that letters which touch a number never start a name.
- Reading `v/v` and `w/w`, and that "of the total" changes nothing in `a 50/50 split of the total`.
- Ratios and shares that are written with a dash or as odds, and shares with a slash.
- In `share_out`, which parts get the steps left over, which part gives one up, that a refund mirrors the payment, and whether a refusal is `:too_few_steps` or `:no_step_to_spare`. These are tested against a slow model.
- Rivals, apart from what's said above, a reading's `meaning`, a mix's `names` and what a refusal holds.
- The written forms and reading them back, and the rounding in `to_fixed` and `to_float`.

One thing is checked on every call: that a parser doesn't step outside its text.
