# proportions

This Stet package reads the proportions that people type, such as `3:2`, `one in five`, `12.5%`, `40 basis points`, `3 to 1 against` and `60/30/rest`. It turns them into exact fractions that your program can convert and calculate with.

The same text can mean different things. A mix of 1:4 compares a part with another part, so the first is a fifth. A risk of 1:4 may compare a part with the whole, and be a quarter. A map's 1:4 has no whole at all. So you say what kind of proportion a field holds, and the package tells you what else the writer could have meant, or refuses a text that's unclear.

## Reading a text

Add the package to your program with `stet add DIR local/proportions`, where DIR is this folder. Then call the reader for your field. This program runs as it stands, and the comments show what it prints.

```stet
import local/proportions { Fraction }

fn main() {
  // A mix, a map and a risk can all be written 1:4, so you say which one a field holds.
  mix = proportions.read_ratio("1:4", :part_to_part).value
  map = proportions.read_scale("1:4").value
  risk = proportions.read_share("1:4", :part_to_whole)
  Console.print("{mix.split}")                 // 20%, 80%
  Console.print("{map.to_real(Fraction(3))}")  // 12
  Console.print(risk.value.forms().odds)       // 3 to 1 against

  // A rival is something else that the writer could have meant.
  for rival in risk.rivals {
    Console.print("or {rival.value} ({rival.meaning.description})")  // or 1 in 5 (part to part)
  }

  // A refusal's message is meant for the person who wrote the text.
  for text in ["60/30/rest", "60/50/rest"] {
    answer = "{proportions.read_split(text).value}" catch refusal { "{refusal}" }
    Console.print(answer)  // 60%, 30%, 10%, and then: the parts are 10% more than the whole
  }

  // Shared out to the cent, the amounts still total 10.05. Rounding each would give 10.06.
  heirs = proportions.read_split("Ann 60%, Bob 30%, rest to Cy")
  for at, amount in heirs.value.share_out(Fraction(1005, 100), step: Fraction(1, 100)) {
    Console.print("{heirs.names[at]} {amount.to_fixed(2)}")  // ann 6.03, bob 3.02, cy 1.00
  }

  // A change in percent isn't a change in percentage points.
  rate = proportions.read_percentage("20%").value
  Console.print("{proportions.read_change("up 5%").value.apply(rate)}")        // 21%
  Console.print("{proportions.read_change("up 5 points").value.apply(rate)}")  // 25%
}
```

Every reader returns a `Reading`. Its `value` is the proportion, and its `meaning` says how the text was understood. Its `rivals` are the other values that the writer could have meant, and its `names` are those of the parts, if they have any.

If a text can't be read, the reader fails with a [`Refusal`](refusal.stet), which you can show to the writer. The refusal `:ambiguous` holds the shares to choose from, which are none for a scale, and `:overfull` holds the excess.

To try your own texts, build the demo. With no arguments, it shows some samples.

    stet build demo/main.stet -o tmp/demo
    tmp/demo share "1:4" "one to four"

## The readers

| Call | Reads | Gives |
|-|-|-|
| `read_share(text, compares?)` | `one in five`, `one to four`, `20%`, `two thirds`, `3 per 1,000`, `mix 1:4` | a `Share`, from 0 to 1 |
| `read_percentage(text, compares?)` | `150%`, `-40 bp`, `33 1/3%`, `5‰`, `400 ppm`, or a share | a `Percentage` of any sign and size |
| `read_ratio(text, compares)` | `3:2`, `1:2:3`, `1 part cement to 4 parts sand`, `2:1 resin to hardener` | a `Ratio`, always part to part |
| `read_odds(text, direction?)` | `3 to 1 against`, `2/1 on`, `evens`, `one in four` | `Odds` |
| `read_scale(text)` | `1:25,000`, `4 cm to 1 km`, `4 miles to the inch`, `half scale`, `16:9` | a `Scale`, which has no whole |
| `read_split(text)` | `60/30/rest`, `half, a third and the rest`, `2:1:1`, `Ann 60%, rest to Bob`, `60/40 stocks/bonds` | a `Split` that totals one |
| `read_change(text, percent_means?)` | `up 5%`, `-2pp`, `a 25-basis-point cut`, `from 4% to 5%` | a `Change`, `:relative(_)` or `:points(_)` |

The second argument says what the field means when the wording doesn't. Wording always comes first.
- `compares` is `:part_to_part` or `:part_to_whole`. Without it, a bare `1:4` is refused.
- `direction` is `:against`, as bookmakers quote odds, or `:in_favor`. Without it, a bare `3/1` is refused. A risk isn't a bet, so `:against` doesn't settle `a 1 to 250 risk`. **Where odds run in favor, `a million to one risk` is a near certainty,** and the small risk that its writer probably meant is only a rival.
- `percent_means` is `:relative`, unless you pass `:points`. It doesn't apply to an amount in ppm, ppb or per mille, so `up 2 ppm` takes 420 ppm to 422 ppm.

A ratio or a split may close with `v/v` or `w/w`, which mean "by volume" and "by weight", and don't say what a colon compares. A `w/v` is refused.

Weights can't have a remainder, so the split `2:1:1` is a half and two quarters, but `2:1:rest` is in percent: 2%, 1% and 97%.

## Names

A split's parts may each have a name, before the amount or after it: `Ann: 60, 30% Bob and the rest to Cy`. A bare number straight before its name, as in `20 kg cement`, is refused as needing a unit. Or a split or a ratio may end with one name for each part: `2:1:1 Ann, Bob and Cy`. Such a ratio is read as the same mix in parts, so `1:5 syrup to total` is 1:4. Its names are still "syrup" and "total", though the second part is what's left after the syrup. A last name that's just "final", as in `40:60 midterm to final`, may be a part or the whole, and is left to `compares`.

Names come back in lower case. They're made of letters, and may have a hyphen or an apostrophe between two of them. No name can contain these words, so `Max 60%, Bob 40%` is refused:

| Where | Words |
|-|-|
| In any name, since amounts are exact | `max`, `maximum`, `min`, `minimum`, `about`, `approx`, `approximately`, `roughly` |
| In any name, since they're numbers | `zero` to `nineteen`, `twenty` to `ninety`, `half`, `quarter`, and `third`, `fourth` and so on to `billionth` |
| In any name, unless they're hyphenated, as in `mother-in-law` | `to`, `in`, `out`, `per`, `for`, `with`, `and`, `plus`, `or`, `not`, `by`, `at`, `on`, `against`, `part`, `parts` |
| In a split's names | `rest`, `remainder`, `balance`, `total`, `each`, `than`, `under`, `over` |

Other words become part of a name, so `4 parts water tops` is exactly four parts of "water tops". But an amount takes every word that it can, so `1/2 BP shares` is half a basis point, and `Million Fund 60%` is refused.

These are refused too, because they may not be names:
- Letters that touch a number's figures, and a `hundred` straight after a number: `1:10k doctors to patients`, `1/3rd Ann, 2/3rds Bob`.
- A remainder after a comma or "and", in a ratio that has a slash: `2/3 oil and the rest vinegar`. Read that as a split.
- A closing list that repeats a name, or opens with just `dilution`, `risk`, `chance` or `scale` and a comma: `1:10 vol/vol`, `1:10 dilution, freshly made`.
- An `&` between two letters, where each part has its own name: `60% S&P 500, 40% bonds`.

**Other remarks can't be told from names, and names overrule `compares`.** So `1:10 bleach, freshly made` is one part "bleach" to ten parts "freshly made", with no rival, even in a part-to-whole field. Show the writer the `names` that were read.

**An opening "split" is a heading, and isn't taken as part of the name.** So `Split peas 60%, rice 40%` has the names "peas" and "rice". To keep the word, put the amount first: `60% split peas, 40% rice`.

## Sharing out

A `Split` and a `Ratio` can both share out an amount. Each of these calls returns a `Fraction` for each part, in order, or fails with a `Refusal`.

- `share_out(amount, step?)` divides an amount. With no step, the answers are exact. With one, such as a cent, a seat or 5 grams, each part is rounded down to whole steps. The steps left over go to the parts that lost most by that, and ties go to the earlier part. A negative amount gives the same answers with their signs turned. A step of zero or less is `:out_of_range`, and an amount that would have to be rounded is `:not_whole_steps`.
- `share_out(amount, step, no_part_left_out: true)` then gives one step to each part that's due something and got nothing, from the part that can best spare it. So 10 seats by 66/30/4 are 6, 3 and 1, and not 7, 3 and 0. It's refused as `:too_few_steps` if there are fewer steps than parts that are due something, and as `:no_step_to_spare` if the giver would be left a step or more short of its exact amount, as in 10 seats by 98/1/1.
- `amounts_given(at, amount)` starts from the amount of the part at position `at`, counted from 0. For 1:2:4, 25 kg of part 0 gives 25, 50 and 100. A part that's nothing, or that doesn't exist, is `:out_of_range`.

For an amount too large for an `Int`, use `Fraction.from_integer`.

## Conversions

A value converts to the other forms through these fields and methods. A `?` marks a result that may be none.

| From | To |
|-|-|
| `Share` | `fraction`, `rest()`, `percentage()`, `ratio()`, `odds()`, and `forms()`, which has each as text |
| `Percentage` | `fraction`, `percent()`, `basis_points()`, `share()`? |
| `Ratio` | `terms()`, `shares()`, `split` |
| `Odds` | `chance`, `against()`, `in_favor()`, `decimal_odds()`? |
| `Scale` | `factor`, `percent()`, `to_real(length)`, `to_model(length)` |
| `Split` | `parts`, `shares()`, `ratio()` |
| `Change` | `apply(base)`, `to_points(base)`, `to_relative(base)`? |
| `Fraction` | `add`, `sub`, `mul`, `div`?, `compare` and `to_decimal()`? are exact. `to_fixed(places)` and `to_float()`? round. |

## Limits

The package reads only English, with a decimal point. It refuses `1:25.000` and `1/25.000`, where the point may group thousands.

These texts get an answer that their writer probably didn't mean, with no warning:
- The ratio `1:5 syrup to the whole` is 1:5, with "the whole" as an ingredient. Write `1:5 syrup to total` for 1:4.
- The shares `a 50/50 blend of the total` and `a 50/50 mix in favor` are 100%, with no rival. Write `a 50/50 split` for a half.
- The remarks `m/v`, `v/w` and `wt/vol` are taken for two names, so `1:10 m/v` is 1:10 even in a part-to-whole field.
- The text `12/12 in favor` is even odds, and not a unanimous vote.

Large inputs can be slow:
- **Numbers may be any length, so limit the size of untrusted text.** A usual field takes about 7 µs. The slowest text that we found, a ratio of unlike fractions, took 0.3 s at 10 KB and 45 s at 100 KB.
- Applying thousands of changes in turn can take minutes, since the exact fraction keeps growing. 10,000 small ones took 210 s.

## What's proved, and what's only tested

Reading a text has two steps. The package first finds the numbers and the words in it, and then works out what they mean. **Most of the second step is proved, but the first is only tested,** and so is most of the code that passes one step's result to the next. So the proofs don't rule out a misread text, such as those under [Limits](#limits). They also cover only the calls that return. That each call ends, and doesn't panic, is only tested.

### The three promises of [SPEC.md](SPEC.md)

1. **One in five and one to four give the same share, exactly.** This is proved for any numbers, once they and their "to" or "in" have been found. A plain *a* to *b* and *a* in *a + b* are both accepted as the share *a* / (*a* + *b*), unless both numbers are zero.
2. **A colon form is never converted to a share unless the caller or the wording says what it compares.** This is proved once the text has been recognized as a colon form. If you don't say what it compares, `read_share` and `read_percentage` refuse it unless it has one of the words that [NOTES.md](NOTES.md) lists. If only you say, it's read your way or refused. What each of those words means is only tested, and so are the texts that have one and are still refused, such as `1 part : 10`.
3. **A split with a remainder always totals exactly one, or is refused as overfull.** It's proved that every split totals exactly one, with no negative part. Once the parts of a text with a remainder and no names have been found, `read_split` is proved to keep them in order, with the rest in its place. It refuses them as overfull if they total more than one, and otherwise accepts them. That last rule leaves out a part that's negative, is in points or has no clear unit, such as the 30 of `1/2, 30, rest`.

### Also proved of every value

- Arithmetic is exact, and two fractions are `==` just when they have the same value. A share is always from nothing to the whole.
- A share stays the same as a percentage, odds or a ratio, and a split as a ratio or a list of shares. Applying a scale or a change is exact, and so are `Split.by_weights` and `amounts_given`.
- The amounts from `share_out` total exactly what you gave. With a step, each is a whole number of steps, and less than one from its exact part. With `no_part_left_out` too, every part that's due something gets one. A good step and amount are refused only if no answer could keep these rules.

### Also proved once the numbers and words have been found

- A decimal keeps its exact value, however long it is, and a number with a unit keeps its worth.
- A ratio's parts are in proportion to its terms. Part to whole, *a*:*b* is *a* / *b* and the rest.
- Odds run the way that the wording says, or else the way that you say. Uneven odds are refused if nobody says. A chance such as 25% is never turned around, and nor is a risk with no "odds", "against" or "on".
- The scale *a*:*b* is *a* / *b*. What's worded as a scale is never read as a share, a percentage, a ratio or odds. A risk or a mix is never read as a scale, unless it's also called one.
- In a split, only weights such as 2:1:1 are scaled to fit. Names change none of its numbers, and each part has a different one.
- Looking for names never changes the value of a text that's complete without any. **But adding names to a ratio can change its value,** since they count as wording. With `:part_to_whole`, `1:10` is 1:9, but `1:10 bleach to water` is 1:10.
- A change keeps its size and its sign. Points are never taken for percent, and percent is only taken for points if you or the wording say so. A change in ppm, ppb or per mille is relative only if the wording says so. Every reading of "from *a* to *b*" leads from *a* to *b*.

### Only tested

Everything else is only tested, including these:
- Where one number ends and the next begins, which numbers are unclear, and which of a scale's two lengths is the model.
- What each word means, such as which words make a fall, a scale, a risk or the whole of a mix, and what `v/v` or "of the total" does.
- Telling a name from an amount or a remark, pairing names with parts, and reading a ratio with names as a mix.
- Shares with a slash, shares and ratios that are written with a dash or as odds, which risks are refused as ambiguous, and a "risk" in a part's name.
- In `share_out`, which parts get the steps left over, which part gives one up, that a refund mirrors the payment, and whether a refusal is `:too_few_steps` or `:no_step_to_spare`. These are tested against a slow model.
- Most rivals, a reading's `meaning`, a mix's `names` and what a refusal holds.
- The written forms and reading them back, that a ratio's terms are the smallest possible, and the rounding in `to_fixed` and `to_float`.

One thing is checked on every call, which is that reading never steps outside the text.
