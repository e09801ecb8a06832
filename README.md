# proportions

A Stet package that reads `3:2`, `one in five`, `12.5%`, `40 basis points`, `3 to 1 against` and `60/30/rest` as exact fractions, and keeps part-to-part and part-to-whole meanings apart.

Add it to your program with `stet add DIR local/proportions`, where DIR is this folder.

```stet
import local/proportions { Fraction }

fn main() {
  // A mix, a map and a risk can all be written 1:4, so you say which one a field holds.
  mix = proportions.read_ratio("1:4", :part_to_part).value
  map = proportions.read_scale("1:4").value
  risk = proportions.read_share("1:4", :part_to_whole)
  Console.print("{mix.split}")                 // 20%, 80%
  Console.print("{map.to_real(Fraction(3))}")  // 12
  Console.print(risk.value.forms().odds)       // 3 to 1 against
  for rival in risk.rivals {
    Console.print("or {rival.value} ({rival.meaning.description})")  // or 1 in 5 (part to part)
  }

  // A refusal's message is meant for the person who wrote the text.
  for text in ["60/30/rest", "60/50/rest"] {
    split = proportions.read_split(text) catch refusal {
      Console.print("{refusal}")  // the parts are 10% more than the whole
      continue
    }

    Console.print("{split.value}")  // 60%, 30%, 10%
  }

  rate = proportions.read_percentage("20%").value
  Console.print("{proportions.read_change("up 5%").value.apply(rate)}")        // 21%
  Console.print("{proportions.read_change("up 5 points").value.apply(rate)}")  // 25%
}
```

To try your own texts, build the demo. With no arguments, it shows some samples.

    stet build demo/main.stet -o tmp/demo
    tmp/demo share "1:4" "one to four"

## The readers

| Call | Reads | Gives |
|-|-|-|
| `read_share(text, compares?)` | `one in five`, `one to four`, `20%`, `two thirds`, `3 per 1,000`, `mix 1:4` | a `Share`, from 0 to 1 |
| `read_percentage(text, compares?)` | `150%`, `-40 bp`, `33 1/3%`, `5‰`, `400 ppm`, or a share | a `Percentage` of any sign and size |
| `read_ratio(text, compares)` | `3:2`, `1:2:3`, `1 part cement to 4 parts sand` | a `Ratio`, always part to part |
| `read_odds(text, direction?)` | `3 to 1 against`, `2/1 on`, `evens`, `one in four` | `Odds` |
| `read_scale(text)` | `1:25,000`, `4 cm to 1 km`, `half scale`, `16:9` | a `Scale`, which has no whole |
| `read_split(text)` | `60/30/rest`, `half, a third and the rest`, `2:1:1` | a `Split` that totals one |
| `read_change(text, percent_means?)` | `up 5%`, `-2pp`, `a 25-basis-point cut`, `from 4% to 5%` | a `Change`, `:relative(_)` or `:points(_)` |

The second argument says what the field means when the wording doesn't. Wording always comes first.
- `compares` is `:part_to_part` or `:part_to_whole`. Without it, a bare `1:4` is refused.
- `direction` is `:against`, as bookmakers quote odds, or `:in_favor`. Without it, a bare `3/1` is refused.
- `percent_means` is `:relative`, unless you pass `:points`.

Each returns a `Reading`, with the `value`, the `meaning` that was used, any `rivals` that the writer could have meant instead, and the `names` of a mix's parts. Or it fails with a [`Refusal`](refusal.stet). `:ambiguous` holds the readings to choose from, and `:overfull` holds the excess.

It reads English, with a decimal point. Numbers may be any length, so limit the size of untrusted text. A usual field takes about 7 µs, and the slowest that we found took 40 ms at 10 KB and 10 s at 100 KB.

## Conversions

| From | To |
|-|-|
| `Share` | `fraction`, `rest()`, `percentage()`, `ratio()`, `odds()`, and `forms()`, which has each as text |
| `Percentage` | `fraction`, `percent()`, `basis_points()`, `share()`? |
| `Ratio` | `terms()`, `shares()`, `split` |
| `Odds` | `chance`, `against()`, `in_favor()`, `decimal_odds()`? |
| `Scale` | `factor`, `percent()`, `to_real(length)`, `to_model(length)` |
| `Split` | `parts`, `shares()`, `ratio()` |
| `Change` | `apply(base)`, `to_points(base)`, `to_relative(base)`? |
| `Fraction` | `add`, `sub`, `mul`, `div`?, `compare` and `to_decimal()`? are exact. `to_fixed(places)` and `to_float()`? round. |

A `?` marks a result that may be none.

## What's proved

These hold of every value, wherever it came from:
- A split totals exactly one, and has no negative part. A share is from nothing to the whole.
- Given parts that aren't negative, a split with a remainder is refused as overfull if they total more than one. Otherwise it's made, and keeps those parts as they were.
- Adding, subtracting, multiplying, dividing and comparing fractions is exact.
- A change in points is added to a rate, and a relative change multiplies it by one plus its amount.

These start from the numbers and the wording that the parser found. Finding them in the text is only tested.
- `read_share` accepts a plain *a* to *b* and *a* in *a + b*, and gives exactly *a* / (*a* + *b*) for both, unless both numbers are zero.
- `read_share` and `read_percentage` refuse a colon form if neither the caller nor the wording says what it compares. If the caller does, `read_share` gives that reading.
- What's worded as a scale is never read as a share, a percentage, a ratio or odds.
- `read_odds` gives *a* to *b* against the chance *b* / (*a* + *b*), and refuses uneven odds if nobody says which way they run.
- An amount in points or basis points is never read as a relative change. One in percent is read as points only if the wording or the caller says so.

The rest is only tested: the parsers, rivals, written forms and reading them back, changes from one rate to another, a ratio's terms, a scale's size, and that fractions are in their lowest terms, which `==` relies on. Two things are checked on every call: that reducing a fraction leaves no remainder, and that the shares worked out from a list of weights total one.
