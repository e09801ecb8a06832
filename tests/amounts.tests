// Sharing out an amount among the parts of a split or a ratio.

import proportions { Fraction, Ratio, Split, read_ratio, read_split }

fn ratio(text: Str) -> Ratio { read_ratio(text, :part_to_part).value }
fn split(text: Str) -> Split { read_split(text).value }
fn plain(amounts: [Fraction]) -> Text { amounts.map(amount => amount.to_plain()).join(", ") }

test "with no step, the amounts are exact" {
  expect ratio("1:1:1").share_out(Fraction(100)) == List.filled(3, Fraction(100, 3))
  expect plain(split("60/30/rest").share_out(Fraction(-1005, 100))) == "-6.03, -3.015, -1.005"
}

test "one part's amount gives the others" {
  expect plain(ratio("1:2:4").amounts_given(0, Fraction(25))) == "25, 50, 100"
  expect plain(ratio("1:2:4").amounts_given(2, Fraction(10))) == "2.5, 5, 10"
  expect plain(split("60/0/rest").amounts_given(2, Fraction(-1))) == "-1.5, 0, -1"
  expect plain(ratio("1:2").amounts_given(1, Fraction(0))) == "0, 0"
}

test "a part that's nothing, or that doesn't exist, gives no amounts" {
  expect ratio("1:2:4").amounts_given(each(3, -1), Fraction(25)) fails :out_of_range
  expect ratio("0:1").amounts_given(0, Fraction(each(0, 25))) fails :out_of_range
}
