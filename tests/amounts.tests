// Sharing out an amount among the parts of a split or a ratio.

import big { Integer }
import proportions { Fraction, Ratio, Split, read_ratio, read_split }

type Weight = Int where 0 <= it <= 12

const cent = Fraction(1, 100)

fn ratio(text: Str) -> Ratio { read_ratio(text, :part_to_part).value }
fn split(text: Str) -> Split { read_split(text).value }
fn plain(amounts: [Fraction]) -> Text { amounts.map(amount => amount.to_plain()).join(", ") }

test "with no step, the amounts are exact" {
  expect ratio("1:1:1").share_out(Fraction(100)) == List.filled(3, Fraction(100, 3))
  expect plain(split("60/30/rest").share_out(Fraction(-1005, 100))) == "-6.03, -3.015, -1.005"
}

test "one part's amount gives the others" {
  expect plain(ratio("1:2:4").amounts_given(0, Fraction(25))) == "25, 50, 100"
  expect plain(ratio("1:2:4").amounts_given(2, Fraction(10))) == "2.5, 5, 10"
  expect plain(split("60/0/rest").amounts_given(2, Fraction(-1))) == "-1.5, 0, -1"
  expect plain(ratio("1:2").amounts_given(1, Fraction(0))) == "0, 0"
}

test "a part that's nothing, or that doesn't exist, gives no amounts" {
  expect ratio("1:2:4").amounts_given(each(3, -1), Fraction(25)) fails :out_of_range
  expect ratio("0:1").amounts_given(0, Fraction(each(0, 25))) fails :out_of_range
}

test "the cents that are left over go to the parts that lost most" {
  expect plain(split("60/30/rest").share_out(Fraction(1005, 100), cent)) == "6.03, 3.02, 1"
  expect plain(split("60/30/rest").share_out(Fraction(1009, 100), cent)) == "6.05, 3.03, 1.01"
  expect plain(ratio("0:5:3:2").share_out(Fraction(7), Fraction(1))) == "0, 4, 2, 1"
  expect plain(ratio("1:2:3").share_out(Fraction(500), Fraction(5))) == "85, 165, 250"
}

test "a tie goes to the earlier part, even if that's the remainder" {
  expect plain(ratio("1:1:1").share_out(Fraction(100), cent)) == "33.34, 33.33, 33.33"
  expect plain(ratio("0:1:1").share_out(Fraction(1), Fraction(1))) == "0, 1, 0"
  expect plain(split("rest/50").share_out(cent, cent)) == "0.01, 0"
}

test "a refund mirrors the payment" {
  expect plain(ratio("1:1:1").share_out(Fraction(-100), cent)) == "-33.34, -33.33, -33.33"
}

test "amounts and steps may be any size" {
  huge = Fraction.from_integer(Integer.from_int(10).pow(30))
  expect plain(ratio("1:2").share_out(huge, Fraction(1))) == "{"3".repeat(30)}, {"6".repeat(29)}7"
  expect plain(ratio("1:2").share_out(huge, huge)) == "0, {huge}"

  tiny = Fraction(1).div(huge) else panic("it isn't zero")
  expect plain(ratio("1:2").share_out(Fraction(1), tiny))
    == "0.{"3".repeat(30)}, 0.{"6".repeat(29)}7"
}

test "an amount is never rounded to fit the step" {
  message = plain(split("60/40").share_out(Fraction(10_005, 1000), cent)) catch refusal {
    "{refusal}"
  }

  expect message == "10.005 isn't a whole number of steps of 0.01"
  expect split("60/40").share_out(Fraction(-7), Fraction(5)) fails :not_whole_steps(_, _)
  expect plain(split("60/40").share_out(Fraction(0), cent)) == "0, 0"
}

test "a step has to be above zero" {
  amount = Fraction(each(10, 0, -10))
  expect split("60/40").share_out(amount, Fraction(each(0, -1))) fails :out_of_range
}

// Hands out the steps that are left one at a time, each to the first of the parts that are owed
// most.
fn slowly(count: Int, weights: [Int]) -> List<Int> {
  whole = weights.sum()
  var given = weights.map(weight => count * weight / whole)
  while given.sum() < count {
    owed = List.filled_by(weights.size, at => count * weights[at] - given[at] * whole)
    given[owed.find(owed.max() else panic("there's a part")) else panic("it's there")] += 1
  }

  given
}

test "sharing out in steps matches a slow model" (drawn: List<Weight>, count: i16) {
  weights = drawn.map(weight => Int(weight))
  if weights.sum() == 0 { return }
  parts = Split.by_weights(weights.map(weight => Fraction(weight)))
  for step in [cent, Fraction(5), Fraction(2, 3)] {
    expected = slowly(Int(count).abs(), weights).map(steps => steps * Int(count).sign())
    expect parts.share_out(step.mul(Fraction(count)), step)
      == expected.map(steps => step.mul(Fraction(steps)))
  }
}
