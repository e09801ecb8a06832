// Sharing out an amount among the parts of a split or a ratio.

import big { Integer }
import proportions { Fraction, Ratio, Refusal, Split, read_ratio, read_split }

type Weight = Int where 0 <= it <= 12

const cent = Fraction(1, 100)

fn ratio(text: Str) -> Ratio { read_ratio(text, :part_to_part).value }
fn split(text: Str) -> Split { read_split(text).value }
fn plain(amounts: [Fraction]) -> Text { amounts.map(amount => amount.to_plain()).join(", ") }

test "with no step, the amounts are exact" {
  expect ratio("1:1:1").share_out(Fraction(100)) == List.filled(3, Fraction(100, 3))
  expect plain(split("60/30/rest").share_out(Fraction(-1005, 100))) == "-6.03, -3.015, -1.005"
}

test "one part's amount gives the others" {
  expect plain(ratio("1:2:4").amounts_given(0, Fraction(25))) == "25, 50, 100"
  expect plain(ratio("1:2:4").amounts_given(2, Fraction(10))) == "2.5, 5, 10"
  expect plain(split("60/0/rest").amounts_given(2, Fraction(-1))) == "-1.5, 0, -1"
  expect plain(ratio("1:2").amounts_given(1, Fraction(0))) == "0, 0"
}

test "a part that's nothing, or that doesn't exist, gives no amounts" {
  expect ratio("1:2:4").amounts_given(each(3, -1), Fraction(25)) fails :out_of_range
  expect ratio("0:1").amounts_given(0, Fraction(each(0, 25))) fails :out_of_range
}

test "the cents that are left over go to the parts that lost most" {
  expect plain(split("60/30/rest").share_out(Fraction(1005, 100), cent)) == "6.03, 3.02, 1"
  expect plain(split("60/30/rest").share_out(Fraction(1009, 100), cent)) == "6.05, 3.03, 1.01"
  expect plain(ratio("0:5:3:2").share_out(Fraction(7), Fraction(1))) == "0, 4, 2, 1"
  expect plain(ratio("1:2:3").share_out(Fraction(500), Fraction(5))) == "85, 165, 250"
}

test "a tie goes to the earlier part, even if that's the remainder" {
  expect plain(ratio("1:1:1").share_out(Fraction(100), cent)) == "33.34, 33.33, 33.33"
  expect plain(ratio("0:1:1").share_out(Fraction(1), Fraction(1))) == "0, 1, 0"
  expect plain(split("rest/50").share_out(cent, cent)) == "0.01, 0"
}

test "a refund mirrors the payment" {
  expect plain(ratio("1:1:1").share_out(Fraction(-100), cent)) == "-33.34, -33.33, -33.33"
}

test "amounts and steps may be any size" {
  huge = Fraction.from_integer(Integer.from_int(10).pow(30))
  expect plain(ratio("1:2").share_out(huge, Fraction(1))) == "{"3".repeat(30)}, {"6".repeat(29)}7"
  expect plain(ratio("1:2").share_out(huge, huge)) == "0, {huge}"

  tiny = Fraction(1).div(huge) else panic("it isn't zero")
  expect plain(ratio("1:2").share_out(Fraction(1), tiny))
    == "0.{"3".repeat(30)}, 0.{"6".repeat(29)}7"
}

test "an amount is never rounded to fit the step" {
  message = plain(split("60/40").share_out(Fraction(10_005, 1000), cent)) catch refusal {
    "{refusal}"
  }

  expect message == "10.005 isn't a whole number of steps of 0.01"
  expect split("60/40").share_out(Fraction(-7), Fraction(5)) fails :not_whole_steps(_, _)
  expect plain(split("60/40").share_out(Fraction(0), cent)) == "0, 0"
}

test "a step has to be above zero" {
  amount = Fraction(each(10, 0, -10))
  expect split("60/40").share_out(amount, Fraction(each(0, -1))) fails :out_of_range
}

// Hands out the steps that are left one at a time, each to the first of the parts that are owed
// most.
fn slowly(count: Int, weights: [Int]) -> List<Int> {
  whole = weights.sum()
  var given = weights.map(weight => count * weight / whole)
  while given.sum() < count {
    owed = List.filled_by(weights.size, at => count * weights[at] - given[at] * whole)
    given[owed.find(owed.max() else panic("there's a part")) else panic("it's there")] += 1
  }

  given
}

test "sharing out in steps matches a slow model" (drawn: List<Weight>, count: i16) {
  weights = drawn.map(weight => Int(weight))
  if weights.sum() == 0 { return }
  parts = Split.by_weights(weights.map(weight => Fraction(weight)))
  for step in [cent, Fraction(5), Fraction(2, 3)] {
    expected = slowly(Int(count).abs(), weights).map(steps => steps * Int(count).sign())
    expect parts.share_out(step.mul(Fraction(count)), step)
      == expected.map(steps => step.mul(Fraction(steps)))
  }
}

// Asks that no part be left out, and writes the amounts or the refusal.
fn for_all(parts: Split, amount: Fraction, step: Fraction? = Fraction(1)) -> Text {
  plain(parts.share_out(amount, step, no_part_left_out: true)) catch refusal { "{refusal}" }
}

test "a part that was rounded down to nothing gets a step, if the caller asks" {
  seats = split("66/30/4")
  expect for_all(seats, Fraction(10)) == "6, 3, 1"
  expect plain(seats.share_out(Fraction(10), Fraction(1))) == "7, 3, 0"
  expect for_all(seats, Fraction(1, 10), cent) == "0.06, 0.03, 0.01"
  expect for_all(seats, Fraction(50), Fraction(5)) == "30, 15, 5"
}

test "a left-out part's step comes from the part that can best spare it" {
  heirs = split("Ann 49%, Bob 28%, Cy 21%, rest to Di")
  expect for_all(heirs, Fraction(20)) == "10, 5, 4, 1"
  expect plain(heirs.share_out(Fraction(20), Fraction(1))) == "10, 6, 4, 0"
}

test "in a tie a left-out part's step comes from the later part, and a refund mirrors that" {
  mix = ratio("12:12:1")
  expect plain(mix.share_out(Fraction(10), Fraction(1), no_part_left_out: true)) == "5, 4, 1"
  expect plain(mix.share_out(Fraction(-10), Fraction(1), no_part_left_out: true)) == "-5, -4, -1"
  expect plain(mix.share_out(Fraction(10), Fraction(1))) == "5, 5, 0"
}

test "a part with only one step never gives it to another" {
  expect for_all(split("89/7/4"), Fraction(10)) == "8, 1, 1"
  expect plain(split("89/7/4").share_out(Fraction(10), Fraction(1))) == "9, 1, 0"
}

test "a part that's due nothing gets nothing, even if no part may be left out" {
  expect for_all(ratio("0:47:48:3:2").split, Fraction(10)) == "0, 4, 4, 1, 1"
  expect for_all(ratio("0:47:48:3:2").split, Fraction(0)) == "0, 0, 0, 0, 0"
}

test "no_part_left_out changes nothing where no part would be left out" {
  expect for_all(ratio("1:1:1").split, Fraction(100), cent) == "33.34, 33.33, 33.33"
  expect for_all(split("66/30/4"), Fraction(10), none) == "6.6, 3, 0.4"
}

test "no_part_left_out doesn't change how a bad step or amount is refused" {
  seats = split("66/30/4")
  expect seats.share_out(Fraction(10), Fraction(0), no_part_left_out: true) fails :out_of_range
  expect seats.share_out(
    Fraction(each(21, 1), 2),
    Fraction(1),
    no_part_left_out: true,
  ) fails :not_whole_steps(_, _)
}

test "there has to be a step for each part that's due something" {
  expect for_all(split("66/30/4"), Fraction(each(1, 2, -2)))
    == "there are fewer steps than parts that are due something"
  expect for_all(ratio("1:0:2:0").split, Fraction(2)) == "1, 0, 1, 0"
}

test "no part is left a step or more short, to give another its step" {
  // Each would be 8, 1, 1, where the first part is due 9.8, or exactly 9.
  expect for_all(split(each("98/1/1", "90/5/5")), Fraction(each(10, -10)))
    == "giving a step to every part that's due something would leave one a step or more short"
  expect for_all(split("89.9/5.1/5"), Fraction(10)) == "8, 1, 1"
}

// Shares out as usual, and then moves one step at a time to the parts that were left with nothing.
fn slowly_for_all(count: Int, weights: [Int]) -> List<Int> fails Refusal {
  whole = weights.sum()
  var given = slowly(count, weights)
  for at, weight in weights {
    if given[at] > 0 or count * weight == 0 { continue }
    givers = List.filled_by(weights.size, other => other).filter(other => given[other] >= 2)
    giver = givers.max_by(other => (given[other] * whole - count * weights[other], other))
      else fail :too_few_steps
    given[giver] -= 1
    given[at] += 1
  }

  for at, weight in weights {
    if (given[at] * whole - count * weight).abs() >= whole { fail :no_step_to_spare }
  }

  given
}

fn expect_the_models_answer(count: Int, weights: [Int], step: Fraction) {
  if weights.sum() == 0 { return }
  counts = slowly_for_all(count.abs(), weights) catch refusal {
    expect answer_for(count, weights, step) == "{refusal}"
    return
  }

  expect answer_for(count, weights, step)
    == plain(counts.map(steps => step.mul(Fraction(steps * count.sign()))))
}

fn answer_for(count: Int, weights: [Int], step: Fraction) -> Text {
  parts = Split.by_weights(weights.map(weight => Fraction(weight)))
  for_all(parts, step.mul(Fraction(count)), step)
}

// Squaring the weights puts small parts beside large ones.
test "leaving no part out matches a slow model" (drawn: List<Weight>, count: i8) {
  for step in [cent, Fraction(5), Fraction(2, 3)] {
    expect_the_models_answer(count, drawn.map(weight => weight * weight), step)
  }
}

const sizes: List<Int> = [0, 1, 2, 7, 12]

test "leaving no part out matches the model in small cases, where ties are common" {
  weights = [each(sizes), each(sizes), each(sizes), each(sizes)]
  for count in 0..=16 { expect_the_models_answer(count, weights, Fraction(1)) }
}
