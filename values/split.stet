import big { Integer }
import ../refusal { Refusal }
import ./divisors { Weights, combine, divides }
import ./fraction { Fraction, multiplying_undoes_dividing, no_bottom_is_smaller }
import ./ratio { Ratio }
import ./share { Share }
import ./steps { apportion, fewest_for_all, fewest_steps }

part amount_lemmas, split_lemmas

// A whole that's divided into parts, with nothing left over and nothing given out twice.
pub type Split { pub readonly parts: List<Fraction> }
  claim none_negative(@parts)
  claim total(@parts).top == total(@parts).bottom

pub Split is Equal

pub spec data Total { top: Int, bottom: Int }

// Adds fractions as it's done at school, with none of the package's own arithmetic.
pub spec fn total(parts: [Fraction]) -> Total {
  claim result.bottom > 0
  claim if none_negative(parts) { result.top >= 0 }

  last = parts.last() else return Total { top: 0, bottom: 1 }
  plus(total(parts[..parts.size - 1]), last)
}

pub spec fn plus(sum: Total, part: Fraction) -> Total {
  Total {
    top: sum.top * part.bottom() + part.top() * sum.bottom,
    bottom: sum.bottom * part.bottom(),
  }
}

pub spec fn none_negative(parts: [Fraction]) -> Bool {
  every part in parts { part.top() >= 0 }
}

// Says that each part is its weight over the total of the weights.
pub spec fn are_in_proportion(parts: [Fraction], weights: [Fraction]) -> Bool {
  parts.size == weights.size
    and every at in 0..parts.size { is_quotient(parts[at], weights[at], total(weights)) }
}

pub spec fn is_quotient(part: Fraction, weight: Fraction, whole: Total) -> Bool {
  part.equals(weight.top() * whole.bottom, weight.bottom() * whole.top)
}

// Makes a split from parts that have to total one.
pub fn Split.of(parts: [Fraction]) -> Split fails Refusal {
  claim succeeds == (none_negative(parts) and total(parts).top == total(parts).bottom)
  claim if succeeds { result.parts == parts }

  missing = remainder(parts)
  if missing.sign() > 0 { fail :underfull(missing) }
  Split { parts: copy parts }
}

// Makes a split by putting what the stated parts leave at position `at`. That may be nothing.
pub fn Split.with_remainder(stated: [Fraction], at: Size) -> Split fails Refusal {
  require at <= stated.size
  claim if none_negative(stated) {
    if total(stated).top <= total(stated).bottom { succeeds } else { fails :overfull(_) }
  }

  claim if succeeds {
    result.parts.size == stated.size + 1 and result.parts.without(at) == stated
  }

  rest = remainder(stated)
  var parts = copy stated
  parts.insert(at, rest)
  proof position_is_ignored(parts, at)
  Split { parts }
}

fn remainder(stated: [Fraction]) -> Fraction fails Refusal {
  spec taken = total(stated)

  claim succeeds == (none_negative(stated) and taken.top <= taken.bottom)
  claim if none_negative(stated) and fails { fails :overfull(_) }
  claim if succeeds {
    result.top() >= 0 and result.equals(taken.bottom - taken.top, taken.bottom)
  }

  if stated.any(part => part.sign() < 0) { fail :out_of_range }
  rest = sum_of(stated).complement()
  if rest.sign() < 0 { fail :overfull(rest.neg()) }
  rest
}

fn sum_of(parts: [Fraction]) -> Fraction {
  claim result.equals(total(parts).top, total(parts).bottom)

  var sum = Fraction(0)
  for at, part in parts {
    // The running sum is the exact total of the parts so far.
    invariant sum.equals(total(parts[..at]).top, total(parts[..at]).bottom)

    next = sum.add(part)
    proof reducing_keeps_the_sum(total(parts[..at]), sum, part, next)
    sum = next
  }

  sum
}

// Divides a whole in proportion to some weights, so 2, 1 and 1 give a half and two quarters.
pub fn Split.by_weights(weights: [Fraction]) -> Split fails Refusal {
  claim succeeds == (none_negative(weights) and total(weights).top > 0)
  claim if succeeds { are_in_proportion(result.parts, weights) }

  whole = sum_of(weights)
  if whole.sign() <= 0 or weights.any(weight => weight.sign() < 0) { fail :out_of_range }
  parts = weights.map(weight => weight.div(whole) else panic("the whole isn't zero"))
  prove every at in 0..parts.size { is_quotient(parts[at], weights[at], total(weights)) } by {
    reducing_keeps_the_quotient(parts[at], weights[at], whole, total(weights))
  }

  proof dividing_each_divides_the_total(parts, weights, total(weights))
  Split { parts }
}

// Divides a whole into a share and the rest.
pub fn Split.of_share(share: Share) -> Split {
  claim result.parts is [first, second]
    and first == share.fraction
    and second == share.rest().fraction

  Split { parts: [share.fraction, share.fraction.complement()] }
}

pub fn Split.ratio(self) -> Ratio {
  claim result.split == self

  Ratio { split: self }
}

pub fn Split.shares(self) -> List<Share> {
  claim result.map(share => share.fraction) == @parts

  // This shows that the panic can't happen.
  prove every part in @parts { 0 <= part.top() <= part.bottom() } by {
    no_part_exceeds_the_total(@parts)
  }

  @parts.map(part => Share.of(part) else panic("no part is more than the whole"))
}

// Says that each amount is its part of the whole.
pub spec fn are_exact(amounts: [Fraction], parts: [Fraction], whole: Fraction) -> Bool {
  amounts.size == parts.size and every at, part in parts {
    amounts[at].equals(part.top() * whole.top(), part.bottom() * whole.bottom())
  }
}

pub spec fn is_multiple(amount: Fraction, step: Fraction) -> Bool {
  divides(amount.bottom() * step.top(), amount.top() * step.bottom())
}

// Says that `given` is less than `step` from that part of the whole.
pub spec fn is_within_a_step(
  given: Fraction,
  part: Fraction,
  whole: Fraction,
  step: Fraction,
) -> Bool {
  bottom = given.bottom() * part.bottom() * whole.bottom()
  gap = given.top() * part.bottom() * whole.bottom() - part.top() * whole.top() * given.bottom()
  -step.top() * bottom < gap * step.bottom() < step.top() * bottom
}

// Says that `given` is a step or more, in the direction of the whole.
pub spec fn has_a_step(given: Fraction, whole: Fraction, step: Fraction) -> Bool {
  top = if whole.top() < 0 { -given.top() } else { given.top() }
  top * step.bottom() >= step.top() * given.bottom()
}

// Says that the whole has enough steps for each part to get the fewest that it may.
pub spec fn can_go_around(parts: [Fraction], whole: Fraction, step: Fraction) -> Bool {
  count = steps_in(whole, step)
  parts.sum(part => fewest_steps(count * part.top(), part.bottom())) <= count
}

pub spec fn steps_in(whole: Fraction, step: Fraction) -> Int {
  if step.top() <= 0 { return 0 }
  (whole.top().abs() * step.bottom()) / (whole.bottom() * step.top())
}

// Divides an amount, and returns each part's amount, in order. They're exact, unless there's a
// `step`, such as a cent. Then each is rounded down to whole steps, and the steps left over go to
// the parts that lost most by that, or to the earlier ones in a tie.
//
// With `no_part_left_out`, a part that's due something and would get nothing is given one step, by
// the part that can best spare it. That's refused if there are too few steps, or if the giver would
// be left a step or more short of its exact amount.
pub fn Split.share_out(
  self,
  amount: Fraction,
  step: Fraction? = none,
  no_part_left_out: Bool = false,
) -> List<Fraction> fails Refusal {
  // Nothing is lost or made up.
  claim if succeeds {
    result.size == @parts.size and amount.equals(total(result).top, total(result).bottom)
  }

  claim if step is none { succeeds and are_exact(result, @parts, amount) }
  claim if step is some(size) {
    if size.top() <= 0 {
      fails :out_of_range
    } else if not is_multiple(amount, size) {
      fails :not_whole_steps(_, _)
    } else if no_part_left_out and not can_go_around(@parts, amount, size) {
      fails :too_few_steps | :no_step_to_spare
    } else {
      succeeds and every at, part in @parts {
        is_multiple(result[at], size) and is_within_a_step(result[at], part, amount, size)
      }
    }
  }

  // Nobody who's due something goes without.
  claim if succeeds and no_part_left_out and amount.top() != 0 and step is some(size) {
    every at, part in @parts {
      if part.top() > 0 { has_a_step(result[at], amount, size) }
    }
  }

  if step is some(size) {
    @in_steps(amount, size, no_part_left_out)
  } else {
    @exact_amounts(amount)
  }
}

fn Split.exact_amounts(self, amount: Fraction) -> List<Fraction> {
  claim are_exact(result, @parts, amount)
  claim amount.equals(total(result).top, total(result).bottom)

  amounts = @parts.map(part => part.mul(amount))
  proof multiplying_each_multiplies_the_total(amounts, @parts, amount)
  amounts
}

fn Split.in_steps(self, amount: Fraction, step: Fraction, no_part_left_out: Bool) -> List<Fraction>
    fails Refusal {
  claim if step.top() <= 0 {
    fails :out_of_range
  } else if not is_multiple(amount, step) {
    fails :not_whole_steps(_, _)
  } else if no_part_left_out and not can_go_around(@parts, amount, step) {
    fails :too_few_steps | :no_step_to_spare
  } else {
    succeeds
  }

  claim if succeeds {
    result.size == @parts.size and amount.equals(total(result).top, total(result).bottom)
  }

  claim if succeeds {
    every at, part in @parts {
      is_multiple(result[at], step) and is_within_a_step(result[at], part, amount, step)
    }
  }

  claim if succeeds and no_part_left_out and amount.top() != 0 {
    every at, part in @parts {
      if part.top() > 0 { has_a_step(result[at], amount, step) }
    }
  }

  if step.sign() <= 0 { fail :out_of_range }

  // A refund is counted in negative steps, so that it mirrors the payment.
  signed_step = if amount.sign() < 0 { step.neg() } else { copy step }
  count = amount.div(signed_step) else panic("the step isn't zero")
  proof only_a_multiple_divides_evenly(amount, step, signed_step, count)
  if not count.is_whole() { fail :not_whole_steps(amount, step) }

  terms = @ratio().terms()
  proof the_count_is_the_steps(amount, step, signed_step, count.top())
  prove every at, part in @parts {
    terms[at].value() >= 0 and (terms[at].value() > 0) == (part.top() > 0)
  }

  proof terms_need_as_many_as_parts(@parts, terms, steps.sum(terms), count.top())
  counts = apportion(count.numerator, terms, no_part_left_out)
  amounts = counts.map(each => Fraction.from_integer(each).mul(signed_step))
  proof steps_add_up(amounts, counts, signed_step)
  proof equal_counts_are_equal_amounts(amount, total(amounts), count.top(), signed_step)
  prove every at, part in @parts {
    is_multiple(amounts[at], step) and is_within_a_step(amounts[at], part, amount, step)
  } by {
    counted_steps_are_a_multiple(amounts[at], counts[at].value(), step, signed_step)
    near_counts_are_near_amounts(
      amounts[at],
      part,
      amount,
      step,
      signed_step,
      counts[at].value(),
      count.top(),
      terms[at].value(),
      steps.sum(terms),
    )
  }

  prove every at in 0..counts.size {
    if counts[at].value() >= 1 { has_a_step(amounts[at], amount, step) }
  } by {
    a_count_of_one_is_a_step(amounts[at], counts[at].value(), amount, step, signed_step)
  }

  amounts
}

// Returns every part's exact amount, given that of the part at position `at`, counted from 0.
pub fn Split.amounts_given(self, at: Int, amount: Fraction) -> List<Fraction> fails Refusal {
  claim if 0 <= at < @parts.size and @parts[at].top() > 0 { succeeds } else { fails :out_of_range }

  // That part gets the amount, and all of them are their parts of one whole.
  claim if succeeds {
    amount.div(@parts[at]) is some(all) and are_exact(result, @parts, all)
  }

  claim if succeeds { result[at] == amount }

  known = @parts.get(at) else fail :out_of_range
  whole = amount.div(known) else fail :out_of_range
  proof multiplying_undoes_dividing(amount, known)
  @exact_amounts(whole)
}

pub Split is Shown {
  fn text(self) -> Text { @shares().map(share => "{share.percentage()}").join(", ") }
}
