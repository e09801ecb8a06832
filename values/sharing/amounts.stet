// Shares out an amount among a split's parts. Deciding who gets each step is left to steps.stet.

part of split

// Says that each amount is its part of the whole.
pub spec fn are_exact(amounts: [Fraction], parts: [Fraction], whole: Fraction) -> Bool {
  amounts.size == parts.size and every at, part in parts {
    amounts[at].equals(part.top() * whole.top(), part.bottom() * whole.bottom())
  }
}

pub spec fn is_multiple(amount: Fraction, step: Fraction) -> Bool {
  divides(amount.bottom() * step.top(), amount.top() * step.bottom())
}

// Says that `given` is less than `step` from that part of the whole.
pub spec fn is_within_a_step(
  given: Fraction,
  part: Fraction,
  whole: Fraction,
  step: Fraction,
) -> Bool {
  bottom = given.bottom() * part.bottom() * whole.bottom()
  gap = given.top() * part.bottom() * whole.bottom() - part.top() * whole.top() * given.bottom()
  -step.top() * bottom < gap * step.bottom() < step.top() * bottom
}

// Says that `given` is a step or more, in the direction of the whole.
pub spec fn has_a_step(given: Fraction, whole: Fraction, step: Fraction) -> Bool {
  top = if whole.top() < 0 { -given.top() } else { given.top() }
  top * step.bottom() >= step.top() * given.bottom()
}

// Says that the whole has enough steps for each part to get the fewest that it may.
pub spec fn can_go_around(parts: [Fraction], whole: Fraction, step: Fraction) -> Bool {
  count = steps_in(whole, step)
  fewest_for_parts(count, parts) <= count
}

pub spec fn fewest_for_parts(count: Int, parts: [Fraction]) -> Int {
  parts.sum(part => fewest_steps(count * part.top(), part.bottom()))
}

pub spec fn steps_in(whole: Fraction, step: Fraction) -> Int {
  if step.top() <= 0 { return 0 }
  (whole.top().abs() * step.bottom()) / (whole.bottom() * step.top())
}

// Divides an amount, and returns each part's amount, in order. They're exact, unless there's a
// `step`, such as a cent. Then each is rounded down to whole steps, and the steps left over go to
// the parts that lost most by that, or to the earlier ones in a tie.
//
// With `no_part_left_out`, a part that's due something and would get nothing is given one step, by
// the part that can best spare it. That's refused if there are too few steps, or if the giver would
// be left a step or more short of its exact amount.
pub fn Split.share_out(
  self,
  amount: Fraction,
  step: Fraction? = none,
  no_part_left_out: Bool = false,
) -> List<Fraction> fails Refusal {
  // Nothing is lost or made up.
  claim if succeeds {
    result.size == @parts.size and amount.equals(total(result).top, total(result).bottom)
  }

  claim if step is none { succeeds and are_exact(result, @parts, amount) }
  claim if step is some(size) {
    if size.top() <= 0 {
      fails :out_of_range
    } else if not is_multiple(amount, size) {
      fails :not_whole_steps(_, _)
    } else if no_part_left_out and not can_go_around(@parts, amount, size) {
      fails :too_few_steps | :no_step_to_spare
    } else {
      succeeds and every at, part in @parts {
        is_multiple(result[at], size) and is_within_a_step(result[at], part, amount, size)
      }
    }
  }

  // Nobody who's due something goes without.
  claim if succeeds and no_part_left_out and amount.top() != 0 and step is some(size) {
    every at, part in @parts {
      if part.top() > 0 { has_a_step(result[at], amount, size) }
    }
  }

  if step is some(size) {
    @in_steps(amount, size, no_part_left_out)
  } else {
    @exact_amounts(amount)
  }
}

fn Split.exact_amounts(self, amount: Fraction) -> List<Fraction> {
  claim are_exact(result, @parts, amount)
  claim amount.equals(total(result).top, total(result).bottom)

  amounts = @parts.map(part => part.mul(amount))
  proof multiplying_each_multiplies_the_total(amounts, @parts, amount)
  amounts
}

fn Split.in_steps(self, amount: Fraction, step: Fraction, no_part_left_out: Bool) -> List<Fraction>
    fails Refusal {
  claim if step.top() <= 0 {
    fails :out_of_range
  } else if not is_multiple(amount, step) {
    fails :not_whole_steps(_, _)
  } else if no_part_left_out and not can_go_around(@parts, amount, step) {
    fails :too_few_steps | :no_step_to_spare
  } else {
    succeeds
  }

  claim if succeeds {
    result.size == @parts.size and amount.equals(total(result).top, total(result).bottom)
  }

  claim if succeeds {
    every at, part in @parts {
      is_multiple(result[at], step) and is_within_a_step(result[at], part, amount, step)
    }
  }

  claim if succeeds and no_part_left_out and amount.top() != 0 {
    every at, part in @parts {
      if part.top() > 0 { has_a_step(result[at], amount, step) }
    }
  }

  tally = Tally(amount, step)
  counts = @apportion_steps(tally.count, no_part_left_out)
  amounts = counts.map(count => Fraction.from_integer(count).mul(tally.signed_step))
  proof fair_counts_are_fair_amounts(tally, @parts, counts, amounts)
  amounts
}

// An amount, counted in whole steps. A refund is counted in negative steps, so that it mirrors the
// payment.
type Tally { amount: read Fraction, step: read Fraction, signed_step: Fraction, count: Integer }
  claim is_signed(@step, @signed_step) and (@signed_step.top() < 0) == (@amount.top() < 0)
  claim is_counted(@amount, @count.value(), @signed_step)

fn Tally.new(amount: Fraction, step: Fraction) -> Tally fails Refusal {
  claim if step.top() <= 0 {
    fails :out_of_range
  } else if not is_multiple(amount, step) {
    fails :not_whole_steps(_, _)
  } else {
    succeeds and result.amount == amount and result.step == step
  }

  claim if succeeds {
    result.count.value() == steps_in(amount, step) and result.count.value() >= 0
  }

  claim if succeeds { (result.count.value() == 0) == (amount.top() == 0) }

  if step.sign() <= 0 { fail :out_of_range }
  signed_step = if amount.sign() < 0 { step.neg() } else { copy step }
  count = amount.div(signed_step) else panic("the step isn't zero")
  proof only_a_multiple_divides_evenly(amount, step, signed_step, count)
  if not count.is_whole() { fail :not_whole_steps(amount, step) }

  proof the_count_is_the_steps(amount, step, signed_step, count.top())
  Tally { amount, step, signed_step, count: count.numerator }
}

// Returns how many of `count` steps each part gets.
fn Split.apportion_steps(self, count: Integer, no_part_left_out: Bool) -> List<Integer>
    fails Refusal {
  proved require count.value() >= 0
  claim if no_part_left_out and fewest_for_parts(count.value(), @parts) > count.value() {
    fails :too_few_steps | :no_step_to_spare
  } else {
    succeeds and are_fair_counts(result, @parts, count.value())
  }

  claim if succeeds and no_part_left_out and count.value() > 0 {
    every at, part in @parts {
      if part.top() > 0 { result[at].value() >= 1 }
    }
  }

  terms = @ratio().terms()
  proof terms_stand_for_parts(@parts, terms, count.value())
  apportion(count, terms, no_part_left_out)
}

// Returns every part's exact amount, given that of the part at position `at`, counted from 0.
pub fn Split.amounts_given(self, at: Int, amount: Fraction) -> List<Fraction> fails Refusal {
  claim if 0 <= at < @parts.size and @parts[at].top() > 0 { succeeds } else { fails :out_of_range }

  // That part gets the amount, and all of them are their parts of one whole.
  claim if succeeds {
    amount.div(@parts[at]) is some(all) and are_exact(result, @parts, all)
  }

  claim if succeeds { result[at] == amount }

  known = @parts.get(at) else fail :out_of_range
  whole = amount.div(known) else fail :out_of_range
  proof multiplying_undoes_dividing(amount, known)
  @exact_amounts(whole)
}
