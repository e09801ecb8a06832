part of split

proof fn multiplying_each_multiplies_the_total(
  amounts: [Fraction],
  parts: [Fraction],
  whole: Fraction,
) {
  require are_exact(amounts, parts, whole)
  claim total(amounts).top * total(parts).bottom * whole.bottom()
    == total(parts).top * total(amounts).bottom * whole.top()

  if parts.size > 0 {
    last = parts.size - 1
    multiplying_each_multiplies_the_total(amounts[..last], parts[..last], whole)
    prove amounts[last].equals(
      parts[last].top() * whole.top(),
      parts[last].bottom() * whole.bottom(),
    )
  }
}

spec fn is_signed(step: Fraction, signed: Fraction) -> Bool {
  step.top() > 0
    and signed.bottom() == step.bottom()
    and (signed.top() == step.top() or signed.top() == -step.top())
}

spec fn is_counted(amount: Fraction, count: Int, step: Fraction) -> Bool {
  amount.equals(count * step.top(), step.bottom())
}

proof fn counted_steps_are_a_multiple(
  amount: Fraction,
  count: Int,
  step: Fraction,
  signed: Fraction,
) {
  require is_signed(step, signed), is_counted(amount, count, signed)
  claim is_multiple(amount, step)

  times = if signed.top() > 0 { count } else { -count }
  combine(amount.top() * step.bottom(), amount.bottom() * step.top(), 0, times, 0)
}

proof fn only_a_multiple_divides_evenly(
  amount: Fraction,
  step: Fraction,
  signed: Fraction,
  count: Fraction,
) {
  require is_signed(step, signed)
  require count.equals(amount.top() * signed.bottom(), amount.bottom() * signed.top())
  claim is_multiple(amount, step) == (count.bottom() == 1)

  if count.bottom() == 1 {
    counted_steps_are_a_multiple(amount, count.top(), step, signed)
  }

  prove every weights: Weights {
    if amount.top() * step.bottom() == weights.first * (amount.bottom() * step.top()) {
      count.bottom() == 1
    }
  } by {
    times = if signed.top() > 0 { weights.first } else { -weights.first }
    an_even_quotient_is_whole(
      count,
      amount.top() * signed.bottom(),
      amount.bottom() * signed.top(),
      times,
    )
  }
}

proof fn an_even_quotient_is_whole(quotient: Fraction, top: Int, bottom: Int, times: Int) {
  require bottom != 0, quotient.equals(top, bottom)
  claim if top == times * bottom { quotient.bottom() == 1 }

  if top == times * bottom { no_bottom_is_smaller(quotient, times, 1) }
}

proof fn steps_add_up(amounts: [Fraction], counts: [Integer], step: Fraction) {
  require amounts.size == counts.size
  require every at, amount in amounts { is_counted(amount, counts[at].value(), step) }
  claim total(amounts).top * step.bottom() == steps.sum(counts) * step.top() * total(amounts).bottom

  if amounts.size > 0 {
    last = amounts.size - 1
    steps_add_up(amounts[..last], counts[..last], step)
    prove is_counted(amounts[last], counts[last].value(), step)
  }
}

proof fn equal_counts_are_equal_amounts(
  amount: Fraction,
  given: Total,
  count: Int,
  step: Fraction,
) {
  require is_counted(amount, count, step),
    given.top * step.bottom() == count * step.top() * given.bottom
  claim amount.equals(given.top, given.bottom)

  prove amount.top() * given.bottom * step.bottom() == given.top * amount.bottom() * step.bottom()
}

// Says that `given` is less than one from that part of `count`.
spec fn is_near(given: Int, part: Fraction, count: Int) -> Bool {
  -part.bottom() < given * part.bottom() - count * part.top() < part.bottom()
}

spec fn are_fair_counts(counts: [Integer], parts: [Fraction], count: Int) -> Bool {
  counts.size == parts.size
    and steps.sum(counts) == count
    and every at, part in parts { is_near(counts[at].value(), part, count) }
}

spec fn are_terms_of(terms: [Integer], parts: [Fraction]) -> Bool {
  terms.size == parts.size
    and steps.sum(terms) > 0
    and every at, part in parts { part.equals(terms[at].value(), steps.sum(terms)) }
}

proof fn terms_stand_for_parts(parts: [Fraction], terms: [Integer], count: Int) {
  require none_negative(parts), are_terms_of(terms, parts)
  claim every at, part in parts {
    terms[at].value() >= 0 and (terms[at].value() > 0) == (part.top() > 0)
  }

  claim fewest_for_parts(count, parts) == fewest_for_all(count, terms, steps.sum(terms))

  terms_need_as_many_as_parts(parts, terms, steps.sum(terms), count)
}

proof fn fair_counts_are_fair_amounts(
  tally: Tally,
  parts: [Fraction],
  counts: [Integer],
  amounts: [Fraction],
) {
  require are_fair_counts(counts, parts, tally.count.value()), amounts.size == counts.size
  require every at, amount in amounts { is_counted(amount, counts[at].value(), tally.signed_step) }
  claim tally.amount.equals(total(amounts).top, total(amounts).bottom)
  claim every at, part in parts {
    is_multiple(amounts[at], tally.step)
      and is_within_a_step(amounts[at], part, tally.amount, tally.step)
  } by {
    counted_steps_are_a_multiple(amounts[at], counts[at].value(), tally.step, tally.signed_step)
    a_near_count_is_a_near_amount(tally, part, counts[at].value(), amounts[at])
  }

  claim every at in 0..counts.size {
    if counts[at].value() >= 1 { has_a_step(amounts[at], tally.amount, tally.step) }
  } by {
    a_count_of_one_is_a_step(tally, counts[at].value(), amounts[at])
  }

  steps_add_up(amounts, counts, tally.signed_step)
  equal_counts_are_equal_amounts(
    tally.amount,
    total(amounts),
    tally.count.value(),
    tally.signed_step,
  )
}

proof fn a_near_count_is_a_near_amount(tally: Tally, part: Fraction, count: Int, given: Fraction) {
  require is_counted(given, count, tally.signed_step), is_near(count, part, tally.count.value())
  claim is_within_a_step(given, part, tally.amount, tally.step)

  (whole, step, signed) = (tally.amount, tally.step, tally.signed_step)
  off = count * part.bottom() - tally.count.value() * part.top()
  bottom = given.bottom() * part.bottom() * whole.bottom()
  gap = given.top() * part.bottom() * whole.bottom() - part.top() * whole.top() * given.bottom()
  prove gap * step.bottom() * part.bottom() == off * signed.top() * bottom
  scaling_keeps_a_bound(
    gap * step.bottom(),
    if signed.top() > 0 { off } else { -off },
    part.bottom(),
    step.top() * bottom,
  )
}

proof fn scaling_keeps_a_bound(scaled: Int, number: Int, bound: Int, scaled_bound: Int) {
  require -bound < number < bound, scaled_bound > 0, scaled * bound == number * scaled_bound
  claim -scaled_bound < scaled < scaled_bound
}

proof fn the_count_is_the_steps(whole: Fraction, step: Fraction, signed: Fraction, count: Int) {
  require is_signed(step, signed), (signed.top() < 0) == (whole.top() < 0)
  require is_counted(whole, count, signed)
  claim count == steps_in(whole, step) and count >= 0 and (count == 0) == (whole.top() == 0)
}

proof fn a_count_of_one_is_a_step(tally: Tally, count: Int, given: Fraction) {
  require is_counted(given, count, tally.signed_step)
  claim if count >= 1 { has_a_step(given, tally.amount, tally.step) }
}

proof fn terms_need_as_many_as_parts(parts: [Fraction], terms: [Integer], whole: Int, count: Int) {
  require parts.size == terms.size, whole > 0
  require every at, part in parts { part.equals(terms[at].value(), whole) }
  claim fewest_for_parts(count, parts) == fewest_for_all(count, terms, whole)

  if parts.size > 0 {
    last = parts.size - 1
    terms_need_as_many_as_parts(parts[..last], terms[..last], whole, count)
    equal_dues_need_as_many(
      count * parts[last].top(),
      parts[last].bottom(),
      count * terms[last].value(),
      whole,
    )
  }
}

proof fn equal_dues_need_as_many(top: Int, bottom: Int, other_top: Int, other_bottom: Int) {
  require bottom > 0, other_bottom > 0, top * other_bottom == other_top * bottom
  claim fewest_steps(top, bottom) == fewest_steps(other_top, other_bottom)

  if top > 0 {
    floor = top / bottom

    // The first fraction lies between two whole numbers.
    prove floor * bottom <= top < (floor + 1) * bottom

    // The other fraction lies between the same two whole numbers.
    prove floor * other_bottom <= other_top
    prove other_top < (floor + 1) * other_bottom
  }
}
