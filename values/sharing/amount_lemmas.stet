part of split

proof fn multiplying_each_multiplies_the_total(
  amounts: [Fraction],
  parts: [Fraction],
  whole: Fraction,
) {
  require are_exact(amounts, parts, whole)
  claim total(amounts).top * total(parts).bottom * whole.bottom()
    == total(parts).top * total(amounts).bottom * whole.top()

  if parts.size > 0 {
    last = parts.size - 1
    multiplying_each_multiplies_the_total(amounts[..last], parts[..last], whole)
    prove amounts[last].equals(
      parts[last].top() * whole.top(),
      parts[last].bottom() * whole.bottom(),
    )
  }
}

spec fn is_signed(step: Fraction, signed: Fraction) -> Bool {
  step.top() > 0
    and signed.bottom() == step.bottom()
    and (signed.top() == step.top() or signed.top() == -step.top())
}

spec fn is_counted(amount: Fraction, count: Int, step: Fraction) -> Bool {
  amount.equals(count * step.top(), step.bottom())
}

proof fn counted_steps_are_a_multiple(
  amount: Fraction,
  count: Int,
  step: Fraction,
  signed: Fraction,
) {
  require is_signed(step, signed), is_counted(amount, count, signed)
  claim is_multiple(amount, step)

  times = if signed.top() > 0 { count } else { -count }
  combine(amount.top() * step.bottom(), amount.bottom() * step.top(), 0, times, 0)
}

proof fn only_a_multiple_divides_evenly(
  amount: Fraction,
  step: Fraction,
  signed: Fraction,
  count: Fraction,
) {
  require is_signed(step, signed)
  require count.equals(amount.top() * signed.bottom(), amount.bottom() * signed.top())
  claim is_multiple(amount, step) == (count.bottom() == 1)

  if count.bottom() == 1 {
    counted_steps_are_a_multiple(amount, count.top(), step, signed)
  }

  prove every weights: Weights {
    if amount.top() * step.bottom() == weights.first * (amount.bottom() * step.top()) {
      count.bottom() == 1
    }
  } by {
    times = if signed.top() > 0 { weights.first } else { -weights.first }
    an_even_quotient_is_whole(
      count,
      amount.top() * signed.bottom(),
      amount.bottom() * signed.top(),
      times,
    )
  }
}

proof fn an_even_quotient_is_whole(quotient: Fraction, top: Int, bottom: Int, times: Int) {
  require bottom != 0, quotient.equals(top, bottom)
  claim if top == times * bottom { quotient.bottom() == 1 }

  if top == times * bottom { no_bottom_is_smaller(quotient, times, 1) }
}

proof fn steps_add_up(amounts: [Fraction], counts: [Integer], step: Fraction) {
  require amounts.size == counts.size
  require every at, amount in amounts { is_counted(amount, counts[at].value(), step) }
  claim total(amounts).top * step.bottom() == steps.sum(counts) * step.top() * total(amounts).bottom

  if amounts.size > 0 {
    last = amounts.size - 1
    steps_add_up(amounts[..last], counts[..last], step)
    prove is_counted(amounts[last], counts[last].value(), step)
  }
}

proof fn equal_counts_are_equal_amounts(
  amount: Fraction,
  given: Total,
  count: Int,
  step: Fraction,
) {
  require is_counted(amount, count, step),
    given.top * step.bottom() == count * step.top() * given.bottom
  claim amount.equals(given.top, given.bottom)

  prove amount.top() * given.bottom * step.bottom() == given.top * amount.bottom() * step.bottom()
}

proof fn near_counts_are_near_amounts(
  given: Fraction,
  part: Fraction,
  whole: Fraction,
  step: Fraction,
  signed: Fraction,
  steps_given: Int,
  count: Int,
  term: Int,
  terms: Int,
) {
  spec off = steps_given * terms - count * term

  require is_signed(step, signed),
    is_counted(given, steps_given, signed),
    is_counted(whole, count, signed)
  require part.equals(term, terms), -terms < off < terms

  claim is_within_a_step(given, part, whole, step)

  bottom = given.bottom() * part.bottom() * whole.bottom()
  gap = given.top() * part.bottom() * whole.bottom() - part.top() * whole.top() * given.bottom()
  prove gap * step.bottom() * terms == off * signed.top() * bottom
  scaling_keeps_a_bound(
    gap * step.bottom(),
    if signed.top() > 0 { off } else { -off },
    terms,
    step.top() * bottom,
  )
}

proof fn scaling_keeps_a_bound(scaled: Int, number: Int, bound: Int, scaled_bound: Int) {
  require -bound < number < bound, scaled_bound > 0, scaled * bound == number * scaled_bound
  claim -scaled_bound < scaled < scaled_bound
}

proof fn the_count_is_the_steps(whole: Fraction, step: Fraction, signed: Fraction, count: Int) {
  require is_signed(step, signed), (signed.top() < 0) == (whole.top() < 0)
  require is_counted(whole, count, signed)
  claim count == steps_in(whole, step) and count >= 0 and (count == 0) == (whole.top() == 0)
}

proof fn a_count_of_one_is_a_step(
  given: Fraction,
  count: Int,
  whole: Fraction,
  step: Fraction,
  signed: Fraction,
) {
  require is_signed(step, signed), (signed.top() < 0) == (whole.top() < 0)
  require is_counted(given, count, signed)
  claim if count >= 1 { has_a_step(given, whole, step) }
}

proof fn terms_need_as_many_as_parts(parts: [Fraction], terms: [Integer], whole: Int, count: Int) {
  require parts.size == terms.size, whole > 0
  require every at, part in parts { part.equals(terms[at].value(), whole) }
  claim parts.sum(part => fewest_steps(count * part.top(), part.bottom()))
    == fewest_for_all(count, terms, whole)

  if parts.size > 0 {
    last = parts.size - 1
    terms_need_as_many_as_parts(parts[..last], terms[..last], whole, count)
    equal_dues_need_as_many(
      count * parts[last].top(),
      parts[last].bottom(),
      count * terms[last].value(),
      whole,
    )
  }
}

proof fn equal_dues_need_as_many(top: Int, bottom: Int, other_top: Int, other_bottom: Int) {
  require bottom > 0, other_bottom > 0, top * other_bottom == other_top * bottom
  claim fewest_steps(top, bottom) == fewest_steps(other_top, other_bottom)

  prove (top > 0) == (other_top > 0)

  if top > 0 {
    floor = top / bottom
    prove floor * bottom <= top < (floor + 1) * bottom

    // The other fraction lies between the same two whole numbers.
    prove floor * other_bottom <= other_top
    prove other_top < (floor + 1) * other_bottom
  }
}
