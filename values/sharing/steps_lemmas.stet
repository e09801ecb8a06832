part of steps

spec fn lost_by(portions: [Portion]) -> Int { portions.sum(portion => portion.lost.value()) }

proof fn losses_make_whole_steps(portions: [Portion], terms: [Integer], count: Int, whole: Int) {
  require portions.size == terms.size
  require every at, portion in portions {
    portion.steps.value() * whole + portion.lost.value() == count * terms[at].value()
  }

  claim portions.sum(portion => portion.steps.value()) * whole + lost_by(portions)
    == count * sum(terms)

  if portions.size > 0 {
    last = portions.size - 1
    losses_make_whole_steps(portions[..last], terms[..last], count, whole)
  }
}

spec fn is_rounded_down(portion: Portion, due: Int, whole: Int) -> Bool {
  portion.steps.value() * whole + portion.lost.value() == due
    and 0 <= portion.lost.value() < whole
    and portion.needs_a_step == (portion.steps.value() == 0 and portion.lost.value() != 0)
}

proof fn needs_make_up_the_fewest(portions: [Portion], terms: [Integer], count: Int, whole: Int) {
  require portions.size == terms.size, count >= 0, every term in terms { term.value() >= 0 }
  require every at, portion in portions {
    is_rounded_down(portion, count * terms[at].value(), whole)
  }

  claim fewest_for_all(count, terms, whole)
    == portions.sum(portion => portion.steps.value())
      + portions.count(portion => portion.needs_a_step)

  if portions.size > 0 {
    last = portions.size - 1
    needs_make_up_the_fewest(portions[..last], terms[..last], count, whole)
    a_need_makes_up_the_fewest(portions[last], count * terms[last].value(), whole)
  }
}

proof fn a_need_makes_up_the_fewest(portion: Portion, due: Int, whole: Int) {
  require due >= 0, is_rounded_down(portion, due, whole)
  claim fewest_steps(due, whole) == portion.steps.value() + if portion.needs_a_step { 1 } else { 0 }
}

proof fn extra_steps_add_up(portions: [Portion], given: [Integer], cutoff: Portion) {
  require portions.size == given.size
  require every at, portion in portions {
    given[at].value() == portion.steps.value() + if is_ahead_of(portion, cutoff) { 1 } else { 0 }
  }

  claim sum(given)
    == portions.sum(portion => portion.steps.value())
      + portions.count(portion => is_ahead_of(portion, cutoff))

  if portions.size > 0 {
    last = portions.size - 1
    extra_steps_add_up(portions[..last], given[..last], cutoff)
  }
}

// Each part lost less than a step.
proof fn fewer_are_left_than_parts(portions: [Portion], left_over: Int, whole: Int) {
  require portions.size > 0, every portion in portions { 0 <= portion.lost.value() < whole }
  require lost_by(portions) == left_over * whole
  claim 0 <= left_over < portions.size
}

// No two portions tie, since their positions differ.
proof fn those_ahead_come_first(portions: [Portion], queue: [Portion], place: Int) {
  require every at, portion in portions { portion.at == at }
  require is_permutation(queue, portions), queue.sorted(is_ahead_of), 0 <= place < queue.size
  claim portions.count(portion => is_ahead_of(portion, queue[place])) == place
}

// Otherwise it and all those ahead of it would need a step, which is more than are left.
proof fn the_next_in_line_needs_nothing(portions: [Portion], queue: [Portion], place: Int) {
  require is_permutation(queue, portions), queue.sorted(is_ahead_of), 0 <= place < queue.size
  require portions.count(portion => portion.needs_a_step) <= place
  claim not queue[place].needs_a_step

  if queue[place].needs_a_step {
    prove queue[..place + 1].count(portion => portion.needs_a_step) == place + 1
  }
}

// Otherwise those ahead of it would have lost a whole step each.
proof fn the_next_in_line_lost_something(
  portions: [Portion],
  queue: [Portion],
  place: Int,
  whole: Int,
) {
  require every portion in portions { 0 <= portion.lost.value() < whole }
  require is_permutation(queue, portions), queue.sorted(is_ahead_of), 0 <= place < queue.size
  require lost_by(portions) == place * whole
  require every portion in portions {
    if portion.needs_a_step { portion.lost.value() > 0 }
  }

  claim place == 0 or queue[place].lost.value() > 0

  if queue[place].lost.value() == 0 {
    sum_bounds(queue[..place], portion => portion.lost.value(), 0, whole - 1)
  }
}
