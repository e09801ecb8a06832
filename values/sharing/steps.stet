// Divides a whole number of steps among some parts, by the largest remainder method.

import big { Integer }
import ../../refusal { Refusal }

part steps_lemmas

// A part's exact amount, rounded down to `steps`. What it `lost` by that is over the terms' sum.
// It `needs_a_step` if that left it with nothing, and the caller asked that no part be left out.
data Portion { at: Size, steps: Integer, lost: Integer, needs_a_step: Bool }

pub spec fn sum(numbers: [Integer]) -> Int { numbers.sum(number => number.value()) }

// The fewest whole steps that are less than one step short of `due` over `whole`, and that aren't
// nothing if something is due.
pub spec fn fewest_steps(due: Int, whole: Int) -> Int {
  if due <= 0 or whole <= 0 { 0 } else { max(due / whole, 1) }
}

pub spec fn fewest_for_all(count: Int, terms: [Integer], whole: Int) -> Int {
  terms.sum(term => fewest_steps(count * term.value(), whole))
}

// Returns how many of `count` steps each of the terms gets.
//
// A part that needs a step goes to the front of the queue for those that are left over. That pushes
// out the last part that would have had one, which is the part that can best spare it. Any other
// giver would end up a step or more short, so if too few are left over, the request is refused.
pub fn apportion(count: Integer, terms: [Integer], no_part_left_out: Bool) -> List<Integer>
    fails Refusal {
  proved require count.value() >= 0 and sum(terms) > 0
  proved require every term in terms { term.value() >= 0 }
  claim if no_part_left_out and fewest_for_all(count.value(), terms, sum(terms)) > count.value() {
    fails :too_few_steps | :no_step_to_spare
  } else {
    succeeds
  }

  claim if succeeds { result.size == terms.size and sum(result) == count.value() }

  // Each is less than one step from its exact part.
  claim if succeeds {
    every at, term in terms {
      -sum(terms) < result[at].value() * sum(terms) - count.value() * term.value() < sum(terms)
    }
  }

  claim if succeeds and no_part_left_out and count.value() > 0 {
    every at, term in terms {
      if term.value() > 0 { result[at].value() >= 1 }
    }
  }

  whole = sum_of(terms)
  portions = List.filled_by(terms.size, at => {
    division = count.mul(terms[at]).div_rem_floor(whole) else panic("the terms aren't all zero")
    (steps, lost) = (division.quotient, division.remainder)
    needs_a_step = no_part_left_out and steps.is_zero() and not lost.is_zero()
    Portion { at, steps, lost, needs_a_step }
  })

  left_over = count.sub(sum_of(portions.map(portion => portion.steps)))
  proof losses_make_whole_steps(portions, terms, count.value(), whole.value())
  proof fewer_are_left_than_parts(portions, left_over.value(), whole.value())
  prove if no_part_left_out {
    fewest_for_all(count.value(), terms, whole.value()) + left_over.value()
      == count.value() + portions.count(portion => portion.needs_a_step)
  } by {
    needs_make_up_the_fewest(portions, terms, count.value(), whole.value())
  }

  prove if not no_part_left_out { portions.count(portion => portion.needs_a_step) == 0 } by {
    count_range(portions, portion => portion.needs_a_step)
  }

  if is_less(left_over, portions.count(portion => portion.needs_a_step)) {
    if is_less(count, terms.count(term => not term.is_zero())) { fail :too_few_steps }
    fail :no_step_to_spare
  }

  first_without = first_to_miss_out(portions, left_over, whole)
  given = portions.map(portion => {
    portion.steps.add_int(if is_ahead_of(portion, first_without) { 1 } else { 0 })
  })

  proof extra_steps_add_up(portions, given, first_without)
  given
}

// Returns the portion that would be next in line after the steps that are left over have run out.
fn first_to_miss_out(portions: [Portion], left_over: Integer, whole: Integer) -> Portion {
  proved require portions.size > 0 and every at, portion in portions {
    portion.at == at and 0 <= portion.lost.value() < whole.value()
  }

  proved require lost_by(portions) == left_over.value() * whole.value()
  proved require every portion in portions {
    if portion.needs_a_step { portion.lost.value() > 0 }
  }

  proved require portions.count(portion => portion.needs_a_step) <= left_over.value()
  claim portions.count(portion => is_ahead_of(portion, result)) == left_over.value()

  // A part whose exact amount is whole never gets more.
  claim every portion in portions {
    if is_ahead_of(portion, result) { portion.lost.value() > 0 }
  }

  claim every portion in portions {
    if portion.needs_a_step { is_ahead_of(portion, result) }
  }

  var queue = copy portions
  queue.sort_with(is_ahead_of)
  place = left_over.to_int() else panic("fewer steps are left than there are parts")
  proof those_ahead_come_first(portions, queue, place)
  proof the_next_in_line_needs_nothing(portions, queue, place)
  proof the_next_in_line_lost_something(portions, queue, place, whole.value())
  queue[place]
}

// The steps left over go to the parts that need one, and then to those that lost most. Ties go to
// the earlier part.
fn is_ahead_of(portion: Portion, other: Portion) -> Bool {
  if portion.needs_a_step != other.needs_a_step { return portion.needs_a_step }
  order = portion.lost.compare(other.lost)
  order > 0 or order == 0 and portion.at < other.at
}

fn is_less(steps: Integer, parts: Size) -> Bool { steps.compare(Integer.from_int(parts)) < 0 }

fn sum_of(numbers: [Integer]) -> Integer {
  claim result.value() == sum(numbers)

  var so_far = Integer.from_int(0)
  for at, number in numbers {
    invariant so_far.value() == sum(numbers[..at])

    so_far = so_far.add(number)
  }

  so_far
}
