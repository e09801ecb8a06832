// Divides a whole number of steps among some parts, by the largest remainder method.

import big { Integer }

part steps_lemmas

// A part's exact amount, rounded down to `steps`. What it `lost` by that is over the terms' sum.
data Portion { at: Size, steps: Integer, lost: Integer }

pub spec fn sum(numbers: [Integer]) -> Int { numbers.sum(number => number.value()) }

// Returns how many of `count` steps each of the terms gets.
pub fn apportion(count: Integer, terms: [Integer]) -> List<Integer> {
  proved require sum(terms) > 0
  claim result.size == terms.size and sum(result) == count.value()

  // Each is less than one step from its exact part.
  claim every at, term in terms {
    -sum(terms) < result[at].value() * sum(terms) - count.value() * term.value() < sum(terms)
  }

  whole = sum_of(terms)
  portions = List.filled_by(terms.size, at => {
    division = count.mul(terms[at]).div_rem_floor(whole) else panic("the terms aren't all zero")
    Portion { at, steps: division.quotient, lost: division.remainder }
  })

  left_over = count.sub(sum_of(portions.map(portion => portion.steps)))
  proof losses_make_whole_steps(portions, terms, count.value(), whole.value())
  first_without = first_to_miss_out(portions, left_over, whole)
  given = portions.map(portion => {
    portion.steps.add_int(if is_ahead_of(portion, first_without) { 1 } else { 0 })
  })

  proof extra_steps_add_up(portions, given, first_without)
  given
}

// Returns the portion that would be next in line after the steps that are left over have run out.
fn first_to_miss_out(portions: [Portion], left_over: Integer, whole: Integer) -> Portion {
  proved require portions.size > 0 and every at, portion in portions {
    portion.at == at and 0 <= portion.lost.value() < whole.value()
  }

  proved require lost_by(portions) == left_over.value() * whole.value()
  claim portions.count(portion => is_ahead_of(portion, result)) == left_over.value()

  // A part whose exact amount is whole never gets more.
  claim every portion in portions {
    if is_ahead_of(portion, result) { portion.lost.value() > 0 }
  }

  var queue = copy portions
  queue.sort_with(is_ahead_of)
  place = left_over.to_int() else panic("fewer steps are left than there are parts")
  proof fewer_are_left_than_parts(portions, place, whole.value())
  proof those_ahead_come_first(portions, queue, place)
  proof the_next_in_line_lost_something(portions, queue, place, whole.value())
  queue[place]
}

// The steps left over go to the parts that lost most, and ties go to the earlier part.
fn is_ahead_of(portion: Portion, other: Portion) -> Bool {
  order = portion.lost.compare(other.lost)
  order > 0 or order == 0 and portion.at < other.at
}

fn sum_of(numbers: [Integer]) -> Integer {
  claim result.value() == sum(numbers)

  var so_far = Integer.from_int(0)
  for at, number in numbers {
    invariant so_far.value() == sum(numbers[..at])

    so_far = so_far.add(number)
  }

  so_far
}
