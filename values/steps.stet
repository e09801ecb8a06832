// Divides a whole number of steps among some parts, by the largest remainder method.

import big { Integer }

// A part's exact amount, rounded down to `steps`. What it `lost` by that is over the terms' sum.
data Portion { at: Size, steps: Integer, lost: Integer }

// Returns how many of `count` steps each of the terms gets.
pub fn apportion(count: Integer, terms: [Integer]) -> List<Integer> {
  whole = sum_of(terms)
  portions = List.filled_by(terms.size, at => {
    division = count.mul(terms[at]).div_rem_floor(whole) else panic("the terms aren't all zero")
    Portion { at, steps: division.quotient, lost: division.remainder }
  })

  var queue = copy portions
  queue.sort_with(is_ahead_of)
  left_over = count.sub(sum_of(portions.map(portion => portion.steps))).to_int()
    else panic("fewer steps are left than there are parts")
  first_without = queue[left_over]
  portions.map(
    portion => portion.steps.add_int(if is_ahead_of(portion, first_without) { 1 } else { 0 })
  )
}

// The steps left over go to the parts that lost most, and ties go to the earlier part.
fn is_ahead_of(portion: Portion, other: Portion) -> Bool {
  order = portion.lost.compare(other.lost)
  order > 0 or order == 0 and portion.at < other.at
}

fn sum_of(numbers: [Integer]) -> Integer {
  var sum = Integer.from_int(0)
  for number in numbers { sum = sum.add(number) }
  sum
}
