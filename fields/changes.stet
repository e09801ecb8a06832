// What a text means in a field that expects a change.

import ../reading { Meaning, Reading, Rival }
import ../refusal { Refusal }
import ../syntax/movements { Measure, Movement }
import ../syntax/quantities { Quantity }
import ../values/change { Change }
import ../values/percentage { Percentage }

pub fn read(text: Str, percent_means: Measure) -> Reading<Change> fails Refusal {
  interpret(movements.parse(text), percent_means)
}

pub fn interpret(movement: Movement, usual: Measure) -> Reading<Change> fails Refusal {
  // Points are always points.
  claim if movement is :amount(quantity, stated)
      and quantity.unit is some(:percentage_points | :basis_points) {
    if stated == :relative { fails } else { succeeds and result.value is :points(_) }
  }

  // Percent is relative, unless the wording says otherwise, or is silent and the caller does.
  claim if movement is :amount(quantity, stated) and quantity.unit == :percent {
    succeeds
      and (result.value is :points(_)) == (stated == :points or stated is none and usual == :points)
  }

  // An amount in ppm, ppb or per mille is a difference unless the wording says otherwise. If that's
  // silent, the relative change is the one rival.
  claim if movement is :amount(quantity, stated)
      and quantity.unit is some(:per_mille | :per_million | :per_billion) {
    succeeds
      and (result.value is :relative(_)) == (stated == :relative)
      and if stated is none and quantity.number.top() != 0 {
        result.rivals is [rival] and rival.value is :relative(_)
      } else {
        result.rivals.is_empty()
      }
  }

  // An amount keeps its size and its sign, in whichever measure it's read.
  claim if succeeds and movement is :amount(quantity, _) {
    quantity.is_worth(result.value.amount())
      and every rival in result.rivals { quantity.is_worth(rival.value.amount()) }
  }

  // Every reading of two rates leads from the first to the second.
  claim if succeeds and movement is :endpoints(first, last, _) {
    before = Percentage { fraction: first.fraction() }
    last.is_worth(result.value.apply(before).fraction)
      and every rival in result.rivals { last.is_worth(rival.value.apply(before).fraction) }
  }

  claim if succeeds and movement is :endpoints(first, _, _) {
    (result.value is :relative(_)) == (usual == :relative and first.fraction().top() > 0)
  }

  claim if movement is :endpoints(first, last, none)
      and first.unit == :percent
      and last.unit == :percent {
    succeeds
  }

  match movement {
    :amount(quantity, stated) => of_amount(quantity, stated, usual)
    :endpoints(first, last, trend) => {
      before = Percentage { fraction: first.fraction() }
      after = Percentage { fraction: last.fraction() }
      if trend is some(way) and after.fraction.compare(before.fraction) != way.sign {
        fail :contradictory
      }

      points = Change.between(before, after)
      relative = points.to_relative(before) else return reading_of(points)
      if usual == :relative { reading_of(relative, points) } else { reading_of(points, relative) }
    }
  }
}

fn of_amount(quantity: Quantity, stated: Measure?, usual: Measure) -> Reading<Change>
    fails Refusal {
  unit = quantity.unit else fail :missing_unit
  amount = Percentage { fraction: unit.times(quantity.number) }
  if unit is :percentage_points | :basis_points {
    if stated == :relative { fail :contradictory }
    return reading_of(:points(amount))
  }

  // "Up a quarter" is 25% of what there was. Where points are usual it may be a quarter of a point,
  // but it's never 25 of them.
  if unit == :wholes and stated is none and usual == :points { fail :missing_unit }

  // "Up 2 ppm" is a difference, whatever the field says of percent.
  implied: Measure = if unit is :per_mille | :per_million | :per_billion { :points } else { usual }
  is_settled = stated is not none or unit == :wholes or quantity.number.sign() == 0
  match stated else implied {
    :relative => reading_of(:relative(amount), if is_settled { none } else { :points(amount) })
    :points => reading_of(:points(amount), if is_settled { none } else { :relative(amount) })
  }
}

fn reading_of(value: Change, rival: Change? = none) -> Reading<Change> {
  var reading = Reading { value, meaning: meaning_of(value) }
  if rival is some(other) {
    reading.rivals.push(Rival { value: other, meaning: meaning_of(other) })
  }

  reading
}

table meaning_of(change: Change) -> Meaning {
  :relative(_) => :relative_change
  :points(_)   => :change_in_points
}
