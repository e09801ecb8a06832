import ./fraction { Fraction, equal_by_value, multiplying_undoes_dividing }
import ./percentage { Percentage }

part change_lemmas

// A change to a rate. From 20%, a relative rise of 5% leads to 21%, and one of 5 points to 25%. A
// fall is negative.
pub type Change = relative(Percentage) | points(Percentage)

pub spec fn Change.amount(self) -> Fraction {
  match self {
    :relative(amount) | :points(amount) => amount.fraction
  }
}

pub fn Change.between(before: Percentage, after: Percentage) -> Change {
  claim result is :points(_) and result.apply(before) == after

  proof adding_undoes_subtracting(before.fraction, after.fraction)
  :points(Percentage { fraction: after.fraction.sub(before.fraction) })
}

// Returns the rate that `base` becomes.
pub fn Change.apply(self, base: Percentage) -> Percentage {
  spec rate = base.fraction

  // Points are added to the rate, and a relative change multiplies it by one plus the amount.
  claim if self is :points(Percentage { fraction: amount }) {
    result.fraction.equals(
      rate.top() * amount.bottom() + amount.top() * rate.bottom(),
      rate.bottom() * amount.bottom(),
    )
  }

  claim if self is :relative(Percentage { fraction: amount }) {
    result.fraction.equals(
      rate.top() * (amount.bottom() + amount.top()),
      rate.bottom() * amount.bottom(),
    )
  }

  difference = @difference(base)
  after = base.fraction.add(difference)
  if self is :relative(amount) {
    proof adding_a_multiple(rate, amount.fraction, difference, after)
  }

  Percentage { fraction: after }
}

// Returns the change in points that has the same effect on `base`.
pub fn Change.to_points(self, base: Percentage) -> Change {
  claim result is :points(_) and result.apply(base) == @apply(base)

  :points(Percentage { fraction: @difference(base) })
}

// Returns the relative change that has the same effect on `base`, or none unless that's above zero.
// No percentage of zero is anything, and a rise from below zero would come out as a fall.
pub fn Change.to_relative(self, base: Percentage) -> Change? {
  claim (result is not none) == (base.fraction.top() > 0)
  claim if result is some(change) {
    change is :relative(_) and change.apply(base) == @apply(base)
  }

  proof multiplying_undoes_dividing(@difference(base), base.fraction)
  if base.fraction.sign() <= 0 { return none }
  :relative(Percentage { fraction: try @difference(base).div(base.fraction) })
}

fn Change.difference(self, base: Percentage) -> Fraction {
  match self {
    :relative(amount) => base.fraction.mul(amount.fraction)
    :points(amount) => amount.fraction
  }
}

pub Change is Shown {
  fn text(self) -> Text {
    match self {
      :relative(amount) => "{signed(amount)}% relative"
      :points(amount) => {
        number = signed(amount)
        "{number} percentage {if number is "+1" | "-1" { "point" } else { "points" }}"
      }
    }
  }
}

fn signed(amount: Percentage) -> Text {
  "{if amount.fraction.sign() > 0 { "+" } else { "" }}{amount.percent().to_plain()}"
}
