import big { Integer }
import ./forms { Forms }
import ./fraction { Fraction, reduced }
import ./odds { Odds }
import ./percentage { Percentage }
import ./ratio { Ratio }
import ./split { Split }

// A part of a whole, from none of it to all of it.
pub type Share { pub readonly fraction: Fraction }
  claim 0 <= @fraction.top() <= @fraction.bottom()

pub Share is Equal

// Returns none unless the fraction is from 0 to 1.
pub fn Share.of(fraction: Fraction) -> Share? {
  claim (result is not none) == (0 <= fraction.top() <= fraction.bottom())
  claim if result is some(share) { share.fraction == fraction }

  if fraction.sign() < 0 or fraction.compare(Fraction(1)) > 0 { return none }
  Share { fraction }
}

// The share in "one in five". Returns none if there's no whole, or the part isn't within it.
pub fn Share.part_to_whole(part: Fraction, whole: Fraction) -> Share? {
  // The two amounts, over a common denominator.
  spec some_of = part.top() * whole.bottom()
  spec all_of = part.bottom() * whole.top()

  claim (result is not none) == (0 <= some_of <= all_of and all_of > 0)
  claim if result is some(share) { share.fraction.equals(some_of, all_of) }

  of_counts(part.numerator.mul(whole.denominator), part.denominator.mul(whole.numerator))
}

// The share in "one to four". Returns none if either amount is negative, or both are zero.
pub fn Share.part_to_part(part: Fraction, others: Fraction) -> Share? {
  // The two amounts, over a common denominator.
  spec ours = part.top() * others.bottom()
  spec theirs = others.top() * part.bottom()

  claim (result is not none) == (ours >= 0 and theirs >= 0 and ours + theirs > 0)
  claim if result is some(share) { share.fraction.equals(ours, ours + theirs) }

  count = part.numerator.mul(others.denominator)
  of_counts(count, count.add(others.numerator.mul(part.denominator)))
}

fn of_counts(part: Integer, whole: Integer) -> Share? {
  claim (result is not none) == (0 <= part.value() <= whole.value() and whole.value() > 0)
  claim if result is some(share) { share.fraction.equals(part.value(), whole.value()) }

  if whole.sign() <= 0 { return none }
  Share.of(reduced(part, whole))
}

// Returns what's left of the whole.
pub fn Share.rest(self) -> Share {
  claim result.fraction.equals(@fraction.bottom() - @fraction.top(), @fraction.bottom())

  Share { fraction: @fraction.complement() }
}

pub fn Share.percentage(self) -> Percentage {
  claim result.fraction == @fraction

  Percentage { fraction: @fraction }
}

pub fn Share.odds(self) -> Odds {
  claim result.chance == self

  Odds { chance: self }
}

// Compares the share with the rest, so one in five is 1:4.
pub fn Share.ratio(self) -> Ratio {
  claim result.split.parts is [first, second] and first == @fraction and second == @rest().fraction

  Split.of_share(self).ratio()
}

pub fn Share.forms(self) -> Forms { Forms.of(self) }

pub Share is Shown {
  fn text(self) -> Text { "{@fraction.numerator} in {@fraction.denominator}" }
}
