import ./fraction { Fraction }
import ./share { Share }

// A multiple of some base, such as an interest rate or a markup. Unlike a share, it may be negative
// or above 100%. 12.5% has the fraction 1/8.
pub data Percentage { fraction: Fraction }

pub fn Percentage.percent(self) -> Fraction {
  claim result.equals(100 * @fraction.top(), @fraction.bottom())

  @fraction.mul(Fraction(100))
}

pub fn Percentage.basis_points(self) -> Fraction {
  claim result.equals(10_000 * @fraction.top(), @fraction.bottom())

  @fraction.mul(Fraction(10_000))
}

// Returns none unless the percentage is from 0% to 100%.
pub fn Percentage.share(self) -> Share? {
  claim (result is not none) == (0 <= @fraction.top() <= @fraction.bottom())
  claim if result is some(share) { share.fraction == @fraction }

  Share.of(@fraction)
}

pub Percentage is Shown {
  fn text(self) -> Text { "{@percent().to_plain()}%" }
}
