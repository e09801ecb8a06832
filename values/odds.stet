import big { Integer }
import ./fraction { Fraction }
import ./share { Share }

// The ways that something can fail to happen, beside the ways that it can happen. 3 to 1 against is
// a chance of 1 in 4.
pub data Odds { chance: Share }

pub fn Odds.in_favor(self) -> Integer { @chance.fraction.numerator }

pub fn Odds.against(self) -> Integer {
  claim @chance.fraction.equals(@in_favor().value(), @in_favor().value() + result.value())
  claim result.value() >= 0 and @in_favor().value() + result.value() > 0

  @chance.fraction.denominator.sub(@chance.fraction.numerator)
}

// What a winning stake of one returns, with the stake. It's none if there's no chance of winning.
pub fn Odds.decimal_odds(self) -> Fraction? {
  claim (result is none) == (@chance.fraction.top() == 0)
  claim if result is some(payout) {
    payout.equals(@chance.fraction.bottom(), @chance.fraction.top())
  }

  Fraction(1).div(@chance.fraction)
}

// The larger number comes first, as it does in speech.
pub Odds is Shown {
  fn text(self) -> Text {
    match @against().compare(@in_favor()) {
      0 => "evens"
      1 => "{@against()} to {@in_favor()} against"
      else => "{@in_favor()} to {@against()} in favor"
    }
  }
}
