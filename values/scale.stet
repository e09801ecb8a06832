import ./fraction { Fraction, multiplying_undoes_dividing }
import ./percentage { Percentage }

// The size of a map or a model beside the real thing, or any other two quantities that aren't parts
// of one whole, such as a screen's 16:9. It has no conversion to a share, since it has no whole.
// 1:25,000 has the factor 1/25000.
pub type Scale { pub readonly factor: Fraction }
  claim @factor.top() > 0

pub Scale is Equal

// Returns none unless both sizes are above zero.
pub fn Scale.of(model: Fraction, real: Fraction) -> Scale? {
  claim (result is not none) == (model.top() > 0 and real.top() > 0)
  claim if result is some(scale) {
    scale.factor.equals(model.top() * real.bottom(), model.bottom() * real.top())
  }

  if model.sign() <= 0 or real.sign() <= 0 { return none }
  Scale { factor: try model.div(real) }
}

// Returns the real length that one on the model stands for, in the same unit.
pub fn Scale.to_real(self, length: Fraction) -> Fraction {
  claim result.equals(length.top() * @factor.bottom(), length.bottom() * @factor.top())
  claim @to_model(result) == length

  proof multiplying_undoes_dividing(length, @factor)
  length.div(@factor) else panic("a scale is never zero")
}

pub fn Scale.to_model(self, length: Fraction) -> Fraction {
  claim result.equals(length.top() * @factor.top(), length.bottom() * @factor.bottom())

  @factor.mul(length)
}

// As a photocopier puts it: 1:2 is 50%.
pub fn Scale.percent(self) -> Fraction {
  claim result.equals(100 * @factor.top(), @factor.bottom())

  Percentage { fraction: @factor }.percent()
}

pub Scale is Shown {
  fn text(self) -> Text { "{@factor.numerator}:{@factor.denominator}" }
}
