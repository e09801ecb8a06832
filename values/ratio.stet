import big { Integer }
import ./fraction { Fraction }
import ./share { Share }
import ./split { Split }

// Parts that are compared with each other, as in a mix of 1:4. They make up one whole between them,
// so the ratio is kept as the split of that whole, and 2:8 equals 1:4.
pub data Ratio { split: Split }

// Returns the smallest whole numbers that are in this ratio.
pub fn Ratio.terms(self) -> List<Integer> {
  // Multiplying by whatever denominator a part still has builds their least common multiple.
  var whole = Fraction(1)
  for part in @split.parts {
    whole = whole.mul(Fraction.from_integer(part.mul(whole).denominator))
  }

  @split.parts.map(part => part.mul(whole).numerator)
}

// Returns each part's share of the whole.
pub fn Ratio.shares(self) -> List<Share> {
  claim result.map(share => share.fraction) == @split.parts

  @split.shares()
}

pub Ratio is Shown {
  fn text(self) -> Text { @terms().map(term => "{term}").join(":") }
}
