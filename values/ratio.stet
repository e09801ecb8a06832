import big { Integer }
import ../refusal { Refusal }
import ./divisors { combine, divides, multiples_stay_divisible }
import ./fraction { Fraction, divide_exactly, reduced }
import ./share { Share }
import ./split { Split, total }

// Parts that are compared with each other, as in a mix of 1:4. They make up one whole between them,
// so the ratio is kept as the split of that whole, and 2:8 equals 1:4.
pub data Ratio { split: Split }

// Returns the smallest whole numbers that are in this ratio.
pub fn Ratio.terms(self) -> List<Integer> {
  spec sum = result.sum(term => term.value())

  // Each part is its term over the sum of the terms.
  claim result.size == @split.parts.size and sum > 0
  claim every at, part in @split.parts { part.equals(result[at].value(), sum) }

  whole = common_denominator(@split.parts)
  terms = @split.parts.map(part => numerator_over(whole, part))
  proof numerators_add_up(@split.parts, terms, whole.value())
  terms
}

// Multiplying by whatever denominator a part still has builds their least common multiple.
fn common_denominator(parts: [Fraction]) -> Integer {
  claim result.value() > 0
  claim every part in parts { divides(part.bottom(), result.value()) }

  var whole = Integer.from_int(1)
  for at, part in parts {
    // It's a multiple of each denominator so far.
    invariant every done in parts[..at] { divides(done.bottom(), whole.value()) }

    left = reduced(whole, part.denominator)
    next = whole.mul(left.denominator)
    proof combine(next.value(), part.bottom(), 0, left.top(), 0)
    prove every done in parts[..at] { divides(done.bottom(), next.value()) } by {
      multiples_stay_divisible(done.bottom(), whole.value(), left.bottom())
    }

    whole = next
  }

  whole
}

fn numerator_over(whole: Integer, part: Fraction) -> Integer {
  proved require divides(part.bottom(), whole.value())
  claim part.equals(result.value(), whole.value())

  part.numerator.mul(divide_exactly(whole, part.denominator))
}

proof fn numerators_add_up(parts: [Fraction], terms: [Integer], whole: Int) {
  require parts.size == terms.size
  require every at, part in parts { part.equals(terms[at].value(), whole) }
  claim total(parts).top * whole == terms.sum(term => term.value()) * total(parts).bottom

  if parts.size > 0 {
    last = parts.size - 1
    numerators_add_up(parts[..last], terms[..last], whole)
    prove parts[last].equals(terms[last].value(), whole)
  }
}

// Returns each part's share of the whole.
pub fn Ratio.shares(self) -> List<Share> {
  claim result.map(share => share.fraction) == @split.parts

  @split.shares()
}

// Divides an amount, as `Split.share_out` does.
pub fn Ratio.share_out(
  self,
  amount: Fraction,
  step: Fraction? = none,
  no_part_left_out: Bool = false,
) -> List<Fraction> fails Refusal {
  claim if @split.share_out(amount, step, no_part_left_out) returns amounts {
    succeeds and result == amounts
  } else {
    fails
  }

  @split.share_out(amount, step, no_part_left_out)
}

// Returns every part's exact amount, given that of the part at position `at`, counted from 0.
pub fn Ratio.amounts_given(self, at: Int, amount: Fraction) -> List<Fraction> fails Refusal {
  claim if @split.amounts_given(at, amount) returns amounts {
    succeeds and result == amounts
  } else {
    fails
  }

  @split.amounts_given(at, amount)
}

pub Ratio is Shown {
  fn text(self) -> Text { @terms().map(term => "{term}").join(":") }
}
