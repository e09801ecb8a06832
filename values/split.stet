import big { Integer }
import ../refusal { Refusal }
import ./divisors { Weights, combine, divides }
import ./fraction { Fraction, multiplying_undoes_dividing, no_bottom_is_smaller }
import ./ratio { Ratio }
import ./share { Share }
import ./sharing/steps { apportion, fewest_for_all, fewest_steps }

part sharing/amounts, sharing/amount_lemmas, split_lemmas

// A whole that's divided into parts, with nothing left over and nothing given out twice.
pub type Split { pub readonly parts: List<Fraction> }
  claim none_negative(@parts)
  claim total(@parts).top == total(@parts).bottom

pub Split is Equal

pub spec data Total { top: Int, bottom: Int }

// Adds fractions as it's done at school, with none of the package's own arithmetic.
pub spec fn total(parts: [Fraction]) -> Total {
  claim result.bottom > 0
  claim if none_negative(parts) { result.top >= 0 }

  last = parts.last() else return Total { top: 0, bottom: 1 }
  plus(total(parts[..parts.size - 1]), last)
}

pub spec fn plus(sum: Total, part: Fraction) -> Total {
  Total {
    top: sum.top * part.bottom() + part.top() * sum.bottom,
    bottom: sum.bottom * part.bottom(),
  }
}

pub spec fn none_negative(parts: [Fraction]) -> Bool {
  every part in parts { part.top() >= 0 }
}

// Says that each part is its weight over the total of the weights.
pub spec fn are_in_proportion(parts: [Fraction], weights: [Fraction]) -> Bool {
  parts.size == weights.size
    and every at in 0..parts.size { is_quotient(parts[at], weights[at], total(weights)) }
}

pub spec fn is_quotient(part: Fraction, weight: Fraction, whole: Total) -> Bool {
  part.equals(weight.top() * whole.bottom, weight.bottom() * whole.top)
}

// Makes a split from parts that have to total one.
pub fn Split.of(parts: [Fraction]) -> Split fails Refusal {
  claim succeeds == (none_negative(parts) and total(parts).top == total(parts).bottom)
  claim if succeeds { result.parts == parts }

  missing = remainder(parts)
  if missing.sign() > 0 { fail :underfull(missing) }
  Split { parts: copy parts }
}

// Makes a split by putting what the stated parts leave at position `at`. That may be nothing.
pub fn Split.with_remainder(stated: [Fraction], at: Size) -> Split fails Refusal {
  require at <= stated.size
  claim if none_negative(stated) {
    if total(stated).top <= total(stated).bottom { succeeds } else { fails :overfull(_) }
  }

  claim if succeeds {
    result.parts.size == stated.size + 1 and result.parts.without(at) == stated
  }

  rest = remainder(stated)
  var parts = copy stated
  parts.insert(at, rest)
  proof position_is_ignored(parts, at)
  Split { parts }
}

fn remainder(stated: [Fraction]) -> Fraction fails Refusal {
  spec taken = total(stated)

  claim succeeds == (none_negative(stated) and taken.top <= taken.bottom)
  claim if none_negative(stated) and fails { fails :overfull(_) }
  claim if succeeds {
    result.top() >= 0 and result.equals(taken.bottom - taken.top, taken.bottom)
  }

  if stated.any(part => part.sign() < 0) { fail :out_of_range }
  rest = sum_of(stated).complement()
  if rest.sign() < 0 { fail :overfull(rest.neg()) }
  rest
}

fn sum_of(parts: [Fraction]) -> Fraction {
  claim result.equals(total(parts).top, total(parts).bottom)

  var sum = Fraction(0)
  for at, part in parts {
    // The running sum is the exact total of the parts so far.
    invariant sum.equals(total(parts[..at]).top, total(parts[..at]).bottom)

    next = sum.add(part)
    proof reducing_keeps_the_sum(total(parts[..at]), sum, part, next)
    sum = next
  }

  sum
}

// Divides a whole in proportion to some weights, so 2, 1 and 1 give a half and two quarters.
pub fn Split.by_weights(weights: [Fraction]) -> Split fails Refusal {
  claim succeeds == (none_negative(weights) and total(weights).top > 0)
  claim if succeeds { are_in_proportion(result.parts, weights) }

  whole = sum_of(weights)
  if whole.sign() <= 0 or weights.any(weight => weight.sign() < 0) { fail :out_of_range }
  parts = weights.map(weight => weight.div(whole) else panic("the whole isn't zero"))
  prove every at in 0..parts.size { is_quotient(parts[at], weights[at], total(weights)) } by {
    reducing_keeps_the_quotient(parts[at], weights[at], whole, total(weights))
  }

  proof dividing_each_divides_the_total(parts, weights, total(weights))
  Split { parts }
}

// Divides a whole into a share and the rest.
pub fn Split.of_share(share: Share) -> Split {
  claim result.parts is [first, second]
    and first == share.fraction
    and second == share.rest().fraction

  Split { parts: [share.fraction, share.fraction.complement()] }
}

pub fn Split.ratio(self) -> Ratio {
  claim result.split == self

  Ratio { split: self }
}

pub fn Split.shares(self) -> List<Share> {
  claim result.map(share => share.fraction) == @parts

  // This shows that the panic can't happen.
  prove every part in @parts { 0 <= part.top() <= part.bottom() } by {
    no_part_exceeds_the_total(@parts)
  }

  @parts.map(part => Share.of(part) else panic("no part is more than the whole"))
}

pub Split is Shown {
  fn text(self) -> Text { @shares().map(share => "{share.percentage()}").join(", ") }
}
