part of split

// A total is the same wherever one of its parts stands.
proof fn position_is_ignored(parts: [Fraction], at: Int) {
  require 0 <= at < parts.size
  claim total(parts) == plus(total(parts.without(at)), parts[at])

  front = parts[..parts.size - 1]
  if at < front.size { position_is_ignored(front, at) }
}

// The code reduces its sum after each part, and `total` never does.
proof fn reducing_keeps_the_sum(exact: Total, sum: Fraction, part: Fraction, next: Fraction) {
  require sum.equals(exact.top, exact.bottom)
  require next.equals(
    sum.top() * part.bottom() + part.top() * sum.bottom(),
    sum.bottom() * part.bottom(),
  )
  claim next.equals(plus(exact, part).top, plus(exact, part).bottom)
}

proof fn reducing_keeps_the_quotient(
  part: Fraction,
  weight: Fraction,
  whole: Fraction,
  exact: Total,
) {
  require whole.equals(exact.top, exact.bottom)
  require part.equals(weight.top() * whole.bottom(), weight.bottom() * whole.top())
  claim is_quotient(part, weight, exact)
}

proof fn dividing_each_divides_the_total(parts: [Fraction], weights: [Fraction], whole: Total) {
  require parts.size == weights.size
  require every at in 0..parts.size { is_quotient(parts[at], weights[at], whole) }
  claim total(parts).top * total(weights).bottom * whole.top
    == total(weights).top * total(parts).bottom * whole.bottom

  if parts.size > 0 {
    last = parts.size - 1
    dividing_each_divides_the_total(parts[..last], weights[..last], whole)
    prove is_quotient(parts[last], weights[last], whole)
  }
}

proof fn no_part_exceeds_the_total(parts: [Fraction]) {
  require none_negative(parts), total(parts).top == total(parts).bottom
  claim every part in parts { part.top() <= part.bottom() }

  prove every at in 0..parts.size { parts[at].top() <= parts[at].bottom() } by {
    position_is_ignored(parts, at)
  }
}
