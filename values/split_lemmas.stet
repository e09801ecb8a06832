part of split

// A total is the same wherever one of its parts stands.
proof fn position_is_ignored(parts: [Fraction], at: Int) {
  require 0 <= at < parts.size
  claim total(parts) == plus(total(parts.without(at)), parts[at])

  front = parts[..parts.size - 1]
  if at < front.size { position_is_ignored(front, at) }
}

// The code reduces its sum after each part, and `total` never does.
proof fn reducing_keeps_the_sum(exact: Total, sum: Fraction, part: Fraction, next: Fraction) {
  require sum.equals(exact.top, exact.bottom)
  require next.equals(
    sum.top() * part.bottom() + part.top() * sum.bottom(),
    sum.bottom() * part.bottom(),
  )
  claim next.equals(plus(exact, part).top, plus(exact, part).bottom)
}
