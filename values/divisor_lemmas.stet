part of divisors

pub proof fn combine(number: Int, a: Int, b: Int, first: Int, second: Int) {
  require number == first * a + second * b
  claim is_combination(number, a, b)

  weights = Weights { first, second }
  prove number == weights.first * a + weights.second * b
}

// A combination of combinations is a combination.
pub proof fn combinations_nest(number: Int, x: Int, y: Int, a: Int, b: Int) {
  require is_combination(number, x, y), is_combination(x, a, b), is_combination(y, a, b)
  claim is_combination(number, a, b)

  prove every outer: Weights, of_x: Weights, of_y: Weights {
    if number == outer.first * x + outer.second * y
        and x == of_x.first * a + of_x.second * b
        and y == of_y.first * a + of_y.second * b {
      is_combination(number, a, b)
    }
  } by {
    combine(
      number,
      a,
      b,
      outer.first * of_x.first + outer.second * of_y.first,
      outer.first * of_x.second + outer.second * of_y.second,
    )
  }
}

pub proof fn multiples_stay_divisible(factor: Int, number: Int, times: Int) {
  require divides(factor, number)
  claim divides(factor, number * times)

  combine(number * times, number, number, times, 0)
  combinations_nest(number * times, number, number, factor, 0)
}

proof fn sharing_carries_on(a: Int, b: Int, x: Int, y: Int, next_x: Int, next_y: Int) {
  require share_divisors(a, b, x, y), share_divisors(x, y, next_x, next_y)
  claim share_divisors(a, b, next_x, next_y)

  combinations_nest(a, x, y, next_x, next_y)
  combinations_nest(b, x, y, next_x, next_y)
  combinations_nest(next_x, x, y, a, b)
  combinations_nest(next_y, x, y, a, b)
}

proof fn signs_are_ignored(a: Int, b: Int, x: Int, y: Int) {
  require x == a or x == -a, y == b or y == -b
  claim share_divisors(a, b, x, y)

  sign_of_a = if x == a { 1 } else { -1 }
  sign_of_b = if y == b { 1 } else { -1 }
  combine(a, x, y, sign_of_a, 0)
  combine(b, x, y, 0, sign_of_b)
  combine(x, a, b, sign_of_a, 0)
  combine(y, a, b, 0, sign_of_b)
}

proof fn dividing_keeps_divisors(x: Int, y: Int, quotient: Int, remainder: Int) {
  require x == quotient * y + remainder
  claim share_divisors(x, y, y, remainder)

  combine(x, y, remainder, quotient, 1)
  combine(y, y, remainder, 1, 0)
  combine(y, x, y, 0, 1)
  combine(remainder, x, y, 1, -quotient)
}

// A leap whose determinant is 1 or -1 can be undone.
proof fn leaping_keeps_divisors(x: Int, y: Int, leap: Leap, first: Int, second: Int) {
  require leap.determinant() is 1 | -1
  require first == x * leap.a + y * leap.b, second == x * leap.c + y * leap.d
  claim share_divisors(x, y, first, second)

  sign = leap.determinant()
  combine(x, first, second, sign * leap.d, -sign * leap.b)
  combine(y, first, second, -sign * leap.c, sign * leap.a)
  combine(first, x, y, leap.a, leap.b)
  combine(second, x, y, leap.c, leap.d)
}
