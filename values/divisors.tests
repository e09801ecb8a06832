fn check(a: Integer, b: Integer) {
  expected = a.magnitude.gcd(b.magnitude).to_integer()
  expect greatest_common(a, b) == expected
  expect greatest_common(b.neg(), a) == expected
}

type Limbs = List<u64> where it.size <= 6

test "it agrees with the library" (a: Limbs, b: Limbs, factor: Limbs) {
  first = Nat.from_limbs(a).to_integer()
  second = Nat.from_limbs(b).to_integer()
  common = Nat.from_limbs(factor).to_integer()
  check(first, second)
  check(first.mul(common), second.mul(common))
}

test "numbers at the edges of a word, and of the leading bits" {
  edges = [0, 63, 64, 124, 128, 300].flat_map(bits => {
    [-1, 0, 1].map(offset => Integer.from_int(1).shl(bits).add_int(offset))
  })

  for a in edges {
    for b in edges { check(a, b) }
  }
}

test "neighboring Fibonacci numbers, which take the most steps, are leapt through" {
  var smaller = Integer.from_int(1), larger = Integer.from_int(1)
  for _ in 0..1000 { smaller = replace(edit larger, smaller.add(larger)) }

  check(larger, smaller)
  (_, next) = smaller_pair(larger, smaller)
  expect next.magnitude.bit_length() < smaller.magnitude.bit_length() - 50
}
