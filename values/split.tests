fn percents(numbers: [Int]) -> List<Fraction> { numbers.map(number => Fraction(number, 100)) }

test "the remainder goes where it's asked for" {
  expect "{Split.with_remainder(percents([60, 30]), 2)}" == "60%, 30%, 10%"
  expect "{Split.with_remainder(percents([60, 30]), 0)}" == "10%, 60%, 30%"
  expect "{Split.with_remainder(percents([60, 40]), 1)}" == "60%, 0%, 40%"
  expect "{Split.with_remainder([], 0)}" == "100%"
}

test "parts that don't fit the whole are refused" {
  expect Split.with_remainder(percents([60, 41]), 2) fails :overfull(_)
  expect Split.with_remainder(percents([60, -1]), 2) fails :out_of_range
  expect Split.of(percents([60, 41])) fails :overfull(_)
  expect Split.of(percents([33, 33, 33])) fails :underfull(_)
  expect Split.of([]) fails :underfull(_)
}

test "weights divide the whole between them" {
  expect "{Split.by_weights(percents([2, 1]))}" == "66 2/3%, 33 1/3%"
  expect Split.by_weights(percents([0, 0])) fails :out_of_range
  expect Split.by_weights(percents([2, -1])) fails :out_of_range
}
